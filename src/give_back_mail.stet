// Tells a turn's growers that it has been given back, so that they don't let its crop flower.
import json { Json }
import time { Date }
import server/backend { Tx }
import server/jobs
import ./account
import ./grower_mail { Letter }
import ./state { State, Turn }

data Notice { grower_id: Text, turn_id: Text, given_back_by: Text }

Notice is Json { is_saved = true }

data Notices {}

Notices is jobs.Queue {
  name = "give-back notices"
  Value = Notice
}

// Queues a mail for whoever grows in the turn's garden, or did when it was confirmed, apart from
// the caller.
pub fn queue(db: State, edit tx: Tx, turn_id: Text, turn: Turn) {
  for grower_id in Set.of(
    db.growers_of(turn.garden_id) + db.growers_when_confirmed(turn_id, turn)
  ) {
    notice = Notice { grower_id, turn_id, given_back_by: tx.user_id }
    if grower_id != tx.user_id { Notices {}.add(edit tx, "", notice) }
  }
}

pub fn send_queued() { grower_mail.send_queued(Notices {}, letter) }

const subject = "Um turno foi devolvido / A turn has been given back"

fn letter(db: State, notice: Notice, _: Date) -> Letter {
  Letter { grower_id: notice.grower_id, subject, lines: summary(db, notice) }
}

fn summary(db: State, notice: Notice) -> List<Text> {
  turn = db.known_turn(notice.turn_id)
  as_it_was = Turn { ..turn, period: turn.cut_from else turn.period }
  [
    "Devolvido / Given back: {grower_mail.describe_turn(db, as_it_was)}",
    "  Por / By: {account.name_of(db, notice.given_back_by)}",
    "Já não pode deixar florir esta cultura. / This crop may no longer flower.",
  ]
}
