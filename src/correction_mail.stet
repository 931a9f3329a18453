// Tells growers that their confirmed turns would cross by a correction, and are holding it up.
import json { Json }
import time { Date }
import server/backend { Tx }
import server/jobs
import ./corrections { Correction }
import ./grower_mail { describe }
import ./mail_settings
import ./state { State, database }
import ./today { today }

// The mail is written when it's sent, and there's none if the correction has stopped waiting.
data Notice { grower_id: Text, correction: Correction }

Notice is Json { is_saved = true }

data Notices {}

Notices is jobs.Queue {
  name = "correction notices"
  Value = Notice
}

// Queues one mail for each grower of a turn that holds up this correction, which has just been
// made.
pub fn queue(db: State, edit tx: Tx, correction: Correction) {
  pairs = corrections.held_up_by(db, correction, today(tx.now))
  garden_ids = Set.of(pairs.flat_map(((a, b)) => [a.garden_id, b.garden_id]))
  for grower_id in Set.of(garden_ids.keys().flat_map(id => db.growers_of(id))) {
    Notices {}.add(edit tx, "", Notice { grower_id, correction })
  }
}

// Sends them until the server stops. `account_mail` logs what's wrong with the settings.
pub fn send_queued() {
  (mailer, site_url) = (mail_settings.mailer(), mail_settings.site_url()) catch _ { return }
  Notices {}.run_calls(database, :one_peer, job => {
    lines = summary(database.state(), job.value, today(Clock.now()))
    grower_mail.send(mailer, site_url, job.value.grower_id, subject, lines)
  })
}

const subject = "Um turno seu cruzaria com outro / A turn of yours would cross with another"

fn summary(db: State, notice: Notice, this_day: Date) -> List<Text> {
  var lines = List<Text>()
  for (a, b) in corrections.held_up_by(db, notice.correction, this_day) {
    (own, other) = if db.grows_in(notice.grower_id, a.garden_id) { (a, b) } else { (b, a) }
    if not db.grows_in(notice.grower_id, own.garden_id) { continue }
    lines.push("O seu turno / Your turn: {describe(db, own)}")
    lines.push("  Cruzaria com / Would cross with: {describe(db, other)}")
  }

  if lines.is_empty() { [] } else { [heading(db, notice.correction)] + lines + [closing] }
}

fn heading(db: State, correction: Correction) -> Text {
  match corrections.names_in(db, correction) {
    :close(garden, other) => "Afinal estão perto / These are close after all: {garden}, {other}"
    :species(variety, species) =>
      "Afinal é de outra espécie / This is of another species after all: {variety}, {species}"
  }
}

const closing = "Os turnos confirmados mantêm-se, a menos que sejam devolvidos. / Confirmed turns stay unless they're given back."
