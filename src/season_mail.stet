// Tells growers by mail what a confirmation meant for them, since few open the app every day.
import json { Json }
import time { Date }
import server/backend { Tx }
import server/jobs
import ./crossing { Bloom }
import ./grower_mail { Letter, describe }
import ./plan
import ./state { State }
import ./today { today }

// The mail is written when it's sent, from the turns as they then stand. `grower_mail.day_for` says
// by which day, which for very old mail isn't today.
data Notice {
  grower_id: Text,
  year: Int,
  other_ids: List<Text> = [],  // Their requests in other seasons that it has to tell them of.
}

Notice is Json { is_saved = true }

data Notices {}

Notices is jobs.Queue {
  name = "season notices"
  Value = Notice
}

// Queues one mail for each grower of a turn that was just confirmed, of a request that's passed
// over in that season, or of a request in another that clashes with one of those turns.
pub fn queue(db: State, edit tx: Tx, year: Int, confirmed_ids: Set<Text>) {
  if confirmed_ids.is_empty() { return }
  current = plan.current(db, today(tx.now))
  winners = current.held.filter(it => confirmed_ids.has(it.id))
  losers = current.proposal.passed_over.filter(it => {
    it.period.season() == year or not crossing.clashes(it, winners, current.neighbors).is_empty()
  })

  var notices = Map<Text, Notice>()
  for bloom in winners + losers {
    for grower_id in db.growers_of(bloom.garden_id) {
      edit notice = notices.get_or_insert(grower_id, Notice { grower_id, year })
      if bloom.period.season() != year { notice.other_ids.push(bloom.id) }
    }
  }

  for _, notice in notices { Notices {}.add(edit tx, "", notice) }
}

pub fn send_queued() { grower_mail.send_queued(Notices {}, letter) }

fn letter(db: State, notice: Notice, this_day: Date) -> Letter {
  current = plan.current(db, this_day)
  confirmed = current.held.filter(it => not it.is_given_back and is_about(db, notice, it))
  passed_over = current.proposal.passed_over.filter(it => is_about(db, notice, it))
  var lines = confirmed.map(turn => "Confirmado / Confirmed: {describe(db, turn)}")
  for request in passed_over {
    lines.push("Em espera / Not granted: {describe(db, request)}")
    for other in current.clashes(request) {
      lines.push("  Cruzaria com / Would cross with: {describe(db, other)}")
    }
  }

  years =
    Set.of((confirmed + passed_over).map(it => "{it.period.season()}")).keys().sorted().join(", ")
  subject: Text = "Os seus turnos em {years} / Your turns in {years}"
  Letter { grower_id: notice.grower_id, subject, lines }
}

fn is_about(db: State, notice: Notice, bloom: Bloom) -> Bool {
  (bloom.period.season() == notice.year or notice.other_ids.has(bloom.id))
    and db.grows_in(notice.grower_id, bloom.garden_id)
}
