// Tells growers by mail what a confirmation meant for them, since few open the app every day.
import json { Json }
import time { Date }
import server/backend { Tx }
import server/jobs
import ./crossing { Bloom }
import ./grower_mail { describe }
import ./mail_settings
import ./plan
import ./state { State, database }
import ./today { today }

// The mail is written when it's sent, so it's never out of date by then.
data Notice { grower_id: Text, year: Int }

Notice is Json { is_saved = true }

data Notices {}

Notices is jobs.Queue {
  name = "season notices"
  Value = Notice
}

// Queues a mail for the growers of each turn that was just confirmed, and of each request that
// clashes with one of those.
pub fn queue(db: State, edit tx: Tx, year: Int, confirmed_ids: Set<Text>) {
  current = plan.current(db, today(tx.now))
  winners = current.held.filter(it => confirmed_ids.has(it.id))
  losers = current.proposal.passed_over.filter(it => {
    it.period.season() == year and not crossing.clashes(it, winners, current.neighbors).is_empty()
  })

  grower_ids = (winners + losers).flat_map(it => db.growers_of(it.garden_id))
  for grower_id in Set.of(grower_ids) { Notices {}.add(edit tx, "", Notice { grower_id, year }) }
}

// Sends them until the server stops. `account_mail` logs what's wrong with the settings.
pub fn send_queued() {
  (mailer, site_url) = (mail_settings.mailer(), mail_settings.site_url()) catch _ { return }
  Notices {}.run_calls(database, :one_peer, job => {
    Notice { grower_id, year } = job.value
    lines = summary(database.state(), job.value, today(Clock.now()))
    subject: Text = "Os seus turnos em {year} / Your turns in {year}"
    grower_mail.send(mailer, site_url, grower_id, subject, lines)
  })
}

fn summary(db: State, notice: Notice, this_day: Date) -> List<Text> {
  current = plan.current(db, this_day)
  var lines = List<Text>()
  for turn in current.held.filter(it => not it.is_given_back) {
    if is_about(db, notice, turn) { lines.push("Confirmado / Confirmed: {describe(db, turn)}") }
  }

  for request in current.proposal.passed_over {
    if not is_about(db, notice, request) { continue }
    lines.push("Em espera / Not granted: {describe(db, request)}")
    for other in current.clashes(request) {
      lines.push("  Cruzaria com / Would cross with: {describe(db, other)}")
    }
  }

  lines
}

fn is_about(db: State, notice: Notice, bloom: Bloom) -> Bool {
  bloom.period.season() == notice.year and db.grows_in(notice.grower_id, bloom.garden_id)
}
