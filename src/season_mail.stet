// Tells growers by mail what a confirmation meant for them, since few open the app every day.
import error
import json { Json }
import smtp
import time { Date }
import server/backend { Tx }
import server/jobs
import server/mail
import ./crossing { Bloom }
import ./mail_settings { Mailer }
import ./plan
import ./roles { Role }
import ./state { State, database }
import ./today { today }
import ./turns

// The mail is written when it's sent, so it's never out of date by then.
data Notice { grower_id: Text, year: Int }

Notice is Json { is_saved = true }

data Notices {}

Notices is jobs.Queue {
  name = "season notices"
  Value = Notice
}

// Queues a mail for the growers of each turn that was just confirmed, and of each request that
// clashes with one of those.
pub fn queue(db: State, edit tx: Tx, year: Int, confirmed_ids: Set<Text>) {
  current = plan.current(db, today(tx.now))
  winners = current.held.filter(it => confirmed_ids.has(it.id))
  losers = current.proposal.passed_over.filter(it => {
    it.period.season() == year and not crossing.clashes(it, winners, current.neighbors).is_empty()
  })

  grower_ids = (winners + losers).flat_map(it => db.gardens.get(it.garden_id)?.grower_ids else [])
  for grower_id in Set.of(grower_ids) { Notices {}.add(edit tx, "", Notice { grower_id, year }) }
}

// Sends them until the server stops. `account_mail` logs what's wrong with the settings.
pub fn send_queued() {
  (mailer, site_url) = (mail_settings.mailer(), mail_settings.site_url()) catch _ { return }
  Notices {}.run_calls(database, :one_peer, job => send(mailer, site_url, job.value))
}

fn send(mailer: Mailer, site_url: Href, notice: Notice) {
  member = database.members().get(notice.grower_id) else return
  if member.disabled or member.role < Role.grower.rank() { return }
  address =
    smtp.Address.parse_international(member.name) else fail jobs.give_up(error.other("bad address"))
  lines = summary(database.state(), notice, today(Clock.now()))
  if lines.is_empty() { return }

  link: Href = "{site_url}/turns"
  message = smtp.Mail {
    sender: smtp.Mailbox { name: "", address: mailer.sender },
    to: [smtp.Mailbox { name: "", address }],
    subject: "Os seus turnos em {notice.year} / Your turns in {notice.year}",
    text: "{lines.join("\n")}\n\n{link}\n",
  }

  with mail.Transport = mailer.relay { jobs.require_sent(mail.try_send("", message)) }
}

// The server doesn't know who reads which language, so this has both.
fn summary(db: State, notice: Notice, this_day: Date) -> List<Text> {
  current = plan.current(db, this_day)
  var lines = List<Text>()
  for turn in current.held.filter(it => not it.is_given_back) {
    if is_about(db, notice, turn) { lines.push("Confirmado / Confirmed: {describe(db, turn)}") }
  }

  for request in current.proposal.passed_over {
    if not is_about(db, notice, request) { continue }
    lines.push("Em espera / Not granted: {describe(db, request)}")
    for other in current.clashes(request) {
      lines.push("  Cruzaria com / Would cross with: {describe(db, other)}")
    }
  }

  lines
}

fn is_about(db: State, notice: Notice, bloom: Bloom) -> Bool {
  bloom.period.season() == notice.year and db.grows_in(notice.grower_id, bloom.garden_id)
}

fn describe(db: State, bloom: Bloom) -> Text {
  crop = turns.crop_of(db, bloom)
  "{crop.variety}, {crop.garden}, {crop.period.first} – {crop.period.last}"
}
