// What all mail about turns has in common. The server doesn't know who reads which language, so
// each mail has both.
import error
import smtp
import time { Date }
import server/jobs
import server/mail
import server/rules { no_caller }
import ../share/period { Period }
import ./crossing { Bloom }
import ./mail_settings { Mailer }
import ./roles
import ./state { State, Turn, database }
import ./today { today }

pub data Letter { grower_id: Text, subject: Text, lines: List<Text> }

// Sends a queue's mail until the server stops. `write` is called at each try, with the day to go
// by. `account_mail` logs what's wrong with the settings.
pub fn send_queued<Q: jobs.Queue>(queue: Q, write: concurrent fn(State, Q.Value, Date) -> Letter) {
  (mailer, site_url) = (mail_settings.mailer(), mail_settings.site_url()) catch _ { return }

  // An earlier release gave up after three days, or at the first refusal.
  if database.jobs().count_given_up(queue) > 0 {
    database.change(no_caller(), (_, tx) => queue.retry_all_now(edit tx))
  }

  // No answer is taken as final, since a relay words a full mailbox as it does a bad address.
  queue.run_calls(
    database,
    :one_peer,
    job => send(
      mailer,
      site_url,
      write(database.state(), job.value, day_for(job.added_at, Clock.now())),
    ),
    options: jobs.Options { give_up: :not_ever },
  )
}

// Mail that seems over 30 days old may have met a clock that's ahead, by which all its turns are
// over. It would then be dropped for having nothing to say.
fn day_for(queued_at: Moment, now: Moment) -> Date {
  today(if now - queued_at > 24h * 30 { queued_at } else { now })
}

// Sends nothing if there are no lines, or to someone who may no longer see the circle's turns.
fn send(mailer: Mailer, site_url: Href, letter: Letter) {
  Letter { grower_id, subject, lines } = letter
  member = database.members().get(grower_id) else return
  if lines.is_empty() or not roles.is_in_the_circle(member) { return }
  address =
    smtp.Address.parse_international(member.name) else fail jobs.give_up(error.other("bad address"))

  link: Href = "{site_url}/turns"
  message = smtp.Mail {
    sender: smtp.Mailbox { name: "", address: mailer.sender },
    to: [smtp.Mailbox { name: "", address }],
    subject,
    text: "{lines.join("\n")}\n\n{link}\n",
  }

  with mail.Transport = mailer.relay { jobs.require_sent(mail.try_send("", message)) }
}

pub fn describe(db: State, bloom: Bloom) -> Text {
  in_words(db, bloom.variety_id, bloom.garden_id, bloom.period)
}

pub fn describe_turn(db: State, turn: Turn) -> Text {
  in_words(db, turn.variety_id, turn.garden_id, turn.period)
}

fn in_words(db: State, variety_id: Text, garden_id: Text, period: Period) -> Text {
  (variety, garden) = (db.known_variety(variety_id), db.known_garden(garden_id))
  "{variety.name}, {garden.name}, {period.first} – {period.last}"
}
