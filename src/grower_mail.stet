// What all mail about turns has in common. The server doesn't know who reads which language, so
// each mail has both.
import error
import smtp
import server/jobs
import server/mail
import ../share/period { Period }
import ./crossing { Bloom }
import ./mail_settings { Mailer }
import ./roles
import ./state { State, Turn, database }

// Sends nothing if there are no lines, or to someone who may no longer see the circle's turns.
pub fn send(mailer: Mailer, site_url: Href, grower_id: Text, subject: Str, lines: [Text]) {
  member = database.members().get(grower_id) else return
  if lines.is_empty() or not roles.is_in_the_circle(member) { return }
  address =
    smtp.Address.parse_international(member.name) else fail jobs.give_up(error.other("bad address"))

  link: Href = "{site_url}/turns"
  message = smtp.Mail {
    sender: smtp.Mailbox { name: "", address: mailer.sender },
    to: [smtp.Mailbox { name: "", address }],
    subject,
    text: "{lines.join("\n")}\n\n{link}\n",
  }

  with mail.Transport = mailer.relay { jobs.require_sent(mail.try_send("", message)) }
}

pub fn describe(db: State, bloom: Bloom) -> Text {
  in_words(db, bloom.variety_id, bloom.garden_id, bloom.period)
}

pub fn describe_turn(db: State, turn: Turn) -> Text {
  in_words(db, turn.variety_id, turn.garden_id, turn.period)
}

fn in_words(db: State, variety_id: Text, garden_id: Text, period: Period) -> Text {
  variety = db.varieties.get(variety_id) else panic("a turn's variety exists")
  garden = db.gardens.get(garden_id) else panic("a turn's garden exists")
  "{variety.name}, {garden.name}, {period.first} – {period.last}"
}
