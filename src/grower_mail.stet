// What all mail about turns has in common. The server doesn't know who reads which language, so
// each mail has both.
import error
import smtp
import server/jobs
import server/mail
import ./crossing { Bloom }
import ./mail_settings { Mailer }
import ./roles
import ./state { State, database }
import ./turns

// Sends nothing if there are no lines, or to someone who may no longer see the circle's turns.
pub fn send(mailer: Mailer, site_url: Href, grower_id: Text, subject: Str, lines: [Text]) {
  member = database.members().get(grower_id) else return
  if lines.is_empty() or not roles.is_in_the_circle(member) { return }
  address =
    smtp.Address.parse_international(member.name) else fail jobs.give_up(error.other("bad address"))

  link: Href = "{site_url}/turns"
  message = smtp.Mail {
    sender: smtp.Mailbox { name: "", address: mailer.sender },
    to: [smtp.Mailbox { name: "", address }],
    subject,
    text: "{lines.join("\n")}\n\n{link}\n",
  }

  with mail.Transport = mailer.relay { jobs.require_sent(mail.try_send("", message)) }
}

pub fn describe(db: State, bloom: Bloom) -> Text {
  crop = turns.crop_of(db, bloom)
  "{crop.variety}, {crop.garden}, {crop.period.first} – {crop.period.last}"
}
