// A mail that tells someone that questions are waiting. It names no merchant and no amount.
import calls
import smtp
import server/backend { After, Staff, Tx }
import server/jobs
import server/mail
import ./account_mail
import ./mail_settings { Mailer }
import ./state { database, State }

// Checking the mail settings needs a port, so the transaction is Reminder's `save`.
export mutation send(_: Staff, person_id: Text) -> After<Reminder, ()> {
  account_mail.check_can_send()
  After(Reminder { person_id })
}

data Reminder { person_id: Text }

Reminder is backend.Change {
  fn save(self, _staff: Staff, edit db: State, edit tx: Tx) {
    var person = db.people.get(@person_id) else fail calls.not_found()
    if person.has_left { fail calls.invalid("{person.name} has left.") }
    if db.open_count(@person_id) == 0 { fail calls.invalid("{person.name} has no questions left.") }

    if person.reminded_at is some(last) and tx.now < last + 1h {
      fail calls.invalid("{person.name} was reminded less than an hour ago.")
    }

    person.reminded_at = tx.now
    db.people.put(@person_id, person)
    Outbox {}.add(edit tx, @person_id, @person_id)
  }
}

// Each job holds the id of the person to write to.
data Outbox {}

Outbox is jobs.Queue { name = "reminders" }

// Sends reminders until the server stops. `account_mail.send_links` logs any wrong setting.
pub fn deliver() {
  (mailer, site_url) = account_mail.read_settings() catch _ { return }
  Outbox {}.run_calls(database, :one_peer, job => write_to(job.value, mailer, site_url))
}

// If this fails, it's called again later, by when they may have answered or left.
fn write_to(person_id: Text, mailer: Mailer, site_url: Href) {
  member = database.members().get(person_id) else return
  count = database.state().open_count(person_id)
  if member.disabled or count == 0 { return }

  address = smtp.Address.parse_international(member.name) else return
  link: Href = "{site_url}/questions"
  message = smtp.Mail {
    sender: smtp.Mailbox { name: "", address: mailer.sender },
    to: [smtp.Mailbox { name: "", address }],
    subject: "A few questions from the bookkeeper",
    text: "Could you say what you know about {count.with_noun("card charge", "card charges")}?\n\n{link}\n",
  }

  with mail.Transport = mailer.relay { jobs.require_sent(mail.try_send("", message)) }
}
