// Mail that the app itself sends. A letter is queued in the change that causes it, so a crash can't
// lose one.
import error
import json { Json }
import smtp
import server/backend { Tx }
import server/jobs
import server/mail
import ./mail_settings
import ./state { database }

pub data Letter { to: Text, subject: Text, text: Text }

pub Letter is Json { is_saved = true }

data Outbox {}

Outbox is jobs.Queue {
  name = "letters"
  Value = Letter
}

pub fn post(edit tx: Tx, letter: Letter) { Outbox {}.add(edit tx, "club", letter) }

// Sends the letters until the server stops.
pub fn deliver() {
  Outbox {}.run_calls(database, :one_peer, job => send(job.value, job.idempotency_key))
}

fn send(letter: Letter, key: Str) {
  mailer = mail_settings.mailer()
  address =
    smtp.Address.parse_international(letter.to) else fail jobs.give_up(error.other("bad address"))
  message = smtp.Mail {
    sender: smtp.Mailbox { name: "", address: mailer.sender },
    to: [smtp.Mailbox { name: "", address }],
    subject: letter.subject,
    text: "{letter.text}\n\n{mail_settings.site_url()}\n",
  }

  jobs.require_sent(mail.try_send_smtp(mailer.relay, key, message))
}
