// Mails a farm when a buyer takes a step in its request, since farmers are more often at a pond
// than at a screen. The mail has only a link, so it's never out of date and has nothing private in
// it.
import error
import json { Json }
import smtp
import server/backend { Tx }
import server/jobs
import server/mail
import ./access { FarmRequest }
import ./mail_settings { Mailer }
import ./state { database }

pub table Topic | subject: Str                                       | purpose: Str {
  answer        | "The buyer has answered your harvest request"      | "read the answer"
  weight        | "The buyer has recorded a weight for your harvest" | "check the weight and answer it"
  call_off      | "The buyer has called off your harvest"            | "read why"
}

data Notice { to: Text, request_id: Text, topic: Topic = :answer }
Notice is Json { is_saved = true }

data Notices {}

Notices is jobs.Queue {
  name = "notices"
  Value = Notice
}

// The job is saved with the answer, so a crash can't lose one and keep the other.
pub fn tell_farm(edit tx: Tx, found: FarmRequest, topic: Topic) {
  notice = Notice { to: found.request.terms.farm_email, request_id: found.id, topic }
  Notices {}.add(edit tx, found.farm_id, notice)
}

// Sends the notices until the server stops. account_mail logs what's wrong with the settings.
pub fn send_all() {
  mailer = mail_settings.mailer() catch _ { return }
  site_url = mail_settings.site_url() catch _ { return }
  Notices {}.run_calls(database, :one_peer, job => send(mailer, site_url, job))
}

// If this fails, it's called again later.
fn send(mailer: Mailer, site_url: Href, job: jobs.Job<Notice>) {
  address = smtp.Address.parse_international(job.value.to)
    else fail jobs.give_up(error.other("bad address"))
  link: Href = "{site_url}/harvests/{job.value.request_id}"
  message = smtp.Mail {
    sender: smtp.Mailbox { name: "", address: mailer.sender },
    to: [smtp.Mailbox { name: "", address }],
    subject: job.value.topic.subject,
    text: "{link}\n\nOpen that link to {job.value.topic.purpose}.\n",
  }

  with mail.Transport = mailer.relay {
    jobs.require_sent(mail.try_send(job.idempotency_key, message))
  }
}
