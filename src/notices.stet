// Email that tells a party that a case needs them. Days count whether or not anyone has signed in,
// so nobody should have to find a request by chance. A mail has a link, and nothing from the
// thread.
import error
import json { Json }
import smtp
import server/jobs
import server/mail
import server/saved_state { Tx }
import ../share/act { Act }
import ../share/party { Party }
import ./access { Thread }
import ./mail_settings
import ./state { database }

pub table News | subject: Str {
  opened       | "A voucher case has been opened for you"
  asked        | "A voucher case is waiting on you"
  answered     | "Your request has been answered"
  handed_over  | "You've been handed a voucher case"
  closed       | "Your voucher case has been closed"
  promised     | "Your request has been promised for a date"
  received     | "The office has your papers"
}

data Notice { recipient_id: Text, case_id: Text, news: News }

Notice is Json { is_saved = true }

data Notices {}

Notices is jobs.Queue {
  name = "notices"
  Value = Notice
}

// The mail is saved with the change that it's about, so it's sent only if that is.
pub fn add(edit tx: Tx, recipient_id: Str, case_id: Str, news: News) {
  Notices {}.add(edit tx, recipient_id, Notice { recipient_id, case_id, news })
}

// `thread` is as it was before the message.
pub fn add_for_message(edit tx: Tx, thread: Thread, act: Act) {
  for party in Party.all {
    if news_for(thread, act, party) is some(news) {
      add(edit tx, thread.case.person(party).id, thread.id, news)
    }
  }
}

// The one mail, if any, that `party` gets about a new message.
fn news_for(thread: Thread, act: Act, party: Party) -> News? {
  if party == thread.party { return none }
  if act.asks() == party { return :asked }
  number = try act.replies_to()
  request = thread.messages[number]
  if act is :papers(_, _) and request.act.asks() == party { return :received }
  asker = request.act.asker(request.party, earlier => thread.messages[earlier].act)
  if act is :withdrawal(_) or asker != party { return none }
  if act is :promise(_, _) { :promised } else { :answered }
}

// Sends until the server stops. If the mail settings are wrong, account_mail logs that.
pub fn send_all() {
  (mailer, site_url) = (mail_settings.mailer(), mail_settings.site_url()) catch _ { return }
  Notices {}.run_calls(database, :one_peer, job => send(mailer, site_url, job))
}

fn send(mailer: mail_settings.Mailer, site_url: Href, job: jobs.Job<Notice>) {
  recipient = database.members().get(job.value.recipient_id) else return

  // Someone who has only been invited has a mail already, and can't follow this one's link yet.
  if recipient.disabled or recipient.invited { return }
  address = smtp.Address.parse_international(recipient.name)
    else fail jobs.give_up(error.other("bad address"))

  link: Href = "{site_url}/cases/{job.value.case_id}"
  email = smtp.Mail {
    sender: smtp.Mailbox { name: "", address: mailer.sender },
    to: [smtp.Mailbox { name: "", address }],
    subject: job.value.news.subject,
    text: "{job.value.news.subject}. Sign in to read it:\n\n{link}\n",
  }

  jobs.require_sent(mail.try_send_smtp(mailer.relay, job.idempotency_key, email))
}
