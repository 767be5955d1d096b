// Emails that tell managers about a request, and its owner about the answer. They have no notes or
// balances in them, since mail is often forwarded.
import error
import json { Json }
import smtp
import server/backend { Tx }
import server/jobs
import server/mail
import ../share/wording
import ./access { Opened }
import ./mail_settings { Mailer }
import ./roles
import ./state { database, State }

data Notice { to_id: Text, request_id: Text, sentence: Text }

Notice is Json { is_saved = true }

data Outbox {}

Outbox is jobs.Queue {
  name = "notices"
  Value = Notice
}

// Tells the other side what the user has just done, as in "Ann asked for leave for Mar 8, 2027".
// The mail is queued in the same change, so it goes only if that's saved.
pub fn announce(db: State, edit tx: Tx, opened: Opened, deed: Str) {
  sentence: Text = "{db.name_of(tx.user_id)} {deed} for {wording.period(opened.request.period)}"
  for to_id in other_side(tx, opened.owner) {
    Outbox {}.add(edit tx, to_id, Notice { to_id, request_id: opened.id, sentence })
  }
}

fn other_side(tx: Tx, owner: Str) -> List<Text> {
  if tx.user_id != owner { return [owner] }
  tx.members.list().items
    .filter(member => roles.with_rank(member.role) is :manager and member.id != owner)
    .map(member => member.id)
}

// Sends notices until the server stops. account_mail.stet logs what's wrong with the settings.
pub fn send_all() {
  (mailer, site_url) = (mail_settings.mailer(), mail_settings.site_url()) catch _ { return }
  Outbox {}.run_calls(database, :one_peer, job => send(mailer, site_url, job))
}

// If this fails, it's called again for days, by when its reader may have been demoted or have left.
fn send(mailer: Mailer, site_url: Href, job: jobs.Job<Notice>) {
  Notice { to_id, request_id, sentence } = job.value
  member = database.members().get(to_id) else return
  if not access.may_hear_of(database.state(), member, request_id) { return }

  address =
    smtp.Address.parse_international(member.name) else fail jobs.give_up(error.other("bad address"))
  link: Href = "{site_url}/requests/{request_id}"
  message = smtp.Mail {
    sender: smtp.Mailbox { name: "Enough Cover", address: mailer.sender },
    to: [smtp.Mailbox { name: "", address }],
    subject: sentence,
    text: "{sentence}.\n\n{link}\n",
  }

  jobs.require_sent(mail.try_send_smtp(mailer.relay, job.idempotency_key, message))
}
