// Emails that tell managers about a request, and its owner about the answer. They have no notes or
// balances in them, since mail is often forwarded.
//
// A queue tries its jobs in any order. So each person has one notice in the Outbox at a time, and
// the State holds the rest until that one has been sent, dropped or given up on.
import error
import format { Flat }
import json { Json }
import logging
import smtp
import server/backend { Tx }
import server/jobs
import server/mail
import server/rules
import ../share/wording
import ./access { Opened }
import ./mail_settings { Mailer }
import ./roles
import ./state { database, Notice, State }

// A job doesn't tell its handler whose it is, so a notice is queued with its reader's id. `Flat`
// saves the three fields side by side, as every release has.
data Envelope { to_id: Text, notice: Flat<Notice> }

Envelope is Json { is_saved = true }

data Outbox {}

Outbox is jobs.Queue {
  name = "notices"
  Value = Envelope
}

// ## Queuing

// Tells the other side what the user has just done, as in "Ann asked for leave for Mar 8, 2027".
// The mail is queued in the same change, so it goes only if that's saved.
pub fn announce(edit db: State, edit tx: Tx, opened: Opened, deed: Str) {
  sentence: Text = "{db.name_of(tx.user_id)} {deed} for {wording.period(opened.request.period)}"
  for to_id in other_side(tx, opened.owner) {
    db.hold_notice(to_id, Notice { request_id: opened.id, sentence })
    queue_next(edit db, edit tx, to_id)
  }
}

fn queue_next(edit db: State, edit tx: Tx, to_id: Str) {
  if Outbox {}.count_for(tx, to_id) > 0 { return }
  notice = db.take_oldest_notice(to_id) else return
  Outbox {}.add(edit tx, to_id, Envelope { to_id, notice: Flat(notice) })
}

fn other_side(tx: Tx, owner: Str) -> List<Text> {
  if tx.user_id != owner { return [owner] }
  tx.members.list().items
    .filter(account => roles.with_rank(account.role) is :manager and account.id != owner)
    .map(account => account.id)
}

// ## Sending

// Sends notices until the server stops. account_mail.stet logs what's wrong with the settings.
pub fn send_all() {
  mailer = mail_settings.mailer() catch _ { return }

  // allow(mass-assignment): only this server writes its jobs
  Outbox {}.run(
    database,
    :one_peer,
    job => {
      if try_to_deliver(mailer, job) is :given_up(why) {
        logging.error("gave up on a mail about request {job.value.notice.value.request_id}: {why}")
      }
    },
    (db, tx, envelope, _) => queue_next(edit db, edit tx, envelope.to_id),
  )
}

// The ways in which a notice leaves the Outbox, and makes room for its reader's next.
type Outcome = sent | dropped | given_up(error.Error)

// Fails only if the notice is to be tried again.
fn try_to_deliver(mailer: Mailer, job: jobs.Job<Envelope>) -> Outcome {
  // A notice is tried for days, by when its reader may have been demoted or have left.
  notice = job.value.notice.value
  reader = database.members().get(job.value.to_id) else return :dropped
  if not access.may_hear_of(database.state(), reader, notice.request_id) { return :dropped }

  verdict = send(mailer, reader.name, notice, job.idempotency_key)
  jobs.require_sent(verdict) catch e {
    // If this left the giving up to the queue, nothing would queue the next.
    if verdict is :give_up(_, _) or job.is_last_try { return :given_up(e) }
    fail e
  }

  :sent
}

fn send(mailer: Mailer, email: Str, notice: Notice, idempotency_key: Str) -> error.Verdict<Text> {
  address =
    smtp.Address.parse_international(email) else return :give_up(error.other("bad address"), none)
  link: Href = "{mailer.site_url}/requests/{notice.request_id}"
  message = smtp.Mail {
    sender: smtp.Mailbox { name: "Enough Cover", address: mailer.sender },
    to: [smtp.Mailbox { name: "", address }],
    subject: notice.sentence,
    text: "{notice.sentence}.\n\n{link}\n",
  }

  mail.try_send_smtp(mailer.relay, idempotency_key, message)
}

// ## Upgrading

// An earlier release queued all of someone's notices at once, and may have left some unsent. This
// runs at each start, and changes nothing if nobody has more than one in the Outbox.
pub fn line_up_earlier_notices() {
  database.change(rules.no_caller(), (db, tx) => {
    for to_id in db.people.all().keys() {
      if Outbox {}.count_for(tx, to_id) < 2 { continue }
      var queued = List<jobs.Job<Envelope>>()

      // allow(mass-assignment): only this server writes its jobs
      while Outbox {}.first_for(tx, to_id) is some(job) {
        Outbox {}.cancel(edit tx, job)
        queued.push(job)
      }

      for job in queued.sorted_by(it => it.added_at) {
        db.hold_notice(to_id, job.value.notice.value)
      }

      queue_next(edit db, edit tx, to_id)
    }
  })
}
