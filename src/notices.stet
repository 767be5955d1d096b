// Emails that tell managers about a request, and its owner about the answer. They have no notes or
// balances in them, since mail is often forwarded.
//
// A queue tries its jobs in any order. So each person has one notice in the Outbox at a time, and
// the State holds the rest until that one has been sent, dropped or given up on.
import error
import format { Flat }
import json { Json }
import logging
import smtp
import server/backend { Tx }
import server/jobs
import server/mail
import server/rules
import ../share/wording
import ./access { Opened }
import ./mail_settings { Mailer }
import ./roles
import ./state { database, Notice, State }

// A job doesn't tell its handler whose it is, so a notice is queued with its reader's id. `Flat`
// saves the three fields side by side, as every release has.
data Envelope { to_id: Text, notice: Flat<Notice> }

Envelope is Json { is_saved = true }

data Outbox {}

Outbox is jobs.Queue {
  name = "notices"
  Value = Envelope
}

// Tells the other side what the user has just done, as in "Ann asked for leave for Mar 8, 2027".
// The mail is queued in the same change, so it goes only if that's saved.
pub fn announce(edit db: State, edit tx: Tx, opened: Opened, deed: Str) {
  sentence: Text = "{db.name_of(tx.user_id)} {deed} for {wording.period(opened.request.period)}"
  for to_id in other_side(tx, opened.owner) {
    db.hold_notice(to_id, Notice { request_id: opened.id, sentence })
    queue_next(edit db, edit tx, to_id)
  }
}

fn queue_next(edit db: State, edit tx: Tx, to_id: Str) {
  if Outbox {}.count_for(tx, to_id) > 0 { return }
  notice = db.take_oldest_notice(to_id) else return
  Outbox {}.add(edit tx, to_id, Envelope { to_id, notice: Flat(notice) })
}

// An earlier release queued all of someone's notices at once, and may have left some unsent.
pub fn line_up_earlier_notices() {
  database.change(rules.no_caller(), (db, tx) => {
    for to_id in db.people.all().keys() {
      if Outbox {}.count_for(tx, to_id) < 2 { continue }
      var queued = List<jobs.Job<Envelope>>()

      // allow(mass-assignment): only this server writes its jobs
      while Outbox {}.first_for(tx, to_id) is some(job) {
        Outbox {}.cancel(edit tx, job)
        queued.push(job)
      }

      for job in queued.sorted_by(it => it.added_at) {
        db.hold_notice(to_id, job.value.notice.value)
      }

      queue_next(edit db, edit tx, to_id)
    }
  })
}

fn other_side(tx: Tx, owner: Str) -> List<Text> {
  if tx.user_id != owner { return [owner] }
  tx.members.list().items
    .filter(member => roles.with_rank(member.role) is :manager and member.id != owner)
    .map(member => member.id)
}

// Sends notices until the server stops. account_mail.stet logs what's wrong with the settings.
pub fn send_all() {
  mailer = mail_settings.mailer() catch _ { return }

  // allow(mass-assignment): only this server writes its jobs
  Outbox {}.run(
    database,
    :one_peer,
    job => send_or_give_up(mailer, job),
    (db, tx, envelope, _) => queue_next(edit db, edit tx, envelope.to_id),
  )
}

// If the queue gave up on a notice itself, nothing would queue the next.
fn send_or_give_up(mailer: Mailer, job: jobs.Job<Envelope>) {
  verdict = send(mailer, job) else return
  jobs.require_sent(verdict) catch e {
    if verdict is not :give_up(_, _) and not job.is_last_try { fail e }
    logging.error("gave up on a mail about request {job.value.notice.value.request_id}: {e}")
  }
}

// A notice is tried for days, by when its reader may have been demoted or have left. This then
// drops it, and returns none.
fn send(mailer: Mailer, job: jobs.Job<Envelope>) -> error.Verdict<Text>? {
  Notice { request_id, sentence } = job.value.notice.value
  member = database.members().get(job.value.to_id) else return none
  if not access.may_hear_of(database.state(), member, request_id) { return none }

  address = smtp.Address.parse_international(member.name)
    else return :give_up(error.other("bad address"), none)
  link: Href = "{mailer.site_url}/requests/{request_id}"
  message = smtp.Mail {
    sender: smtp.Mailbox { name: "Enough Cover", address: mailer.sender },
    to: [smtp.Mailbox { name: "", address }],
    subject: sentence,
    text: "{sentence}.\n\n{link}\n",
  }

  mail.try_send_smtp(mailer.relay, job.idempotency_key, message)
}
