import calls { Edit, Seen }
import tasks
import server/saved_state
import server/scenarios {
  Behavior, PeerResponse, checkpoint, day, kill, move_clock, set_peer, set_peer_behavior, start,
  wait,
}
import ../share/periods { Period, march, on }
import ./account
import ./closures
import ./decisions
import ./main { play, scene_settings }
import ./office {
  Office, approval, asks, books, canceling, cancels, closes_easter, days_left, declines, front_desk,
  hired, mail_to, office, puts_back, putting_back, signed_in, works,
}
import ./people
import ./requests { Terms }
import ./roles { Role }

with scenarios

test "managers hear what an employee does, and the employee hears the answers" {
  play(() => {
    Office { manager, ann, .. } = office()
    since = checkpoint()
    ann.client.send(canceling(books(manager, ann, march(8, 8))))
    manager.send(Server.decisions.decline(Seen.of(asks(ann, march(9, 10))), ""))
    expect mail_to(since, "manager") == [
      "Ann asked for leave for Mar 8, 2027",
      "Ann canceled the leave for Mar 8, 2027",
      "Ann asked for leave for Mar 9–10, 2027",
    ]
    expect mail_to(since, "ann") == [
      "Manager approved the request for Mar 8, 2027",
      "Manager declined the request for Mar 9–10, 2027",
    ]
    expect mail_to(since, "bo") == []
  })
}

test "a manager's steps on their own leave are mailed to the other managers, even once demoted" {
  play(() => {
    (manager, ed, since) = (front_desk().manager, hired("Ed", :manager), checkpoint())
    seen = cancels(ed.client, books(ed.client, ed, march(15, 19)))
    manager.send(Server.people.set_role(ed.id, :employee))
    _ = puts_back(ed.client, seen)
    expect days_left(manager, ed).0 == 15
    expect mail_to(since, "manager") == [
      "Ed asked for leave for Mar 15–19, 2027",
      "Ed approved the request for Mar 15–19, 2027",
      "Ed canceled the leave for Mar 15–19, 2027",
      "Ed put back the leave for Mar 15–19, 2027",
    ]
    expect mail_to(since, "ed") == []
  })
}

test "nobody is mailed when a closure or a week changes what their leave costs" {
  play(() => {
    Office { manager, ann, .. } = office()
    _ = books(manager, ann, march(22, 26))
    wait(20s)
    since = checkpoint()
    manager.send(Server.closures.remove(closes_easter(manager)))
    works(manager, ann, "123")
    expect mail_to(since, "ann") == [] and mail_to(since, "manager") == []
  })
}

test "a line break in a name doesn't stop the mail" {
  play(() => {
    ann = office().ann
    _ = ann.client.send(Server.account.rename(Edit.of("Ann", "Ann\r\nBcc: x@example.com")))
    since = checkpoint()
    _ = asks(ann, march(8, 8))
    expect mail_to(since, "x") == []

    // The text keeps the line break, so it doesn't begin with the subject, as `mail_to` expects.
    expect since.outgoing_calls("MAIL manager@example.com").size == 1
  })
}

test "mail that was held up doesn't go to a manager who has since been demoted" {
  play(() => {
    (manager, ann, bo) = (signed_in("manager"), hired("Ann"), hired("Bo", :manager))
    set_peer("smtp", :down)
    _ = asks(ann, march(8, 8))
    manager.send(Server.people.set_role(bo.id, :employee))

    since = checkpoint()
    set_peer("smtp", :ok)
    wait(1m)
    expect mail_to(since, "manager") == ["Ann asked for leave for Mar 8, 2027"]
    expect mail_to(since, "bo") == []
  })
}

type AccountChange = role(Role) | has_left(Bool)
type AccountChanges = List<AccountChange> where it.size <= 4

test "a notice goes to someone only if they may see its request when it's sent" (
  changes: AccountChanges,
) {
  play(() => {
    (manager, ann, bo) = (signed_in("manager"), hired("Ann"), hired("Bo", :manager))
    set_peer("smtp", :down)
    _ = (asks(ann, march(8, 8)), books(manager, bo, march(9, 9)))
    for change in changes {
      manager.send(match change {
        :role(role) => Server.people.set_role(bo.id, role)
        :has_left(has_left) => Server.people.set_has_left(bo.id, has_left)
      })
    }

    since = checkpoint()
    set_peer("smtp", :ok)
    wait(1m)
    everyone = manager.send(Server.people.list())
    listed = everyone.first_where(it => it.id == bo.id) else never
    heard = mail_to(since, "bo")
    expect heard.has("Manager approved the request for Mar 9, 2027") == not listed.has_left
    expect heard.has("Ann asked for leave for Mar 8, 2027")
      == (listed.role is :manager and not listed.has_left)
  })
}

test "an employee can't send a manager mail without end" {
  set_time_limit(5m)
  play(() => {
    (ann, since) = (hired("Ann"), checkpoint())
    var terms = asks(ann, march(8, 8))
    for i in 1..700 {
      period = march(8 + i % 2, 9)
      _ = ann.client.post_call(Server.requests.move_to(Seen.of(terms), period))
      terms.period = period
    }

    expect mail_to(since, "manager").size == 600
  })
}

test "an employee can't cancel leave and put it back without end" {
  set_time_limit(5m)
  play(() => {
    (manager, ann) = (signed_in("manager"), hired("Ann"))
    var seen = cancels(ann.client, books(manager, ann, march(8, 8)))

    // A manager's putting back is neither counted nor limited.
    seen = cancels(ann.client, puts_back(manager, seen))
    for _ in 1..600 { seen = cancels(ann.client, puts_back(ann.client, seen)) }
    too_many = "You've asked for too many dates in one day. Try again in 24 hours."
    expect ann.client.send(putting_back(seen)) fails e and e.message == too_many
    expect asks(ann, march(9, 9)) fails e and e.message == too_many
    seen = cancels(ann.client, puts_back(manager, seen))
    move_clock(day)
    ann.client.send(putting_back(seen))
  })
}

// ## The order of someone's mail

const approved = "Manager approved the request for Mar 15–19, 2027"
const canceled = "Manager canceled the leave for Mar 15–19, 2027"

test "an approval that the relay put off still goes before the canceling" {
  play(() => {
    (manager, ann) = (signed_in("manager"), hired("Ann"))
    asked = asks(ann, march(15, 19))
    wait(20s)
    since = checkpoint()
    set_peer("smtp", :status(421))
    manager.send(approval(asked))
    wait(20s)
    set_peer("smtp", :ok)
    wait(1s)
    manager.send(canceling(Terms { ..asked, status: :approved }))
    if each(false, true) {
      kill()
      start([])
    }

    expect mail_to(since, "ann", after_waiting: 10m) == [approved, canceled]
  })
}

test "mail that the relay keeps putting off holds up nobody else's" {
  play(() => {
    (manager, ann, bo) = (signed_in("manager"), hired("Ann"), hired("Bo"))
    (since, response) = (checkpoint(), PeerResponse.status(each(450, 421)))
    set_peer_behavior("smtp", Behavior { response, path: "ann@example.com" })
    _ = cancels(manager, books(manager, ann, march(15, 19)))
    wait(each(1s, 1h))
    _ = books(manager, bo, march(15, 19))
    expect mail_to(since, "bo") == [approved] and not mail_to(since, "ann").has(canceled)
  })
}

test "mail that's refused for good, or dropped, doesn't hold up the rest" {
  play(() => {
    (manager, ann, bo) = (signed_in("manager"), hired("Ann"), hired("Bo", :manager))
    since = checkpoint()
    set_peer("smtp", :status(450))
    anns = books(manager, ann, march(15, 19))
    _ = books(manager, bo, march(15, 19))
    manager.send(Server.people.set_role(bo.id, :employee))
    set_peer("smtp", :ok)
    set_peer_behavior("smtp", Behavior { response: :status(550), path: "ann@example.com" })
    expect mail_to(since, "bo", after_waiting: 10m) == [approved]
    expect since.was_logged("gave up on a mail")

    set_peer_behavior("smtp", Behavior { response: :ok, path: "ann@example.com" })
    manager.send(canceling(anns))
    expect mail_to(since, "ann", after_waiting: 1s) == [canceled]
  })
}

test "mail that has failed for three days is given up on, and the next is sent" {
  set_time_limit(5m)
  play(() => {
    (manager, ann, start) = (signed_in("manager"), hired("Ann"), checkpoint())
    set_peer("smtp", each<PeerResponse>(:status(450), :down, :stall))
    _ = cancels(manager, books(manager, ann, march(15, 19)))
    wait(10m)
    move_clock(day * 3)
    wait(20m)
    expect start.was_logged("gave up on a mail")
    since = checkpoint()
    set_peer("smtp", :ok)
    expect mail_to(since, "ann", after_waiting: 20m) == [canceled]
  })
}

type Trouble = over | busy | refusing | down | stalling | dropping | slow
type Seconds = Int where 0 <= it <= 400

// Ann asks and is answered while the relay has this trouble, which then lasts for `seconds`.
data Round { trouble: Trouble, seconds: Seconds = 0, ends_in_restart: Bool = false }

type Rounds = List<Round> where 1 <= it.size <= 6

table Trouble.response(self) -> PeerResponse {
  :over     => :ok
  :busy     => :status(421)
  :refusing => :status(550)
  :down     => :down
  :stalling => :stall
  :dropping => :drop
  :slow     => :slow(3s)
}

test "whatever the relay and the server do, nobody is sent an older notice after a newer one" (
  rounds: Rounds,
) {
  set_time_limit(5m)
  play(() => {
    (manager, ann, since) = (signed_in("manager"), hired("Ann"), checkpoint())
    var done = List<Text>()  // Each request has its own date, which its mail ends with.
    for i, round in rounds + [Round { trouble: :over }] {
      set_peer("smtp", round.trouble.response(), optional: true)
      monday = on(3, 8).plus_days(i * 7) else never
      asked = asks(ann, Period.between(monday, monday))
      declines(manager, asked)
      done.push(wording.period(asked.period))
      wait(1s * round.seconds)
      if round.ends_in_restart {
        kill()
        start([])
      }
    }

    wait(30m)
    for name in ["ann", "manager"] {
      var sent = mail_to(since, name, after_waiting: 0s)
        .map(subject => done.find_where(it => subject.ends_with(it)) else never)
      sent.dedup()  // A mail is sent again if the relay's answer is lost.
      expect sent == sent.sorted() and sent.last() == rounds.size
      expect sent.size == done.size or rounds.any(it => it.trouble is :refusing)
    }
  })
}

// ## Mail from an earlier release

test "a queued notice is saved as earlier releases saved it" {
  saved = `{"to_id":"ann","request_id":"7","sentence":"Hello"}`
  envelope = Envelope { to_id: "ann", notice: Flat(Notice { request_id: "7", sentence: "Hello" }) }
  expect json.encode(envelope) == saved and json.decode<Envelope>(saved) == envelope
}

// Queues the manager three notices at once, as an earlier release did. The older ones are due
// later.
fn earlier_release() {
  with saved_state.Store = database.open(state.store_options) {
    people.add_first_manager()
    to_id = copy database.state().people.all().keys()[0]
    for sentence in ["30", "20", "10"] {
      envelope = Envelope { to_id, notice: Flat(Notice { request_id: "", sentence }) }
      database.change(rules.no_caller(), (_, tx) => Outbox {}.add(edit tx, to_id, envelope))
      _ = tasks.sleep(1ms)
    }

    Outbox {}.run_calls(database, :exact, job => {
      fail jobs.again_in(1s * (job.value.notice.value.sentence.to_int() else never))
    })
  }
}

fn either_release() -> u8 {
  if Env.get("RELEASE") != "earlier" { return main.main() }
  earlier_release() catch _ { return 1 }
  0
}

test "mail that an earlier release left unsent goes in order, and before any that's newer" {
  scenarios.run(
    either_release,
    autostart: false,
    settings: scene_settings().map(it => it[..]),
    () => {
      start(["RELEASE=earlier"])
      wait(1s)
      kill()
      since = checkpoint()
      start(["RELEASE=this"])
      wait(1s)
      _ = asks(hired("Ann"), march(8, 8))
      expect mail_to(since, "manager", after_waiting: 1m)
        == ["30", "20", "10", "Ann asked for leave for Mar 8, 2027"]
    },
  )
}
