import server/saved_state
import server/scenarios { anonymous, day, kill, move_clock, start }
import ../share/periods { Period, march, on }
import ./leave { Allowance }
import ./main { play }
import ./office { Office, asks, office }

with scenarios

test "a request is saved without the weekend at either end" {
  play(() => {
    expect asks(office().ann, march(6, 14)).period == march(8, 12)
  })
}

test "a request is refused if it's over the allowance, or for days already asked for" {
  play(() => {
    ann = office().ann
    expect asks(ann, march(1, 29), despite_cover: true) fails e
      and e.message == "That takes 21 days from the 2027 allowance, which has 20 left."
    first = asks(ann, march(8, 12))
    expect asks(ann, march(12, 15), despite_cover: true) fails e
      and e.message == "That overlaps the request for Mar 8–12, 2027."
    ann.client.send(Server.requests.withdraw(Seen.of(first)))
    _ = asks(ann, march(12, 15))
  })
}

test "a refusal is the same whether or not a colleague has a request waiting" {
  play(() => {
    Office { ann, bo, .. } = office()
    last_week = Period.between(on(2, 22), on(2, 26))
    expect asks(bo, last_week) fails e and e.message == "The first day has already passed."
    _ = asks(ann, march(8, 9))
    expect asks(bo, last_week) fails e and e.message == "The first day has already passed."
  })
}

test "a request can be moved over its own dates, but not over another's" {
  play(() => {
    ann = office().ann
    (first, _) = (Seen.of(asks(ann, march(8, 10))), asks(ann, march(12, 12)))
    expect ann.client.send(Server.requests.move_to(first, march(10, 12))) fails e
      and e.message.contains("overlaps")
    ann.client.send(Server.requests.move_to(first, march(9, 11)))
    expect ann.client.send(Server.requests.withdraw(first)) fails e
      and e.message == "The dates have changed since you saw them."
  })
}

test "only the person who asked can move or withdraw a request" {
  play(() => {
    Office { manager, ann, bo, .. } = office()
    seen = Seen.of(asks(ann, march(8, 12)))
    for call in [Server.requests.withdraw(seen), Server.requests.move_to(seen, march(15, 19))] {
      expect anonymous().send(call) fails e and e.kind is :signed_out
      expect bo.client.send(call) fails e and e.kind is :not_found
      expect manager.send(call) fails e and e.kind is :forbidden
    }
  })
}

test "a request that has expired no longer holds its days" {
  play(() => {
    ann = office().ann
    seen = Seen.of(asks(ann, march(1, 5)))
    move_clock(day)
    expect ann.client.send(Server.requests.withdraw(seen)) fails e and e.message.contains("expired")
    _ = asks(ann, march(2, 5))
  })
}

test "a request is made once, even if it's sent again after the server is killed" {
  play(() => {
    same_call = office().ann.client.with_header("idempotency-key", "k1")
    asking = Server.requests.ask(march(8, 12), false, "")
    first = same_call.send(asking)
    kill()
    start([])
    expect same_call.send(asking) == first
  })
}

// At `now`, Ann has just made and withdrawn this many requests.
fn after_asking(count: Int, now: Moment) -> State {
  var db = state.empty_state()
  for id in ["ann", "bo"] {
    db.allowances.put(id, Private(id, Allowance { year: 2027, days: 20, later_days: 20 }))
  }

  steps = [Status.waiting, :withdrawn].map(status => Step { status, by: "ann", at: now, note: "" })
  withdrawn = Request { period: march(8, 8), status: :withdrawn, steps }
  for i in 0..count { db.put_request("earlier {i}", Private("ann", withdrawn)) }
  db
}

// Asks for some dates, either with a new request or by moving `latest` to them.
fn ask_again(edit db: State, edit tx: Tx, latest: Terms, dates: Period, is_move: Bool) -> Terms {
  user = backend.fake_user(tx.user_id)
  if not is_move { return ask(user, edit db, edit tx, dates, false, "") }
  move_to(user, edit db, edit tx, Seen.of(latest), dates)
  Terms { ..latest, period: dates }
}

test "each person can ask 600 times in 24 hours, whichever way they do it" {
  (ann, bo, now) = (backend.fake_user("ann"), backend.fake_user("bo"), on(3, 1).start_of_day())
  var db = after_asking(597, now), tx = saved_state.fake_tx("ann", now)
  var latest = ask(ann, edit db, edit tx, march(8, 8), false, "")
  for dates in [march(9, 9), march(10, 10)] {
    latest = ask_again(edit db, edit tx, latest, dates, each(false, true))
  }

  tx = saved_state.fake_tx("ann", now + 23h)
  for is_move in [false, true] {
    expect ask_again(edit db, edit tx, latest, march(15, 15), is_move) fails calls.CallError(e)
      and e.message == "You've asked for too many dates in one day. Try again in 24 hours."
  }

  withdraw(ann, edit db, edit tx, Seen.of(latest))
  tx = saved_state.fake_tx("bo", now + 1h)
  expect ask(bo, edit db, edit tx, march(8, 8), false, "") succeeds
  tx = saved_state.fake_tx("ann", now + 24h)
  expect ask(ann, edit db, edit tx, march(15, 15), false, "") succeeds
}
