import server/scenarios { anonymous, day, kill, move_clock, start }
import ../share/periods { march }
import ./main { play }
import ./office { Office, asks, office }

with scenarios

test "a request is saved without the weekend at either end" {
  play(() => {
    expect asks(office().ann, march(6, 14)).period == march(8, 12)
  })
}

test "a request is refused if it's over the allowance, or for days already asked for" {
  play(() => {
    ann = office().ann
    expect asks(ann, march(1, 29), despite_cover: true) fails e
      and e.message == "That takes 21 days from the 2027 allowance, which has 20 left."
    first = asks(ann, march(8, 12))
    expect asks(ann, march(12, 15), despite_cover: true) fails e
      and e.message == "That overlaps the request for Mar 8–12, 2027."
    ann.client.send(Server.requests.withdraw(Seen.of(first)))
    _ = asks(ann, march(12, 15))
  })
}

test "a request can be moved over its own dates, but not over another's" {
  play(() => {
    ann = office().ann
    (first, _) = (Seen.of(asks(ann, march(8, 10))), asks(ann, march(12, 12)))
    expect ann.client.send(Server.requests.move_to(first, march(10, 12))) fails e
      and e.message.contains("overlaps")
    ann.client.send(Server.requests.move_to(first, march(9, 11)))
    expect ann.client.send(Server.requests.withdraw(first)) fails e
      and e.message == "The dates have changed since you saw them."
  })
}

test "only the person who asked can move or withdraw a request" {
  play(() => {
    Office { manager, ann, bo, .. } = office()
    seen = Seen.of(asks(ann, march(8, 12)))
    for call in [Server.requests.withdraw(seen), Server.requests.move_to(seen, march(15, 19))] {
      expect anonymous().send(call) fails e and e.kind is :signed_out
      expect bo.client.send(call) fails e and e.kind is :not_found
      expect manager.send(call) fails e and e.kind is :forbidden
    }
  })
}

test "a request that has expired no longer holds its days" {
  play(() => {
    ann = office().ann
    seen = Seen.of(asks(ann, march(1, 5)))
    move_clock(day)
    expect ann.client.send(Server.requests.withdraw(seen)) fails e and e.message.contains("expired")
    _ = asks(ann, march(2, 5))
  })
}

test "a request is made once, even if it's sent again after the server is killed" {
  play(() => {
    same_call = office().ann.client.with_header("idempotency-key", "k1")
    asking = Server.requests.ask(march(8, 12), false, "")
    first = same_call.send(asking)
    kill()
    start([])
    expect same_call.send(asking) == first
  })
}
