import tasks
import server/scenarios { TestClient, day, hour, kill, move_clock, start }
import ../share/periods { march, new_year }
import ./account { signed_in }
import ./balances { allow }
import ./main { play }
import ./office { Office, approval, asks, books, canceling, office }
import ./people { Colleague, invited }
import ./teams { add_team }
import ./workplace { move_to }

with scenarios

pub fn days_left(manager: TestClient, person: Colleague) -> (Int, Int) {
  everyone = manager.send(Server.people.list())
  listed = everyone.first_where(it => it.id == person.id) else never
  (listed.this_year.left, listed.next_year.left)
}

// ## Cover

test "a request that passed when it was made is refused once a teammate's is approved" {
  play(() => {
    Office { manager, ann, di, .. } = office()
    anns = asks(ann, march(8, 12))
    dis = books(manager, di, march(12, 15))
    expect manager.send(approval(anns)) fails e
      and e.message == "First aiders would be short on Mar 12. It needs 1, and would be down to 0."
    di.client.send(canceling(dis))
    manager.send(approval(anns))
  })
}

test "dates that leave a team short are asked for only on purpose, and still aren't approved" {
  play(() => {
    Office { manager, bo, cy, .. } = office()
    _ = books(manager, bo, march(8, 12))
    expect asks(cy, march(10, 10)) fails e and e.message.starts_with("Front desk would be short")
    anyway = asks(cy, march(10, 10), despite_cover: true)
    expect manager.send(approval(anyway)) fails e and e.message.starts_with("Front desk")
  })
}

test "a request is checked against a team that was set up after it was made" {
  play(() => {
    Office { manager, bo, .. } = office()
    seen = asks(bo, march(8, 12))
    _ = add_team(manager, "Key holders", 1, [bo.id])
    expect manager.send(approval(seen)) fails e and e.message.starts_with("Key holders")
  })
}

test "of three approvals sent at once for the last spare place, exactly one is saved" {
  play(() => {
    Office { manager, ann, bo, cy, .. } = office()
    managers = [manager, invited("Ed", :manager).client, invited("Flo", :manager).client]
    seen = [ann, bo, cy].map(person => asks(person, march(8, 12)))
    simulate(only: [], () => {
      replies = tasks.map_index(3, i => managers[i].post_call(approval(seen[i])))
      expect replies.count(reply => reply.status() == 200) == 1
      expect replies.count(reply => reply.contains("Front desk would be short")) == 2
    })
  })
}

// ## Cost

test "canceling returns each year's days, once" {
  play(() => {
    Office { manager, ann, .. } = office()
    _ = books(manager, ann, march(5, 8))
    holiday = books(manager, ann, new_year)
    expect days_left(manager, ann) == (16, 22)
    kill()
    start([])
    ann.client.send(canceling(holiday))
    expect manager.send(canceling(holiday)) fails e and e.message.contains("already been canceled")
    expect days_left(manager, ann) == (18, 25)
  })
}

test "two requests that each fit the allowance aren't both approved if together they don't" {
  play(() => {
    Office { manager, ann, .. } = office()
    (first, second) = (asks(ann, march(1, 19)), asks(ann, march(22, 29)))
    manager.send(approval(first))
    expect manager.send(approval(second)) fails e
      and e.message == "That takes 6 days from the 2027 allowance, which has 5 left."
  })
}

test "an allowance can't be cut below what's been approved" {
  play(() => {
    Office { manager, ann, .. } = office()
    _ = books(manager, ann, new_year)
    expect manager.send(allow(ann.id, 1)) fails e and e.message.contains("2 days approved in 2027")
    expect manager.send(allow(ann.id, 2, later_days: 2)) fails e
      and e.message.contains("3 days approved in 2028")
    _ = manager.send(allow(ann.id, 2, later_days: 3))
    expect days_left(manager, ann) == (0, 0)
  })
}

test "leave that its owner and a manager cancel at once is returned once" {
  play(() => {
    (manager, ann) = (signed_in("manager"), invited("Ann"))
    _ = books(manager, ann, march(2, 3))
    (holiday, callers) = (books(manager, ann, march(8, 12)), [manager, ann.client])
    simulate(only: [], () => {
      replies = tasks.map_index(2, i => callers[i].post_call(canceling(holiday)))
      expect replies.count(reply => reply.status() == 200) == 1
      expect replies.count(reply => reply.contains("already been canceled")) == 1
    })

    expect days_left(manager, ann) == (18, 25)
  })
}

test "of an approval and a cut that would overdraw it, sent at once, exactly one is saved" {
  play(() => {
    (manager, ann) = (signed_in("manager"), invited("Ann"))
    seen = asks(ann, march(8, 12))
    simulate(only: [], () => {
      were_saved = tasks.map_index(2, i => {
        reply = if i == 0 {
          manager.post_call(approval(seen))
        } else {
          manager.post_call(allow(ann.id, 4))
        }

        reply.status() == 200
      })

      expect were_saved[0] != were_saved[1]
      expect days_left(manager, ann).0 == if were_saved[0] { 15 } else { 4 }
    })
  })
}

test "an approval is charged once, even if the server crashes or its disk fails" {
  play(() => {
    Office { manager, ann, .. } = office()
    approving = approval(asks(ann, march(8, 12)))
    same_call = manager.with_header("idempotency-key", "k1")
    _ = simulate(() => same_call.post_call(approving))
    same_call.send(approving)
    expect manager.send(approving) fails e
      and e.message == "This request has already been approved."
    expect days_left(manager, ann) == (15, 25)
  })
}

// ## Time

test "a request can be approved on its first day, but not after" {
  play(() => {
    Office { manager, bo, di, .. } = office()
    (bos, dis) = (asks(bo, march(2, 5)), asks(di, march(1, 5)))
    move_clock(day)
    manager.send(approval(bos))
    expect manager.send(approval(dis)) fails e and e.message.contains("expired")
  })
}

test "leave can be canceled until midnight at the workplace" {
  play(() => {
    Office { manager, bo, di, .. } = office()
    move_to(manager, "Asia/Tokyo")  // It's 18:00 there.
    (bos, dis) = (books(manager, bo, march(2, 5)), books(manager, di, march(2, 5)))
    move_clock(hour * 5)
    bo.client.send(canceling(bos))
    move_clock(hour)
    expect di.client.send(canceling(dis)) fails e and e.message.contains("already begun")
    expect manager.send(canceling(dis)) fails e and e.message.contains("already begun")
  })
}

// ## Who decides

test "a request isn't approved once it's been moved, withdrawn or declined" {
  play(() => {
    Office { manager, ann, .. } = office()
    seen = asks(ann, march(8, 9))
    outcome = each("changed", "withdrawn", "declined")
    match outcome {
      "changed" => ann.client.send(Server.requests.move_to(Seen.of(seen), march(8, 26)))
      "withdrawn" => ann.client.send(Server.requests.withdraw(Seen.of(seen)))
      else => manager.send(Server.decisions.decline(Seen.of(seen), ""))
    }

    expect manager.send(approval(seen)) fails e and e.message.contains(outcome)
    expect ann.client.send(canceling(seen)) fails e and e.message.starts_with("Only approved leave")
    expect days_left(manager, ann) == (20, 25)
  })
}

test "an employee can't approve or decline a request, or cancel someone else's leave" {
  play(() => {
    Office { manager, ann, bo, .. } = office()
    seen = asks(ann, march(8, 12))
    expect ann.client.send(approval(seen)) fails e and e.kind is :forbidden
    expect ann.client.send(Server.decisions.decline(Seen.of(seen), "")) fails e
      and e.kind is :forbidden
    holiday = books(manager, ann, march(15, 19))
    expect bo.client.send(canceling(holiday)) fails e and e.kind is :not_found
    manager.send(canceling(holiday))
  })
}

test "the requests of someone who leaves are declined" {
  play(() => {
    Office { manager, ann, .. } = office()
    seen = asks(ann, march(8, 12))
    manager.send(Server.people.set_has_left(ann.id, true))
    expect manager.send(approval(seen)) fails e and e.message.contains("already been declined")
  })
}
