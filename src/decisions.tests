import tasks
import test_tabs
import server/scenarios { TestClient, checkpoint, day, hour, kill, move_clock, start, wait }
import ../share/periods { march, new_year, on }
import ./closures
import ./main { play }
import ./office {
  Office, add_team, allow, approval, asks, books, canceling, cancels, closes, days_left, declines,
  front_desk, hired, mail_to, office, puts_back, putting_back, sets_time_zone, signed_in,
  turned_down, works,
}
import ./people
import ./review

with scenarios

// ## Cover

test "a request that passed when it was made is refused once a teammate's is approved" {
  play(() => {
    Office { manager, ann, di, .. } = office()
    anns = asks(ann, march(8, 12))
    dis = books(manager, di, march(12, 15))
    expect manager.send(approval(anns)) fails e
      and e.message == "First aiders would be short on Mar 12. It needs 1, and would be down to 0."
    di.client.send(canceling(dis))
    manager.send(approval(anns))
  })
}

test "dates that leave a team short are asked for only on purpose, and still aren't approved" {
  play(() => {
    Office { manager, bo, cy, .. } = office()
    _ = books(manager, bo, march(8, 12))
    expect asks(cy, march(10, 10)) fails e and e.message.starts_with("Front desk would be short")
    anyway = asks(cy, march(10, 10), despite_cover: true)
    expect manager.send(approval(anyway)) fails e and e.message.starts_with("Front desk")
  })
}

test "a request is checked against a team that was set up after it was made" {
  play(() => {
    Office { manager, bo, .. } = office()
    seen = asks(bo, march(8, 12))
    _ = add_team(manager, "Key holders", 1, [bo.id])
    expect manager.send(approval(seen)) fails e and e.message.starts_with("Key holders")
  })
}

test "of three approvals sent at once for the last spare place, exactly one is saved" {
  play(() => {
    Office { manager, ann, bo, cy, .. } = office()
    managers = [manager, hired("Ed", :manager).client, hired("Flo", :manager).client]
    seen = [ann, bo, cy].map(person => asks(person, march(8, 12)))
    simulate(only: [], () => {
      replies = tasks.map_index(3, i => managers[i].post_call(approval(seen[i])))
      expect replies.count(reply => reply.status() == 200) == 1
      expect replies.count(reply => reply.contains("Front desk would be short")) == 2
    })
  })
}

// ## Cost

test "canceling returns each year's days, once" {
  play(() => {
    Office { manager, ann, .. } = office()
    _ = books(manager, ann, march(5, 8))
    holiday = books(manager, ann, new_year)
    expect days_left(manager, ann) == (16, 22)
    kill()
    start([])
    ann.client.send(canceling(holiday))
    expect manager.send(canceling(holiday)) fails e and e.message.contains("already been canceled")
    expect days_left(manager, ann) == (18, 25)
  })
}

test "two requests that each fit the allowance aren't both approved if together they don't" {
  play(() => {
    Office { manager, ann, .. } = office()
    (first, second) = (asks(ann, march(1, 19)), asks(ann, march(22, 29)))
    manager.send(approval(first))
    expect manager.send(approval(second)) fails e
      and e.message == "That takes 6 days from the 2027 allowance, which has 5 left."
  })
}

test "an allowance can't be cut below what's been approved" {
  play(() => {
    Office { manager, ann, .. } = office()
    _ = books(manager, ann, new_year)
    expect manager.send(allow(ann.id, 1)) fails e and e.message.contains("2 days approved in 2027")
    expect manager.send(allow(ann.id, 2, later_days: 2)) fails e
      and e.message.contains("3 days approved in 2028")
    _ = manager.send(allow(ann.id, 2, later_days: 3))
    expect days_left(manager, ann) == (0, 0)
  })
}

test "leave that its owner and a manager cancel at once is returned once" {
  play(() => {
    (manager, ann) = (signed_in("manager"), hired("Ann"))
    _ = books(manager, ann, march(2, 3))
    (holiday, callers) = (books(manager, ann, march(8, 12)), [manager, ann.client])
    simulate(only: [], () => {
      replies = tasks.map_index(2, i => callers[i].post_call(canceling(holiday)))
      expect replies.count(reply => reply.status() == 200) == 1
      expect replies.count(reply => reply.contains("already been canceled")) == 1
    })

    expect days_left(manager, ann) == (18, 25)
  })
}

test "of an approval and a cut that would overdraw it, sent at once, exactly one is saved" {
  play(() => {
    (manager, ann) = (signed_in("manager"), hired("Ann"))
    seen = asks(ann, march(8, 12))
    simulate(only: [], () => {
      were_saved = tasks.map_index(2, i => {
        reply = if i == 0 {
          manager.post_call(approval(seen))
        } else {
          manager.post_call(allow(ann.id, 4))
        }

        reply.status() == 200
      })

      expect were_saved[0] != were_saved[1]
      expect days_left(manager, ann).0 == if were_saved[0] { 15 } else { 4 }
    })
  })
}

test "an approval is charged once, even if the server crashes or its disk fails" {
  play(() => {
    Office { manager, ann, .. } = office()
    approving = approval(asks(ann, march(8, 12)))
    same_call = manager.with_header("idempotency-key", "k1")
    _ = simulate(() => same_call.post_call(approving))
    same_call.send(approving)
    expect manager.send(approving) fails e
      and e.message == "This request has already been approved."
    expect days_left(manager, ann) == (15, 25)
  })
}

// ## Time

test "a request can be approved on its first day, but not after" {
  play(() => {
    Office { manager, bo, di, .. } = office()
    (bos, dis) = (asks(bo, march(2, 5)), asks(di, march(1, 5)))
    move_clock(day)
    manager.send(approval(bos))
    expect manager.send(approval(dis)) fails e and e.message.contains("expired")
  })
}

test "leave can be canceled until midnight at the workplace" {
  play(() => {
    Office { manager, bo, di, .. } = office()
    sets_time_zone(manager, "Asia/Tokyo")  // It's 18:00 there.
    (bos, dis) = (books(manager, bo, march(2, 5)), books(manager, di, march(2, 5)))
    move_clock(hour * 5)
    bo.client.send(canceling(bos))
    move_clock(hour)
    expect di.client.send(canceling(dis)) fails e and e.message.contains("already begun")
    expect manager.send(canceling(dis)) fails e and e.message.contains("already begun")
  })
}

// ## Who decides

test "a request isn't approved once it's been moved, withdrawn or declined" {
  play(() => {
    Office { manager, ann, .. } = office()
    seen = asks(ann, march(8, 9))
    outcome = each("changed", "withdrawn", "declined")
    match outcome {
      "changed" => ann.client.send(Server.requests.move_to(Seen.of(seen), march(8, 26)))
      "withdrawn" => ann.client.send(Server.requests.withdraw(Seen.of(seen)))
      else => manager.send(Server.decisions.decline(Seen.of(seen), ""))
    }

    expect manager.send(approval(seen)) fails e and e.message.contains(outcome)
    expect ann.client.send(canceling(seen)) fails e and e.message.starts_with("Only approved leave")
    expect days_left(manager, ann) == (20, 25)
  })
}

test "an employee can't approve or decline a request, or cancel someone else's leave" {
  play(() => {
    Office { manager, ann, bo, .. } = office()
    seen = asks(ann, march(8, 12))
    expect ann.client.send(approval(seen)) fails e and e.kind is :forbidden
    expect ann.client.send(Server.decisions.decline(Seen.of(seen), "")) fails e
      and e.kind is :forbidden
    holiday = books(manager, ann, march(15, 19))
    expect bo.client.send(canceling(holiday)) fails e and e.kind is :not_found
    manager.send(canceling(holiday))
  })
}

test "the requests of someone who leaves are declined" {
  play(() => {
    Office { manager, ann, .. } = office()
    seen = asks(ann, march(8, 12))
    manager.send(Server.people.set_has_left(ann.id, true))
    expect manager.send(approval(seen)) fails e and e.message.contains("already been declined")
  })
}

// ## Putting leave back

// Expects this refusal, and that it changes nothing and mails nobody.
fn expect_not_put_back(staff: Office, caller: TestClient, seen: Terms, why: Str) {
  wait(20s)
  (since, showing) = (checkpoint(), Server.review.show_to_manager(seen.id))
  (shown, left) = (staff.manager.send(showing), days_left(staff.manager, staff.ann))
  expect caller.send(putting_back(seen)) fails e and e.message == why
  expect staff.manager.send(showing) == shown and days_left(staff.manager, staff.ann) == left
  for name in ["manager", "ann"] { expect mail_to(since, name) == [] }
}

test "leave isn't put back once its cover, its allowance or its dates have gone" {
  play(() => {
    staff = front_desk()
    Office { manager, ann, bo, .. } = staff
    seen = cancels(ann.client, books(manager, ann, march(15, 19)))
    why = match each("teammate", "week", "team", "allowance", "leave", "request") {
      "teammate" => {
        _ = books(manager, bo, march(19, 22))
        "Front desk would be short on Mar 19. It needs 2, and would be down to 1."
      }
      "week" => {
        works(manager, bo, "2345")
        "Front desk would be short on Mar 15. It needs 2, and would be down to 1."
      }
      "team" => {
        _ = add_team(manager, "Key holders", 1, [ann.id])
        "Key holders would be short on Mar 15–19. It needs 1, and would be down to 0."
      }
      "allowance" => {
        _ = books(manager, ann, Period.between(on(4, 5), on(4, 26)))
        "That takes 5 days from the 2027 allowance, which has 4 left."
      }
      "leave" => {
        _ = books(manager, ann, march(15, 19))
        "That overlaps the leave approved for Mar 15–19, 2027."
      }
      else => {
        _ = asks(ann, march(19, 22))
        "That overlaps the request for Mar 19–22, 2027."
      }
    }

    for caller in [ann.client, manager] { expect_not_put_back(staff, caller, seen, why) }
  })
}

test "leave can be put back until its first day ends at the workplace" {
  play(() => {
    staff = front_desk()
    Office { manager, ann, di, .. } = staff
    sets_time_zone(manager, "Asia/Tokyo")  // It's 18:00 there.
    anns = cancels(ann.client, books(manager, ann, march(2, 5)))
    dis = cancels(di.client, books(manager, di, march(2, 5)))
    move_clock(hour * 29)
    di.client.send(putting_back(dis))
    move_clock(hour)
    for caller in [ann.client, manager] {
      expect_not_put_back(staff, caller, anns, "The first day has already passed.")
    }
  })
}

test "leave that's put back on its first day has begun, so nobody can cancel it" with test_tabs {
  play(() => {
    Office { manager, ann, .. } = front_desk()
    seen = cancels(ann.client, books(manager, ann, march(3, 5)))
    move_clock(day * 2)
    restored = puts_back(ann.client, seen)
    expect ann.client.open_tab("/requests/{seen.id}").is_visible("Away now")
    expect days_left(manager, ann).0 == 17
    for caller in [ann.client, manager] {
      expect caller.send(canceling(restored)) fails e
        and e.message == "This leave has already begun, so it can't be canceled."
    }
  })
}

test "only a manager puts back what a manager canceled, and a teammate puts back nothing" {
  play(() => {
    staff = front_desk()
    Office { manager, ann, bo, .. } = staff
    seen = cancels(manager, books(manager, ann, march(15, 19)))
    why = "A manager canceled this leave, so only a manager can put it back."
    expect_not_put_back(staff, ann.client, seen, why)
    expect_not_put_back(staff, bo.client, seen, "There's no such request.")
    hired("Ed", :manager).client.send(putting_back(seen))
    expect days_left(manager, ann) == (15, 25)
  })
}

test "only a manager puts back leave once they've declined some of its dates" {
  play(() => {
    staff = front_desk()
    Office { manager, ann, .. } = staff
    seen = cancels(ann.client, books(manager, ann, march(15, 19)))
    declines(manager, asks(ann, march(19, 23)))
    expect_not_put_back(staff, ann.client, seen, turned_down)
    expect days_left(manager, ann).0 == 20

    restored = puts_back(manager, seen)
    expect days_left(manager, ann).0 == 15
    _ = puts_back(ann.client, cancels(ann.client, restored))
    expect days_left(manager, ann).0 == 15
  })
}

test "an employee puts back neither request once a manager has canceled the second" {
  play(() => {
    staff = front_desk()
    Office { manager, ann, .. } = staff
    first = cancels(ann.client, books(manager, ann, march(15, 19)))
    second = cancels(manager, books(manager, ann, march(15, 19)))
    kill()
    start([])
    expect_not_put_back(staff, ann.client, first, turned_down)
    why = "A manager canceled this leave, so only a manager can put it back."
    expect_not_put_back(staff, ann.client, second, why)
    expect days_left(manager, ann).0 == 20
  })
}

test "a request that's declined because its owner left counts as a no when they're let back in" {
  play(() => {
    staff = front_desk()
    Office { manager, ann, .. } = staff
    seen = cancels(ann.client, books(manager, ann, march(15, 19)))
    _ = asks(ann, march(16, 16))
    for has_left in [true, false] { manager.send(Server.people.set_has_left(ann.id, has_left)) }
    expect_not_put_back(staff, signed_in("Ann"), seen, turned_down)
  })
}

test "a no that came earlier, or was for other dates or someone else, doesn't stop putting back" {
  play(() => {
    Office { manager, ann, bo, .. } = front_desk()
    declines(manager, asks(ann, march(15, 19)))
    seen = cancels(ann.client, books(manager, ann, march(15, 19)))
    declines(manager, asks(ann, march(22, 26)))
    declines(manager, asks(bo, march(15, 19)))
    ann.client.send(Server.requests.withdraw(Seen.of(asks(ann, march(16, 16)))))
    _ = cancels(ann.client, books(manager, ann, march(17, 17)))
    _ = puts_back(ann.client, seen)
    expect days_left(manager, ann).0 == 15
  })
}

test "a late canceling or putting back doesn't undo a newer one" {
  play(() => {
    Office { manager, ann, .. } = front_desk()
    holiday = books(manager, ann, march(15, 19))
    canceled = cancels(ann.client, holiday)
    restored = puts_back(ann.client, canceled)
    expect manager.send(canceling(holiday)) fails e and e.code == "changed_elsewhere"
    expect days_left(manager, ann).0 == 15
    _ = cancels(ann.client, restored)
    expect manager.send(putting_back(canceled)) fails e and e.code == "changed_elsewhere"
    expect days_left(manager, ann).0 == 20
  })
}

test "the 7 days run from the last canceling" {
  play(() => {
    Office { manager, ann, .. } = front_desk()
    var holiday = books(manager, ann, new_year)
    for _ in 0..2 {
      seen = cancels(ann.client, holiday)
      move_clock(day * 6)
      holiday = puts_back(ann.client, seen)
    }

    expect days_left(manager, ann) == (18, 22)
  })
}

test "leave with no working day left comes back at no cost, unless other leave has its dates" {
  play(() => {
    staff = front_desk()
    Office { manager, ann, .. } = staff
    seen = cancels(ann.client, books(manager, ann, march(16, 17)))
    refit = closes(manager, "Refit", march(16, 17))
    week = books(manager, ann, march(15, 19))
    why = "That overlaps the leave approved for Mar 15–19, 2027."
    expect_not_put_back(staff, ann.client, seen, why)
    ann.client.send(canceling(week))
    ann.client.send(putting_back(seen))
    expect days_left(manager, ann).0 == 20
    manager.send(Server.closures.remove(refit))
    expect days_left(manager, ann).0 == 18
  })
}

test "a manager can put back the leave of someone who has left" {
  play(() => {
    Office { manager, ann, .. } = front_desk()
    holiday = books(manager, ann, march(15, 19))
    manager.send(Server.people.set_has_left(ann.id, true))
    manager.send(putting_back(cancels(manager, holiday)))
    expect days_left(manager, ann) == (15, 25)
  })
}

test "of two puttings back and an approval, sent at once for the last place, exactly one is saved" {
  play(() => {
    Office { manager, ann, bo, cy, .. } = front_desk()
    anns = cancels(ann.client, books(manager, ann, march(15, 19)))
    bos = cancels(bo.client, books(manager, bo, march(15, 19)))
    sent = [putting_back(anns), putting_back(bos), approval(asks(cy, march(15, 19)))]
    callers = [ann.client, bo.client, manager]
    simulate(only: [], () => {
      replies = tasks.map_index(3, i => callers[i].post_call(sent[i]))
      expect replies.count(reply => reply.status() == 200) == 1
      expect replies.count(reply => reply.contains("Front desk would be short")) == 2
    })
  })
}

test "leave that its owner and a manager put back at once is charged once" {
  play(() => {
    (manager, ann) = (signed_in("manager"), hired("Ann"))
    seen = cancels(ann.client, books(manager, ann, march(15, 19)))
    callers = [manager, ann.client]
    simulate(only: [], () => {
      replies = tasks.map_index(2, i => callers[i].post_call(putting_back(seen)))
      expect replies.count(reply => reply.status() == 200) == 1
      expect replies.count(reply => reply.contains("already approved")) == 1
    })

    expect days_left(manager, ann) == (15, 25)
  })
}

test "leave is put back once, even if the server crashes or its disk fails" {
  play(() => {
    (manager, ann) = (signed_in("manager"), hired("Ann"))
    seen = cancels(ann.client, books(manager, ann, march(15, 19)))
    same_call = ann.client.with_header("idempotency-key", "k1")
    _ = simulate(() => same_call.post_call(putting_back(seen)))
    same_call.send(putting_back(seen))
    expect manager.send(Server.review.show_to_manager(seen.id)).history.size == 4
    expect days_left(manager, ann) == (15, 25)
  })
}
