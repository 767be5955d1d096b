import server/scenarios { day, move_clock }
import ../share/periods { new_year }
import ./main { play }
import ./office { allow, books, hired, signed_in }
import ./summaries

with scenarios

test "only a manager sets an allowance, and not from a form that's out of date" {
  play(() => {
    (manager, ann) = (signed_in("manager"), hired("Ann"))
    expect ann.client.send(allow(ann.id, 99)) fails e and e.kind is :forbidden
    _ = manager.send(allow(ann.id, 22))
    expect manager.send(allow(ann.id, 18)) fails e and e.code == "changed_elsewhere"
  })
}

test "at New Year the later allowance takes over, and last year's form is out of date" {
  play(() => {
    ann = hired("Ann")
    _ = books(signed_in("manager"), ann, new_year)
    move_clock(day * 306)  // to January 1

    years = signed_in("Ann").send(Server.summaries.mine()).years
    expect years.map(it => (it.balance.year, it.balance.left)) == [(2028, 22), (2029, 25)]
    expect signed_in("manager").send(allow(ann.id, 10)) fails e and e.code == "changed_elsewhere"
  })
}
