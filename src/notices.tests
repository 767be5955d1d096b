import calls { Edit, Seen }
import server/scenarios { Checkpoint, checkpoint, wait }
import ../share/periods { march }
import ./account
import ./decisions
import ./main { play }
import ./office { Office, asks, books, canceling, office }

with scenarios

fn first_lines(since: Checkpoint, name: Str) -> List<Text> {
  wait(20s)
  since.outgoing_calls("MAIL {name}@example.com").map(sent => Text(sent.body.lines()[0])).sorted()
}

test "managers hear what an employee does, and the employee hears the answers" {
  play(() => {
    Office { manager, ann, .. } = office()
    since = checkpoint()
    ann.client.send(canceling(books(manager, ann, march(8, 8))))
    manager.send(Server.decisions.decline(Seen.of(asks(ann, march(9, 10))), ""))
    expect first_lines(since, "manager") == [
      "Ann asked for leave for Mar 8, 2027.",
      "Ann asked for leave for Mar 9–10, 2027.",
      "Ann canceled the leave for Mar 8, 2027.",
    ]
    expect first_lines(since, "ann") == [
      "Manager approved the request for Mar 8, 2027.",
      "Manager declined the request for Mar 9–10, 2027.",
    ]
    expect first_lines(since, "bo") == []
  })
}

test "a line break in a name doesn't stop the mail" {
  play(() => {
    ann = office().ann
    _ = ann.client.send(Server.account.rename(Edit.of("Ann", "Ann\r\nBcc: x@example.com")))
    since = checkpoint()
    _ = asks(ann, march(8, 8))
    expect first_lines(since, "manager").size == 1 and first_lines(since, "x") == []
  })
}
