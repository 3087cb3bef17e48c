import server/scenarios { checkpoint, wait }
import ./conversation
import ./moves
import ./office { in_office }

with scenarios

// Returns each person who is mailed because of `act`, with their mail's first line.
fn mail_after(act: fn()) -> List<Text> {
  wait(10s)
  since = checkpoint()
  act()
  wait(10s)
  ["admin", "ann", "cal", "fay", "pat", "rita"].flat_map(name => {
    since.outgoing_calls("MAIL {name}@example.com").map(sent => "{name}: {sent.body.lines()[0]}")
  })
}

test "each move is mailed to those who need to know, without its private reason" {
  in_office(here => {
    var id = ""
    expect mail_after(() => { id = here.ask() }) == ["fay: Request #1: new for Facilities"]
    since = checkpoint()
    expect mail_after(() => here.offer(id, here.facilities, here.payroll, "A secret"))
      == ["pat: Request #1: Facilities offered this request to Payroll"]
    body = copy since.outgoing_calls("MAIL pat@example.com")[0].body
    expect body.contains("https://app.example/requests/{id}") and not body.contains("secret")

    expect mail_after(() => here.decline(id, here.payroll))
      == ["fay: Request #1: Payroll declined this request"]
    expect mail_after(() => here.offer(id, here.facilities, here.payroll))
      == ["admin", "ann", "rita"].map(
        it => "{it}: Request #1: Facilities sent this request to the referee"
      )
    expect mail_after(() => here.assign(id, here.computing)) == ["ann", "cal", "fay"].map(
      it => "{it}: Request #1: a referee assigned this request to Computing"
    )
    expect mail_after(
      () => here.computing.agent.send(Server.moves.resolve(id, here.seen(id), "Done"))
    ) == ["ann: Request #1: Computing resolved this request"]
  })
}

test "a reply is mailed to the other side" {
  in_office(here => {
    replying = Server.conversation.reply(here.ask(is_urgent: true), "Hello")
    expect mail_after(() => here.ann.send(replying))
      == ["fay: Urgent request #1: there's a new reply"]
    expect mail_after(() => here.facilities.agent.send(replying))
      == ["ann: Urgent request #1: there's a new reply"]
  })
}

test "a hand-over is mailed to the asker and the old team" {
  in_office(here => {
    id = here.ask()
    here.offer(id, here.facilities, here.payroll)
    expect mail_after(() => here.payroll.agent.send(Server.moves.accept(id, here.seen(id))))
      == ["ann", "fay"].map(it => "{it}: Request #1: Payroll accepted this request")
  })
}
