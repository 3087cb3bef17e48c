import calls { Seen }
import server/scenarios { Checkpoint, checkpoint, set_peer, wait }
import ./account { signed_in }
import ./conversation
import ./moves
import ./office { in_office }
import ./people { only_invited }
import ./requests
import ./teams

with scenarios

// Returns each person who is mailed because of `act`, with their mail's news.
pub fn mail_after(act: fn()) -> List<Text> {
  wait(10s)
  since = checkpoint()
  act()
  mail_since(since)
}

pub fn mail_since(since: Checkpoint) -> List<Text> {
  wait(10s)
  ["admin", "ann", "cal", "fay", "lee", "pat", "rita"].flat_map(name => {
    since.outgoing_calls("MAIL {name}@example.com").map(sent => "{name}: {news_in(sent.body)}")
  })
}

// A mail has one line of news and a link. Anything more might be a title, a message or a reason.
fn news_in(body: Str) -> Text {
  lines = body.trim().lines()
  expect lines.size == 3 and lines[1].is_empty()
  expect lines[2].starts_with("https://app.example/requests/") and not lines[2].has(' ')
  lines[0]
}

test "each move is mailed to those who need to know, without its private reason" {
  in_office(here => {
    var id = ""
    expect mail_after(() => { id = here.ask() }) == ["fay: Request #1: new for Facilities"]
    since = checkpoint()
    expect mail_after(() => here.offer(id, here.facilities, here.payroll, "A secret"))
      == ["pat: Request #1: Facilities offered this request to Payroll"]
    body = copy since.outgoing_calls("MAIL pat@example.com")[0].body
    expect body.contains("https://app.example/requests/{id}") and not body.contains("secret")

    expect mail_after(() => here.decline(id, here.payroll))
      == ["fay: Request #1: Payroll declined this request"]
    expect mail_after(() => here.offer(id, here.facilities, here.payroll))
      == ["admin", "ann", "rita"].map(
        it => "{it}: Request #1: Facilities sent this request to the referee"
      )
    expect mail_after(() => here.assign(id, here.computing)) == ["ann", "cal", "fay"].map(
      it => "{it}: Request #1: a referee assigned this request to Computing"
    )
    expect mail_after(() => here.resolve(id, here.computing))
      == ["ann: Request #1: Computing resolved this request"]
  })
}

test "a reply is mailed to the other side" {
  in_office(here => {
    replying = Server.conversation.reply(here.ask(is_urgent: true), "Hello")
    expect mail_after(() => here.ann.send(replying))
      == ["fay: Urgent request #1: there's a new reply"]
    expect mail_after(() => here.facilities.agent.send(replying))
      == ["ann: Urgent request #1: there's a new reply"]
  })
}

test "the asker's reply is also mailed to the team that has the offer" {
  in_office(here => {
    id = here.ask()
    replying = Server.conversation.reply(id, "Hello")
    here.offer(id, here.facilities, here.payroll)
    expect mail_after(() => here.ann.send(replying)) == told_of_reply(["fay", "pat"])
    expect mail_after(() => here.payroll.agent.send(replying)) == told_of_reply(["ann"])
    here.accept(id, here.payroll)
    expect mail_after(() => here.ann.send(replying)) == told_of_reply(["pat"])
  })
}

test "the asker's reply is also mailed to the referees while it waits for them" {
  in_office(here => {
    id = here.ask()
    replying = Server.conversation.reply(id, "Hello")
    here.dispute(id)
    expect mail_after(() => here.ann.send(replying)) == told_of_reply(["admin", "fay", "rita"])
    here.assign(id, here.payroll)
    expect mail_after(() => here.ann.send(replying)) == told_of_reply(["pat"])
  })
}

test "a reply is mailed once to someone who has two parts, and never to its asker" {
  in_office(here => {
    for user_id in [here.ann_id, here.facilities.agent_id] {
      here.admin.send(Server.teams.add_agent(here.payroll.id, user_id))
      here.admin.send(Server.people.set_role(user_id, :referee))
    }

    id = here.ask()
    replying = Server.conversation.reply(id, "Hello")
    here.offer(id, here.facilities, here.payroll)
    expect mail_after(() => here.ann.send(replying)) == told_of_reply(["fay", "pat"])
    here.decline(id, here.payroll)
    here.offer(id, here.facilities, here.payroll)
    expect mail_after(() => here.ann.send(replying)) == told_of_reply(["admin", "fay", "rita"])
  })
}

fn told_of_reply(names: [Str]) -> List<Text> {
  names.map(name => "{name}: Request #1: there's a new reply")
}

test "a hand-over is mailed to the asker and the old team" {
  in_office(here => {
    id = here.ask()
    here.offer(id, here.facilities, here.payroll)
    expect mail_after(() => here.accept(id, here.payroll))
      == ["ann", "fay"].map(it => "{it}: Request #1: Payroll accepted this request")
  })
}

test "the team is told when the asker reopens or cancels, and nobody of a withdrawal" {
  in_office(here => {
    (id, fay) = (here.ask(), here.facilities.agent)
    here.offer(id, here.facilities, here.payroll)
    expect mail_after(() => here.withdraw(id, here.facilities)).is_empty()
    here.resolve(id, here.facilities)
    expect mail_after(() => here.reopen(id)) == ["fay: Request #1: this request was reopened"]
    expect mail_after(() => here.cancel(id)) == ["fay: Request #1: this request was canceled"]
  })
}

test "the referees are told of a reopening only if it puts the request back before them" {
  in_office(here => {
    id = here.ask()
    here.dispute(id)
    here.resolve(id, here.facilities)
    expect mail_after(() => here.reopen(id))
      == ["admin", "fay", "rita"].map(it => "{it}: Request #1: this request was reopened")
    here.assign(id, here.payroll)
    here.resolve(id, here.payroll)
    expect mail_after(() => here.reopen(id)) == ["pat: Request #1: this request was reopened"]
  })
}

test "an agent who has only been invited is mailed, until the invitation is withdrawn" {
  in_office(here => {
    lee = only_invited("lee")
    here.admin.send(Server.teams.add_agent(here.facilities.id, lee.id))
    expect mail_after(() => { _ = here.ask() })
      == ["fay", "lee"].map(it => "{it}: Request #1: new for Facilities")

    here.admin.send(Server.people.withdraw(lee.id))
    expect here.admin.send(Server.teams.list())[0].agents.map(it => it.name) == ["fay"]
    expect mail_after(() => { _ = here.ask() }) == ["fay: Request #2: new for Facilities"]
  })
}

test "a disabled asker is mailed nothing, and can reopen their request once they're enabled" {
  in_office(here => {
    id = here.ask()
    here.admin.send(Server.people.set_disabled(here.ann_id, true))
    fay = here.facilities.agent
    expect mail_after(() => here.reply(id, fay)).is_empty()
    expect mail_after(() => fay.send(Server.moves.resolve(id, Seen.of(0), "Done"))).is_empty()

    here.admin.send(Server.people.set_disabled(here.ann_id, false))
    ann = signed_in("ann")
    expect mail_after(() => ann.send(Server.moves.reopen(id, Seen.of(1), "It isn't.")))
      == ["fay: Request #1: this request was reopened"]
    shown = ann.send(Server.requests.one(id))
    expect shown.summary.holder == "Facilities" and shown.summary.status is :working
    expect shown.posts.map(it => it.kind) == [:question, :reply, :resolution, :reopening]
  })
}

test "a notice outlasts two days with no mail relay, but is given up after about three" {
  set_time_limit(120s)
  in_office(here => {
    (outage, wanted): (Duration, List<Text>) =
      each((48h, ["an answer from Facilities is overdue", "new for Facilities"]), (90h, []))
    set_peer("smtp", :down)
    since = checkpoint()
    _ = here.ask(is_urgent: true)
    wait(outage)
    set_peer("smtp", :ok)
    wait(20h)
    expect mail_since(since).filter(it => it.starts_with("fay")).sorted()
      == wanted.map(it => "fay: Urgent request #1: {it}")
  })
}
