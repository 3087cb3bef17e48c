// These call the server directly, as anyone could, whatever buttons the page shows.
import tasks
import test_tabs { css }
import server/scenarios { day, kill, start, wait }
import ./conversation { Post }
import ./custody { Attempt, Model, Team, every_attempt }
import ./lists
import ./office { Desk, Office, in_office }
import ./people
import ./requests
import ./tally
import ./teams

with scenarios

test "an offered request stays with its team until the other accepts" {
  in_office(here => {
    id = here.ask()
    here.offer(id, here.facilities, here.payroll)
    expect here.shown(id).holder == "Facilities" and here.shown(id).offered_to == "Payroll"
    here.decline(id, here.payroll)
    expect here.shown(id).holder == "Facilities" and here.shown(id).status is :working
    here.pass(id, here.facilities, here.computing)
    expect here.shown(id).holder == "Computing" and here.shown(id).status is :working
  })
}

test "only the holder offers, withdraws or resolves, and only the other team answers" {
  in_office(here => {
    (id, fay, pat) = (here.ask(), here.facilities.agent, here.payroll.agent)
    here.pass(id, here.facilities, here.computing)
    expect fay.send(Server.moves.offer(id, here.seen(id), here.payroll.id, "Yours")) fails e
      and e.message == "Only the team that holds this request can do that."

    here.offer(id, here.computing, here.payroll)
    seen = here.seen(id)
    for other in [copy fay, pat, here.ann] {
      expect other.send(Server.moves.withdraw(id, seen)) fails e and e.kind is :forbidden
      expect other.send(Server.moves.resolve(id, seen, "Done")) fails e and e.kind is :forbidden
    }

    for other in [copy fay, here.computing.agent, here.ann] {
      expect other.send(Server.moves.accept(id, seen)) fails e and e.kind is :forbidden
      expect other.send(Server.moves.decline(id, seen, "No")) fails e and e.kind is :forbidden
    }

    expect fay.send(Server.moves.cancel(id, seen)) fails e and e.kind is :forbidden
    expect here.rita.send(Server.moves.accept(id, seen)) fails e and e.kind is :not_found
  })
}

test "a circle goes to the referee, whose assignment outlasts a restart and a reopening" {
  in_office(here => {
    (id, pat) = (here.ask(), here.payroll.agent)
    here.go_in_circle(id)
    expect here.shown(id).holder == "Computing" and here.shown(id).status is :with_referee
    expect here.accept(id, here.facilities) fails e and e.kind is :forbidden
    expect pat.send(Server.moves.assign(id, here.seen(id), here.facilities.id, "Theirs")) fails e
      and e.message == "Only a referee can assign a request."

    here.assign(id, here.payroll)
    kill()
    start([])
    here.resolve(id, here.payroll)
    expect pat.send(Server.moves.reopen(id, here.seen(id), "Again")) fails e
      and e.kind is :forbidden
    here.reopen(id)
    expect here.shown(id).holder == "Payroll" and here.shown(id).status is :assigned
    expect pat.send(Server.moves.offer(id, here.seen(id), here.computing.id, "Yours")) fails e
      and e.message == "A referee assigned this request, so it can't be passed on."
    expect here.rita.send(Server.moves.assign(id, here.seen(id), here.computing.id, "Oops")) fails e
      and e.message == "This request isn't waiting for a referee."
  })
}

test "a team can't dodge the referee by resolving a request that's then reopened" with test_tabs {
  in_office(here => {
    id = here.ask()
    here.dispute(id)
    for round in 1..=2 {
      here.resolve(id, here.facilities)
      here.reopen(id)
      if round == 2 {
        kill()
        start([])
      }

      expect here.offer(id, here.facilities, here.computing) fails e
        and e.message == "This request is waiting for the referee."
      expect here.rita.send(Server.lists.all(:disputed, "")).map(it => it.summary.id) == [id]
      expect here.rita.send(Server.lists.all(:settled, "")).is_empty()
      tab = here.ann.open_tab("/requests/{id}")
      expect tab.is_visible("Facilities holds this request") and tab.is_visible("Referee deciding")
      expect tab.count(css(".referral")) == 2 and here.shown(id).revision == 3 + 2 * round
      expect here.rita.send(Server.tally.by_team()).sum(it => it.circled) == 1
      tab.close()
    }

    here.assign(id, here.payroll)
    here.resolve(id, here.payroll)
    here.reopen(id)
    expect here.shown(id).holder == "Payroll" and here.shown(id).status is :assigned
    expect here.rita.send(Server.lists.all(:disputed, "")).is_empty()
  })
}

test "a request that was resolved while on offer is reopened with no offer and no circle" {
  in_office(here => {
    id = here.ask()
    here.offer(id, here.facilities, here.payroll)
    here.resolve(id, here.facilities)
    here.reopen(id)
    shown = here.shown(id)
    expect shown.holder == "Facilities" and shown.status is :working and shown.offered_to is none
    here.offer(id, here.facilities, here.payroll)
    expect here.shown(id).offered_to == "Payroll"
  })
}

test "on their own request, an agent is only the asker" with test_tabs {
  in_office(here => {
    here.admin.send(Server.teams.add_agent(here.facilities.id, here.ann_id))
    id = here.ask()
    expect here.ann.send(Server.moves.resolve(id, here.seen(id), "Done")) fails e
      and e.message == "This is your own request, so someone else has to do that."
    expect here.ann.open_tab("/requests/{id}")
      .is_visible("This is your own request, so a colleague has to handle it.")
  })
}

test "a referee can't settle their own request, or read its reasons" {
  in_office(here => {
    here.admin.send(Server.people.set_role(here.ann_id, :referee))
    id = here.ask()
    here.go_in_circle(id)
    expect here.ann.send(Server.moves.assign(id, here.seen(id), here.payroll.id, "Mine")) fails e
      and e.message == "This is your own request, so someone else has to do that."
    expect here.ann.send(Server.lists.all(:disputed, ""))[0].reason is none
  })
}

test "an agent who is taken out of their team can do no more" {
  in_office(here => {
    id = here.ask()
    here.offer(id, here.facilities, here.payroll)
    here.admin.send(Server.teams.remove_agent(here.payroll.id, here.payroll.agent_id))
    expect here.accept(id, here.payroll) fails e and e.kind is :not_found
    here.withdraw(id, here.facilities)
    expect here.offer(id, here.facilities, here.payroll) fails e
      and e.message == "Payroll has no agent who could take this request."
  })
}

test "a late answer to a withdrawn offer isn't taken for an answer to the next" {
  in_office(here => {
    id = here.ask()
    here.offer(id, here.facilities, here.payroll)
    first_offer = here.seen(id)
    here.withdraw(id, here.facilities)
    expect here.payroll.agent.send(Server.moves.accept(id, first_offer)) fails e
      and e.message == "Nothing was changed, because Facilities withdrew the offer first."
    here.offer(id, here.facilities, here.payroll)
    expect here.payroll.agent.send(Server.moves.decline(id, first_offer, "No")) fails e
      and e.code == "changed_elsewhere"
  })
}

test "a move that names one team isn't made for another, even by an agent of both" {
  in_office(here => {
    (id, fay, other) = (here.ask(), here.facilities.agent, here.computing.id)
    for desk in [here.payroll, here.computing] {
      here.admin.send(Server.teams.add_agent(desk.id, here.facilities.agent_id))
    }

    expect fay.send(Server.moves.offer(id, here.seen(id), here.payroll.id, "Yours", other)) fails _
    here.offer(id, here.facilities, here.payroll)
    for move in [
      Server.moves.decline(id, here.seen(id), "No", other),
      Server.moves.decline(id, here.seen(id), "No", here.facilities.id),
      Server.moves.resolve(id, here.seen(id), "Done", here.payroll.id),
    ] {
      expect fay.send(move) fails e
        and e.message
          == "Nothing was changed, because Facilities offered this request to Payroll first."
    }

    expect here.shown(id).revision == 1
  })
}

test "when an offer is withdrawn just as it's accepted, exactly one of the two succeeds" {
  in_office(here => {
    simulate(only: [], () => {
      id = here.ask()
      here.offer(id, here.facilities, here.payroll)
      seen = here.seen(id)
      agents = [here.facilities.agent, here.payroll.agent]
      attempts = [Server.moves.withdraw(id, seen), Server.moves.accept(id, seen)]
      won = tasks.map_index(2, i => agents[i].post_call(attempts[i]).status() == 200)
      expect won[0] != won[1]
      expect here.shown(id).holder == if won[0] { "Facilities" } else { "Payroll" }
      expect here.shown(id).status is :working and here.shown(id).revision == 2
    })
  })
}

test "of two referees who rule at once, only one succeeds" {
  in_office(here => {
    id = here.ask()
    here.go_in_circle(id)
    referees = [here.rita, here.admin]
    rulings = [here.payroll, here.facilities].map(
      desk => Server.moves.assign(id, here.seen(id), desk.id, "Yours")
    )
    simulate(only: [], () => {
      won = tasks.map_index(2, i => referees[i].post_call(rulings[i]).status() == 200)
      expect won[0] != won[1]
      expect here.shown(id).holder == if won[0] { "Payroll" } else { "Facilities" }
    })
  })
}

test "an acceptance is saved once, even if the server crashes or its disk fails" {
  in_office(here => {
    id = here.ask()
    here.offer(id, here.facilities, here.payroll)
    same_call = here.payroll.agent.with_header("idempotency-key", "accepting")
    accepting = Server.moves.accept(id, here.seen(id))
    _ = simulate(() => same_call.post_call(accepting))
    same_call.send(accepting)
    expect here.shown(id).holder == "Payroll" and here.shown(id).revision == 2
  })
}

// ## The server against custody.tests' model
// The proofs are about calls that return, so this is what would notice a panic.

pub fn desk_of(here: Office, team: Team) -> Desk {
  [here.facilities, here.payroll, here.computing][Int(team)]
}

pub fn name_of(team: Team) -> Text { ["Facilities", "Payroll", "Computing"][Int(team)] }

pub fn possible(model: Model) -> List<Attempt> {
  every_attempt().filter(it => model.allows(it) and (it is not :call_referee or model.is_overdue))
}

// Has the right person make a move that the model allows.
pub fn carry_out(here: Office, id: Str, model: Model, attempt: Attempt) {
  holder = desk_of(here, model.holder)
  other = desk_of(here, model.offered_to else model.holder)
  match attempt {
    :offer(team) => here.offer(id, holder, desk_of(here, team))
    :withdraw => here.withdraw(id, holder)
    :accept => here.accept(id, other)
    :decline => here.decline(id, other)
    :let_expire => wait(day * 4)
    :call_referee => here.call_referee(id)
    :assign(team) => here.assign(id, desk_of(here, team))
    :resolve => here.resolve(id, holder)
    :cancel => here.cancel(id)
    :reopen => here.reopen(id)
  }
}

fn compare_screens(here: Office, id: Str, model: Model) {
  shown = here.shown(id)
  expect shown.holder == name_of(model.holder) and shown.offered_to == model.offered_to.map(name_of)
  expect shown.is_overdue == model.is_overdue
  expect (shown.answer_due is not none) == (model.is_open and not model.is_disputed)
  expect desk_of(here, model.holder).agent.send(Server.requests.one(id)).summary == shown
  own = here.ann.send(Server.lists.all(if model.is_open { :asked } else { :closed }, ""))
  expect own.map(it => it.summary) == [shown] and own[0].route.last() == shown.holder
  expect here.rita.send(Server.lists.all(:disputed, "")).is_empty() != model.is_disputed
  holding = here.rita.send(Server.tally.by_team()).filter(it => it.holding > 0).map(it => it.team)
  expect holding == if model.is_open { [shown.holder] } else { [] }
}

test "after any run of moves, everyone is shown the same holder" (picks: [u8; 12]) {
  set_time_limit(120s)
  in_office(here => {
    id = here.ask()
    var model = Model {}
    for position, pick in picks {
      // Nothing can follow a cancellation, so that's only tried last.
      allowed = possible(model).filter(it => it is not :cancel or position == picks.size - 1)
      attempt = allowed[Int(pick) % allowed.size]
      carry_out(here, id, model, attempt)
      model.apply(attempt)
      compare_screens(here, id, model)
    }
  })
}

test "after any run of moves, a team reads what was written until its part last ended" (
  picks: [u8; 12],
) {
  set_time_limit(120s)
  in_office(here => {
    id = here.ask()
    var model = Model {}
    var readable = Map<Team, List<Post>>()
    for pick in picks {
      allowed = possible(model).filter(it => it is not :cancel)
      attempt = allowed[Int(pick) % allowed.size]
      carry_out(here, id, model, attempt)
      model.apply(attempt)
      if model.is_open { here.ann.send(Server.conversation.reply(id, "Hello")) }
      parts = Team.all.filter(team => team == model.holder or team == model.offered_to)
      for team in parts {
        readable[team] = here.ann.send(Server.requests.one(id)).posts
      }

      for team, posts in readable {
        shown = desk_of(here, team).agent.send(Server.requests.one(id))
        expect shown.posts == posts and shown.hides_later_posts != parts.has(team)
      }
    }
  })
}
