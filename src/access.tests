import calls { Edit, Seen }
import extra/data_table { Query }
import server/access_test { Customer }
import server/request_search
import server/scenarios { TestClient, anonymous, day, move_clock }
import server/two_worlds
import ./account { joined, signed_in }
import ./conversation
import ./lists
import ./main { play }
import ./moves
import ./office { Desk, new_desk, new_office }
import ./people { invited }
import ./requests
import ./time_zone

// This fails if a user can see or change what's another's, or use what's only for admins. It finds
// each export by itself. The list is what this app means to share.
test "each route keeps users apart" with scenarios {
  set_time_limit(5m)
  access_test.run(play, set_up_users, [
    :shared("/_calls/account/join"),
    :shared("/_calls/reset/*"),
    :shared("/_calls/directory/teams"),
    :shared_reply("/_calls/directory/teams_for"),
    :shared_input("/_calls/requests/send", "team_id"),
    :shared_input("/_calls/moves/offer", "team_id"),
  ])
}

// The test above lets a `:shared` route send anything. This one plays a scene twice, changing only
// a secret, and fails if any route then sends an outsider something different.
test "only an admin can tell the email address of someone who has asked nothing" with scenarios {
  set_time_limit(5m)
  two_worlds.run(play, worlds => {
    (admin, (bo, _)) = (signed_in("admin"), invited("bo"))
    _ = worlds.secretly_either(
      owner: admin,
      outsiders: [copy bo, anonymous()],
      () => admin.post_call(Server.people.invite("Ann", "ann@example.com", :member)),
      () => admin.post_call(Server.people.invite("Ann", "amy@example.com", :member)),
    )

    setting = Server.time_zone.set(Edit<Text?>.of("UTC", "Europe/Paris"))
    for outsider in [copy bo, anonymous()] { expect outsider.send(setting) fails _ }
    _ = admin.send(setting)
    expect bo.send(Server.lists.all(:asked, "")).is_empty()
    expect bo.send(Server.lists.page(:asked, "", Query {})).total == 0
  })
}

test "neither the asker nor a third team can tell what a private reason says" with scenarios {
  set_time_limit(10m)
  two_worlds.run(play, worlds => {
    here = new_office()
    (id, pat) = (here.ask(), here.payroll.agent)
    here.pass(id, here.facilities, here.payroll)
    _ = worlds.secretly_either(
      owner: pat,
      outsiders: [here.ann, here.facilities.agent, here.rita, anonymous()],
      () => pat.post_call(Server.moves.offer(id, Seen.of(2), here.computing.id, "She's leaving.")),
      () => pat.post_call(Server.moves.offer(id, Seen.of(2), here.computing.id, "A bad sync.")),
    )

    // The test can't make these up, since their id and revision have to agree.
    seen = here.seen(id)
    for outsider in [here.ann, here.facilities.agent, here.rita] {
      expect outsider.send(Server.moves.withdraw(id, seen)) fails _
      expect outsider.send(Server.moves.decline(id, seen, "No")) fails _
      expect outsider.send(Server.moves.call_referee(id, seen)) fails _
      expect outsider.send(Server.moves.assign(id, seen, here.payroll.id, "Yours")) fails _
    }

    for (outsider, shelf) in [(here.ann, Shelf.asked), (here.facilities.agent, Shelf.handled)] {
      expect outsider.send(Server.lists.all(shelf, here.facilities.id)).size == 1
      expect outsider.send(Server.lists.page(shelf, here.facilities.id, Query {})).total == 1
    }

    here.resolve(id, here.payroll)
    here.reopen(id)

    // Only this other request is overdue, since a call rightly shows the referee its reasons.
    ignored = here.ask(is_urgent: true)
    move_clock(5h)
    here.call_referee(ignored)
  })
}

test "a team that's rid of a request can't tell whether more has been written" with scenarios {
  set_time_limit(10m)
  two_worlds.run(play, worlds => {
    here = new_office()
    (id, fay, pat) = (here.ask(), here.facilities.agent, here.payroll.agent)
    here.pass(id, here.facilities, here.payroll)
    _ = worlds.secretly(
      owner: pat,
      outsiders: [copy fay],
      () => pat.post_call(Server.conversation.reply(id, "You earn 40,000.")),
    )

    // In the world without that reply, the request is now overdue.
    move_clock(day * 3)
    seen = here.seen(id)
    for move in [
      Server.moves.withdraw(id, seen),
      Server.moves.decline(id, seen, "No"),
      Server.moves.assign(id, seen, here.facilities.id, "Ours"),
      Server.moves.reopen(id, seen, "Again"),
      Server.moves.call_referee(id, seen),
      Server.moves.cancel(id, seen),
    ] {
      expect fay.send(move) fails e and e.kind is :forbidden
    }

    expect fay.send(Server.lists.all(:handled, here.facilities.id)).size == 1
    expect fay.send(Server.lists.page(:handled, here.facilities.id, Query {})).total == 1

    // The number is only in the hidden reply, and a full stop is in the question too.
    for (search, total) in [("40,000", 0), (".", 1)] {
      expect fay.send(Server.lists.page(:handled, here.facilities.id, Query { search })).total
        == total
    }
  })
}

test "nobody else can tell what a request is about" with scenarios {
  set_time_limit(5m)
  two_worlds.run(play, worlds => {
    here = new_office()
    _ = worlds.secretly_either(
      owner: here.ann,
      outsiders: [here.facilities.agent, here.rita, anonymous()],
      () => here.ann.post_call(
        Server.requests.send(here.payroll.id, "Debt", "I need a loan.", true)
      ),
      () => here.ann.post_call(Server.requests.send(here.payroll.id, "Pens", "Blue ones.", false)),
    )
  })
}

test "only the referees and those involved can tell that a request has circled" with scenarios {
  set_time_limit(10m)
  two_worlds.run(play, worlds => {
    here = new_office()
    (id, fay, cal) = (here.ask(), here.facilities.agent, here.computing.agent)
    here.offer(id, here.facilities, here.payroll)
    here.decline(id, here.payroll)
    _ = worlds.secretly_either(
      owner: fay,
      outsiders: [copy cal, anonymous()],
      () => fay.post_call(Server.moves.offer(id, Seen.of(2), here.payroll.id, "It's yours.")),
      () => fay.post_call(Server.conversation.reply(id, "We'll do it.")),
    )

    // In one world it's now disputed, and once it's resolved it's settled.
    for shelf in [Shelf.disputed, Shelf.settled] {
      if shelf is :settled { here.resolve(id, here.facilities) }
      expect cal.send(Server.lists.all(shelf, "")) fails e and e.kind is :forbidden
      expect cal.send(Server.lists.page(shelf, "", Query {})) fails e and e.kind is :forbidden
      expect anonymous().send(Server.lists.all(shelf, "")) fails e and e.kind is :signed_out
      expect anonymous().send(Server.lists.page(shelf, "", Query {})) fails e
        and e.kind is :signed_out
    }
  })
}

// The proofs don't rule out a panic. Each seed takes a minute, so this has just one.
test "no generated call gets a 500 or breaks a rule" with scenarios {
  set_time_limit(10m)
  request_search.run(play, 1, set_up_users)
}

const only_for_admins = "/_calls/people/* /_calls/teams/* /_calls/time_zone/*"

// This is called for each of two users, on one server. If the test can't make an export work, it
// prints a line to add here, and a release waits for that.
fn set_up_users(name: Str) -> Customer {
  (user, signed_out, admin) = (joined(name), joined("old-{name}"), signed_in("admin"))
  expect signed_out.post("/_calls/sign_out", "").status() == 204
  ((referee, _), (leaver, leaver_id)) =
    (invited("referee-{name}", :referee), invited("left-{name}", :admin))

  // The test takes any text with `name` in it to be private, and teams' names are public.
  initial = name.first_chars(1)
  first = new_desk(admin, "First {initial}", "first-{name}")
  second = new_desk(admin, "Second {initial}", "second-{name}")
  make_every_move(name, user, first, second, referee)
  keep_silent(name, user, first, referee)
  read_every_shelf(name, user, first, second, referee)
  Customer {
    people: [user, copy first.agent, copy second.agent],
    staff: [copy admin, copy referee],  // They may see every user's data.
    staff_only: [
      "/_calls/people/*", "/_calls/teams/*", "/_calls/time_zone/*", "/_calls/moves/assign",
      "/_calls/tally/*",
    ],
    refused: [(signed_out, "/_calls/account/my_name"), (referee, only_for_admins)],
    leavers: [(leaver, admin.new_call(Server.people.set_disabled(leaver_id, true)))],
  }
}

// This shows the test one working call to each mutation, which it then has strangers try.
fn make_every_move(name: Str, asker: TestClient, first: Desk, second: Desk, referee: TestClient) {
  words: Text = "Words from {name}"
  id = asker.send(Server.requests.send(first.id, words, words, false))
  first.agent.send(Server.moves.offer(id, Seen.of(0), second.id, words))
  first.agent.send(Server.moves.withdraw(id, Seen.of(1)))
  first.agent.send(Server.moves.offer(id, Seen.of(2), second.id, words, first.id))
  second.agent.send(Server.moves.decline(id, Seen.of(3), words, second.id))
  first.agent.send(Server.moves.offer(id, Seen.of(4), second.id, words))
  referee.send(Server.moves.assign(id, Seen.of(5), second.id, words))
  second.agent.send(Server.moves.resolve(id, Seen.of(6), words, second.id))
  asker.send(Server.moves.reopen(id, Seen.of(7), words))
  asker.send(Server.moves.cancel(id, Seen.of(8)))

  other = asker.send(Server.requests.send(first.id, words, words, false))
  first.agent.send(Server.moves.offer(other, Seen.of(0), second.id, words))
  second.agent.send(Server.moves.accept(other, Seen.of(1)))
  asker.send(Server.conversation.reply(other, words))
}

// This leaves a request that's assigned and overdue.
fn keep_silent(name: Str, asker: TestClient, first: Desk, referee: TestClient) {
  words: Text = "Unanswered words from {name}"
  id = asker.send(Server.requests.send(first.id, words, words, true))
  move_clock(day)
  asker.send(Server.moves.call_referee(id, Seen.of(0)))
  referee.send(Server.moves.assign(id, Seen.of(1), first.id, words))
  move_clock(day)
}

// This shows it a working read of each shelf. The two above have filled all but two of them.
fn read_every_shelf(name: Str, asker: TestClient, first: Desk, second: Desk, referee: TestClient) {
  words: Text = "Dispute of {name}"
  id = asker.send(Server.requests.send(first.id, words, words, false))
  first.agent.send(Server.moves.offer(id, Seen.of(0), second.id, words))
  second.agent.send(Server.moves.decline(id, Seen.of(1), words))
  first.agent.send(Server.moves.offer(id, Seen.of(2), second.id, words))
  on_offer = asker.send(Server.requests.send(first.id, words, words, false))
  first.agent.send(Server.moves.offer(on_offer, Seen.of(0), second.id, words))

  for shelf in Shelf.all {
    reader = match shelf {
      :asked | :closed => asker
      :offered | :held | :handled => second.agent
      :disputed | :settled | :overdue => referee
    }

    expect not reader.send(Server.lists.all(shelf, second.id)).is_empty()
    expect reader.send(Server.lists.page(shelf, second.id, Query {})).total > 0
  }
}
