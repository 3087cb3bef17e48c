// The lists of requests.
import fields
import text_search
import extra/data_table { Query, ServerPage }
import server/backend { Now, User }
import ./access
import ./conversation
import ./custody { Custody }
import ./excerpt { Excerpt }
import ./office_hours
import ./search
import ./shelves { Shelf }
import ./state { State }
import ./summary { Summary, summarize }
import ./visibility { is_due_on, sees_request, sees_shelf }

// - `route` is the teams that have held the request, in order.
// - `reason` explains its latest step, if the user may read that.
// - `reply` is how its latest message begins, unless that's the asker's own.
// - `excerpt` shows why a search found it, if that took its messages.
pub data Listed {
  summary: Summary,
  route: List<Text>,
  reason: Text?,
  reply: Text?,
  excerpt: Excerpt?,
}

pub Listed is fields.Fields

// A whole shelf, with the most pressing first. `team_id` only matters for a team's shelves.
export query all(user: User, db: State, now: Now, shelf: Shelf, team_id: Text) -> List<Listed> {
  claim succeeds == sees_shelf(db, user, shelf, team_id)
  claim if succeeds {
    every row in result {
      may_list(db, user, now, row.summary) and row.route.last() == row.summary.holder
    }
  }

  claim if succeeds {
    misses_none(db, user, now, shelf, team_id, result.map(it => it.summary))
  }

  sorted = in_order(summaries(db, user, now, shelf, team_id), shelf)
  prove misses_none(db, user, now, shelf, team_id, sorted)
  rows = sorted.map(it => listed(db, user, now, it, []))
  prove rows.map(it => it.summary) == sorted
  rows
}

export query page(
  user: User,
  db: State,
  now: Now,
  shelf: Shelf,
  team_id: Text,
  query: Query,
) -> ServerPage<Listed> {
  claim succeeds == sees_shelf(db, user, shelf, team_id)
  claim if succeeds {
    every row in result.rows {
      may_list(db, user, now, row.summary) and row.route.last() == row.summary.holder
    }
  }

  // A message that the user may not read never finds a request, and is never quoted.
  claim if succeeds {
    every row in result.rows {
      search.has_words(db, user, row.summary, search.words_of(query))
        and search.may_show(db, user, row.summary, search.words_of(query), row.excerpt)
    }
  }

  words = search.words_of(query)
  matching = search.matching(db, user, summaries(db, user, now, shelf, team_id), words)
  found = in_chosen_order(matching, shelf, query)
  prove every row in found { search.has_words(db, user, row, words) }
  ServerPage {
    rows: query.page_of(found).rows.map(it => listed(db, user, now, it, words)),
    total: found.size,
    query,
  }
}

// Each row is of a request that the user may see, names the team that holds it, and has no deadline
// or mark that they may not see.
spec fn may_list(db: State, user: User, now: Moment, row: Summary) -> Bool {
  db.requests.row(row.id) is some(saved)
    and sees_request(db, user, saved)
    and row.is_current(db, now)
    and row.is_timed_for(db, user, now)
}

spec fn misses_none(
  db: State,
  user: User,
  now: Moment,
  shelf: Shelf,
  team_id: Str,
  rows: [Summary],
) -> Bool {
  every id: Text {
    if db.requests.row(id) is some(saved) and is_due_on(user, saved, shelf, team_id, now) {
      any row in rows { row.id == id }
    }
  }
}

fn summaries(db: State, user: User, now: Moment, shelf: Shelf, team_id: Str) -> List<Summary> {
  claim succeeds == sees_shelf(db, user, shelf, team_id)
  claim if succeeds {
    every row in result { may_list(db, user, now, row) }
  }

  claim if succeeds { misses_none(db, user, now, shelf, team_id, result) }

  office = office_hours.zone_named(db.zone)
  access.shelf(db, user, shelf, team_id, now)
    .map(((id, request)) => summarize(db, user, now, id, request, office))
}

// A shelf's summaries don't depend on the private reasons.
pub proof fn same_summaries(
  one: State,
  other: State,
  user: User,
  now: Moment,
  shelf: Shelf,
  team_id: Str,
) {
  require identical(one, State { ..other, reasons: one.reasons })

  claim if summaries(one, user, now, shelf, team_id) returns first {
    if summaries(other, user, now, shelf, team_id) returns second { identical(first, second) }
  }
}

// This isn't given the State, so an order can't depend on a private reason.
fn in_chosen_order(take rows: List<Summary>, shelf: Shelf, query: Query) -> List<Summary> {
  claim every row in result { (old rows).has(row) }
  claim every row in old rows { result.has(row) }

  var found = rows
  order = query.order(if shelf is :held { "priority" } else { "-moved_at" })
  match order.field {
    "title" => found.sort_by(it => text_search.fold(it.title))
    "holder" => found.sort_by(it => text_search.fold(it.holder))
    "sent_at" => found.sort_by(it => it.number)
    "moved_at" => found.sort_by(it => it.moved_at)
    else => found.sort_by(priority)
  }

  if order.is_descending { found.reverse() }
  found
}

fn in_order(take rows: List<Summary>, shelf: Shelf) -> List<Summary> {
  claim every row in result { (old rows).has(row) }
  claim every row in old rows { result.has(row) }

  if shelf is :overdue { rows.sorted_by(lateness) } else { rows.sorted_by(priority) }
}

// A request keeps its place in line when it changes teams.
fn priority(request: Summary) -> (Bool, Int) { (not request.is_urgent, request.number) }

fn lateness(request: Summary) -> (Moment, Int) {
  (
    request.answer_due?.at else panic("a referee sees an overdue request's deadline"),
    request.number,
  )
}

fn listed(db: State, user: User, now: Moment, request: Summary, words: [Text]) -> Listed {
  claim succeeds == (db.requests.row(request.id) is some(saved) and sees_request(db, user, saved))
  claim if succeeds { result.summary == request }
  claim if succeeds { search.may_show(db, user, request, words, result.excerpt) }

  // A card names the holder by the end of its route.
  claim if succeeds and request.is_current(db, now) { result.route.last() == request.holder }

  held = access.request(db, user, request.id).custody.as_of(now)
  latest = conversation.messages(db, user, request.id, 1)
  Listed {
    summary: request,
    route: holders(held).map(id => db.team_name(id)),
    reason: access.reason(db, user, request.id, held.steps.size - 1),
    reply: if latest.first() is some((_, last)) and last.voice is not :asker {
      last.text.first_chars(200)
    } else {
      none
    },
    excerpt: search.excerpt_for(db, user, request, words),
  }
}

// A row depends on no private reason but those that its reader is given.
pub proof fn same_rows(one: State, other: State, user: User, now: Moment, words: [Text]) {
  require identical(one, State { ..other, reasons: one.reasons })
  require every id: Text {
    every position: Int {
      access.reason(one, user, id, position) == access.reason(other, user, id, position)
    }
  }

  claim every row: Summary {
    if listed(one, user, now, row, words) returns first {
      if listed(other, user, now, row, words) returns second { identical(first, second) }
    }
  }
}

fn holders(held: Custody) -> List<Text> {
  claim result.last() == held.holder

  var ids = List<Text>()
  with_repeats = held.steps.map(step => copy step.holder) + [copy held.holder]
  for done, id in with_repeats {
    invariant ids.last() == with_repeats[..done].last()

    if ids.last() != id { ids.push(id) }
  }

  ids
}
