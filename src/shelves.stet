// The lists that a request appears in. They're an index, so they can't disagree with its custody.
import server/store
import ./state { Request, State }
import ./custody { Custody }

pub type Shelf =
  | asked     // an asker's open requests
  | closed    // and the rest of theirs
  | offered   // on offer to a team
  | held      // open, and held by a team
  | handled   // anything else whose trail a team is on
  | disputed  // waiting for a referee
  | settled   // reached the referees, and is no longer waiting
  | overdue   // assigned, and overdue. It's filed here for as long as its holder's clock runs.

// A key is a shelf's name and whose shelf it is: an asker's id, a team's id, or `referees`.
// `alarm` is when clocks.stet next has something to do for the request.
pub data Shelves { shelf: store.Index<(Text, Text)>, alarm: store.Due }

pub const referees = ""

pub Shelves is store.Indexes<Text, Request> {
  fn add_keys(edit self, _id: Text, request: Request) {
    // The claims on `access.shelf` rest on this.
    claim every key: (Text, Text) {
      @shelf.has(key) == ((old @shelf).has(key) or is_shelved(request, key))
    }

    held = request.custody
    @alarm.add(request.alarm())
    @place(if held.is_open() { :asked } else { :closed }, request.asker_id)
    spec without_desks = @shelf
    team_ids = Set.of(held.teams())
    for team_id in team_ids {
      invariant every key: (Text, Text) {
        @shelf.has(key)
          == (without_desks.has(key) or (is_on_desk(held, key) and not _rest.has(key.1)))
      }

      if held.stage == :offered(team_id) {
        @place(:offered, team_id)
      } else {
        @place(if held.is_open() and held.holder == team_id { :held } else { :handled }, team_id)
      }
    }

    if held.reached_referee() {
      @place(if held.stage is :with_referee { :disputed } else { :settled }, referees)
      if held.is_final() and request.owed is not none { @place(:overdue, referees) }
    }
  }
}

fn Shelves.place(edit self, shelf: Shelf, owner: Str) { @shelf.add((shelf.name, owner)) }

spec fn is_shelved(request: Request, key: (Text, Text)) -> Bool {
  held = request.custody
  (key.1 == request.asker_id and key.0 == if held.is_open() { "asked" } else { "closed" })
    or is_on_desk(held, key)
    or (key.1 == referees
      and held.reached_referee()
      and (key.0 == (if held.stage is :with_referee { "disputed" } else { "settled" })
        or (key.0 == "overdue" and held.is_final() and request.owed is not none)))
}

spec fn is_on_desk(held: Custody, key: (Text, Text)) -> Bool {
  (shelf, team_id) = key
  if not held.involves(team_id) { return false }
  if held.stage == :offered(team_id) { return shelf == "offered" }
  shelf == if held.is_open() and held.holder == team_id { "held" } else { "handled" }
}

// ## Reading a shelf
// These don't ask who is looking, so a query goes through `access.shelf` or `access.shelf_size`.

// The index only knows what has been saved, so this corrects it for deadlines that have come.
pub fn rows_on(db: State, shelf: Shelf, owner: Str, now: Moment) -> List<(Text, Request)> {
  // These are the halves of `access.shelf`'s claim about who sees a row, which is slow without
  // them.
  claim every found in result { db.requests.row(found.0) == found.1 }
  claim every found in result {
    is_shelved(found.1, (Text(shelf.name), Text(owner)))
      or (shelf is :handled and found.1.custody.involves(owner))
  }

  var rows = filed(db, shelf, owner)
  match shelf {
    :overdue => rows.retain(row => row.1.is_overdue(now))

    // An offer that has expired is still filed as an offer until that has been saved.
    :offered => rows.retain(row => not row.1.custody.has_run_out(now))
    :handled =>
      rows.append(filed(db, :offered, owner).filter(row => row.1.custody.has_run_out(now)))
    :asked | :closed | :held | :disputed | :settled => {}
  }

  rows
}

// Counting by the index saves reading the rows, but is only right for the shelves that `rows_on`
// doesn't correct. The claim keeps the two in step.
pub fn size_of(db: State, shelf: Shelf, owner: Str, now: Moment) -> Int {
  claim if rows_on(db, shelf, owner, now) returns rows {
    if rows.size <= 1 << 50 { result == rows.size }  // An index counts no further.
  }

  if shelf is :offered | :handled | :overdue { return rows_on(db, shelf, owner, now).size }
  db.requests.count_by(it => it.shelf, (shelf.name, owner))
}

fn filed(db: State, shelf: Shelf, owner: Str) -> List<(Text, Request)> {
  db.requests.all_with_key(it => it.shelf, (shelf.name, owner)).to_list()
}
