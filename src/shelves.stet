// The lists that a request appears in. They're an index, so they can't disagree with its custody.
import server/store
import ./state { Request }

pub type Shelf =
  | asked     // an asker's open requests
  | closed    // and the rest of theirs
  | offered   // on offer to a team
  | held      // open, and held by a team
  | handled   // anything else whose trail a team is on
  | disputed  // waiting for a referee
  | settled   // went in a circle, and is no longer waiting

// A key is a shelf's name and whose shelf it is: an asker's id, a team's id, or `referees`.
pub data Shelves { shelf: store.Index<(Text, Text)> }

pub const referees = ""

pub Shelves is store.Indexes<Text, Request> {
  fn add_keys(edit self, _id: Text, request: Request) {
    held = request.custody
    @place(if held.is_open() { :asked } else { :closed }, request.asker_id)
    for team_id in Set.of(held.teams()) {
      if held.stage == :offered(team_id) {
        @place(:offered, team_id)
      } else {
        @place(if held.is_open() and held.holder == team_id { :held } else { :handled }, team_id)
      }
    }

    if held.has_circled() {
      @place(if held.stage is :with_referee { :disputed } else { :settled }, referees)
    }
  }
}

fn Shelves.place(edit self, shelf: Shelf, owner: Str) { @shelf.add((shelf.name, owner)) }
