// Proves that a private reason makes no difference to what's sent to anyone who may not read it,
// not even to a search, an order or a refusal. Nothing calls this code: `stet prove` proves it.
//
// There's a function here for each query that main.stet lets reach `access.reason`.
import extra/data_table { Query }
import server/backend { Now, User }
import server/private_rows { Private }
import ./lists
import ./requests
import ./search
import ./shelves { Shelf }
import ./state { Reason, State }
import ./trail
import ./visibility { sees_reason }

// A step of a request, and what might have been saved as its reason instead.
pub data Secret { id: Text, position: Int, other: Reason? }

fn Secret.rewrite(self, edit db: State) {
  key = (@id, @position)
  if @other is some(reason) {
    db.reasons.put(key, Private(@id, reason))
  } else {
    db.reasons.remove(key)
  }
}

type Outcome<T, E> = replied(T) | refused(E)

fn outcome<T, E>(query: fn() -> T fails E) -> Outcome<T, E> {
  :replied(query() catch refusal { return :refused(refusal) })
}

pub fn request_keeps_secret(
  edit db: State,
  user: User,
  now: Now,
  id: Text,
  post_id: Text?,
  secret: Secret,
) -> ProofOnly<Bool> fails nothing {
  claim result

  spec may_read = sees_reason(db, user, secret.id, secret.position)
  before = outcome(() => requests.one(user, db, now, id, post_id))
  secret.rewrite(edit db)
  after = outcome(() => requests.one(user, db, now, id, post_id))
  proof {
    if not may_read and db.requests.row(id) is some(request) {
      trail.same_referrals(old db, db, user, id, request.custody.as_of(now))
      requests.same_actions(old db, db, user, now, request.as_of(now))
    }
  }

  prove if not may_read and before is :replied(first) and after is :replied(second) {
    identical(first.posts, second.posts)
      and identical(first.actions, second.actions)
      and identical(first.referrals, second.referrals)
  }

  proof_only(may_read or identical(before, after))
}

pub fn list_keeps_secret(
  edit db: State,
  user: User,
  now: Now,
  shelf: Shelf,
  team_id: Text,
  secret: Secret,
) -> ProofOnly<Bool> fails nothing {
  claim result

  spec may_read = sees_reason(db, user, secret.id, secret.position)
  before = outcome(() => lists.all(user, db, now, shelf, team_id))
  secret.rewrite(edit db)
  after = outcome(() => lists.all(user, db, now, shelf, team_id))
  proof {
    lists.same_summaries(old db, db, user, now, shelf, team_id)
    if not may_read { lists.same_rows(old db, db, user, now, []) }
  }

  proof_only(may_read or identical(before, after))
}

pub fn page_keeps_secret(
  edit db: State,
  user: User,
  now: Now,
  shelf: Shelf,
  team_id: Text,
  query: Query,
  secret: Secret,
) -> ProofOnly<Bool> fails nothing {
  claim result

  spec may_read = sees_reason(db, user, secret.id, secret.position)
  before = outcome(() => lists.page(user, db, now, shelf, team_id, query))
  secret.rewrite(edit db)
  after = outcome(() => lists.page(user, db, now, shelf, team_id, query))
  proof {
    search.same_finds(old db, db, user, search.words_of(query))
    lists.same_summaries(old db, db, user, now, shelf, team_id)
    if not may_read {
      lists.same_rows(old db, db, user, now, search.words_of(query))
    }
  }

  proof_only(may_read or identical(before, after))
}
