// Which requests a list's search finds, and why.
import text_search
import extra/data_table { Query }
import server/backend { User }
import server/private_rows
import ./access
import ./account
import ./excerpt { Excerpt }
import ./state { Message, State }
import ./summary { Summary }
import ./visibility { is_said, readable, sees_every_message, sees_message, sees_request }

// Each word of a search is compared with every row and message. This has room for any title.
const max_search_bytes = 500

type Search = Text where it.size <= max_search_bytes

// The words that count, folded as the functions below need them.
pub fn words_of(query: Query) -> List<Text> {
  search: Search = query.search.first_bytes(max_search_bytes)
  Query { search }.search_words()
}

pub fn matching(db: State, user: User, rows: [Summary], words: [Text]) -> List<Summary> {
  claim if every row in rows { may_open(db, user, row) } { succeeds }
  claim if words.is_empty() { succeeds and result == rows }
  claim if succeeds {
    every row in result { rows.has(row) and has_words(db, user, row, words) }
  }

  // No message can lose a request that its number, title, asker and team are enough to find.
  claim if succeeds {
    every row in rows {
      if every word in words { names(row, word) } { result.has(row) }
    }
  }

  rows.filter(it => finds(db, user, it, words))
}

fn finds(db: State, user: User, request: Summary, words: [Text]) -> Bool {
  claim if may_open(db, user, request) { succeeds }
  claim if succeeds and result { has_words(db, user, request, words) }
  claim if every word in words { names(request, word) } { succeeds and result }

  lacked = lacked_by(request, words)
  lacked.is_empty() or find_message(db, user, request.id, lacked) is not none
}

// Returns none if it was found without its messages.
pub fn excerpt_for(db: State, user: User, request: Summary, words: [Text]) -> Excerpt? {
  claim if may_open(db, user, request) { succeeds }
  claim if succeeds { may_show(db, user, request, words, result) }

  lacked = lacked_by(request, words)
  if lacked.is_empty() { return none }
  message = try find_message(db, user, request.id, lacked)
  excerpt.of(account.name_of(db, message.author_id), message.text, lacked)
}

// The words that aren't in a request's number, title, asker or team.
fn lacked_by(request: Summary, words: [Text]) -> List<Text> {
  claim every word in result { words.has(word) and not names(request, word) }
  claim every word in words { result.has(word) or names(request, word) }

  if words.is_empty() { return [] }
  text = text_search.fold("#{request.number} {request.title} {request.asker} {request.holder}")
  words.filter(word => not text.contains(word))
}

// If each of the folded `words` is in a message that the user may read, returns the latest such
// message that has any of them.
fn find_message(db: State, user: User, id: Str, words: [Text]) -> Message? {
  claim succeeds == (db.requests.row(id) is some(saved) and sees_request(db, user, saved))
  claim if succeeds and result is some(message) {
    any message_id: Text { readable(db, user, (id, message_id)) == message }
  }

  // A hidden message supplies none of the words.
  claim if succeeds and result is not none {
    every word in words { is_said(db, user, id, word) }
  }

  // Whoever reads the whole conversation misses none of it.
  claim if db.requests.row(id) is some(saved)
      and sees_request(db, user, saved)
      and sees_every_message(db, user, saved)
      and not words.is_empty() {
    if every word in words { is_said(db, user, id, word) } { succeeds and result is not none }
  }

  reader = private_rows.read_as(id)
  rows = access.message_rows(db, user, id, reader)
  spec opened = access.request(db, user, id)
  var unfound = words.list(), latest: Message? = none
  for row in rows.reversed() {
    invariant every word in words { unfound.has(word) or is_said(db, user, id, word) }
    invariant (words.is_empty() or not unfound.is_empty())
      and (latest is not none or unfound.size == words.size)
    invariant every word in unfound { words.has(word) }
    invariant every key: (Text, Text) {
      if sees_every_message(db, user, opened)
          and key.0 == id
          and not _rest.rows_left().has(key)
          and readable(db, user, key) is some(done) {
        every word in unfound { not text_search.fold(done.text).contains(word) }
      }
    }

    invariant if latest is some(found) {
      any message_id: Text { readable(db, user, (id, message_id)) == found }
    }

    stored = row.value()
    message = stored.read(reader) else continue
    prove row.key().0 == id and identical(db.messages.row(row.key()), some(stored))
    prove not access.hides(db, user, opened, row.key(), reader)
    prove sees_message(db, user, opened, message)
    prove readable(db, user, (id, row.key().1)) == message
    text = text_search.fold(message.text)
    count = unfound.size
    unfound.retain(word => not text.contains(word))
    if latest is none and unfound.size < count { latest = copy message }
    if unfound.is_empty() { return latest }
  }

  none
}

spec fn may_open(db: State, user: User, request: Summary) -> Bool {
  db.requests.row(request.id) is some(saved) and sees_request(db, user, saved)
}

// Whether a folded word is in a request's number, title, asker or team.
spec fn names(request: Summary, word: Str) -> Bool {
  text = "#{request.number} {request.title} {request.asker} {request.holder}"

  // Only a proof's text can be longer than that.
  text.size <= Size.max_items() and text_search.fold(text).contains(word)
}

pub spec fn has_words(db: State, user: User, request: Summary, words: [Text]) -> Bool {
  every word in words { names(request, word) or is_said(db, user, request.id, word) }
}

pub spec fn may_show(
  db: State,
  user: User,
  request: Summary,
  words: [Text],
  shown: Excerpt?,
) -> Bool {
  cut = shown else return true
  is_true(db, user, request.id, cut) and any word in words { not names(request, word) }
}

// Whether this is a short piece of one of a request's messages that the user may read, with the
// name of whoever wrote that.
spec fn is_true(db: State, user: User, id: Str, cut: Excerpt) -> Bool {
  cut.text.char_count() <= 120 and any message_id: Text {
    readable(db, user, (id, message_id)) is some(message)
      and message.text.contains(cut.text)
      and cut.author == (db.names.row(message.author_id) else "")
  }
}

// A search doesn't depend on the private reasons.
pub proof fn same_finds(one: State, other: State, user: User, words: [Text]) {
  require identical(one, State { ..other, reasons: one.reasons })

  claim every rows: List<Summary> {
    if matching(one, user, rows, words) returns first {
      if matching(other, user, rows, words) returns second { identical(first, second) }
    }
  }
}
