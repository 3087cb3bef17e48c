// Which requests a list's search finds, and why.
import text_search
import extra/data_table { Query }
import server/backend { User }
import ./access
import ./account
import ./excerpt { Excerpt }
import ./state { State }
import ./summary { Summary }

// Each word of a search is compared with every row and message. This has room for any title.
const max_search_bytes = 500

// The words that count, folded as the functions below need them.
pub fn words_of(query: Query) -> List<Text> {
  Query { search: query.search.first_bytes(max_search_bytes) }.search_words()
}

pub fn finds(db: State, user: User, request: Summary, words: [Text]) -> Bool {
  lacked = lacked_by(request, words)
  lacked.is_empty() or access.find_message(db, user, request.id, lacked) is not none
}

// Returns none if it was found without its messages.
pub fn excerpt_for(db: State, user: User, request: Summary, words: [Text]) -> Excerpt? {
  lacked = lacked_by(request, words)
  if lacked.is_empty() { return none }
  message = try access.find_message(db, user, request.id, lacked)
  excerpt.of(account.name_of(db, message.author_id), message.text, lacked)
}

// The words that aren't in a request's number, title, asker or team.
fn lacked_by(request: Summary, words: [Text]) -> List<Text> {
  if words.is_empty() { return [] }
  text = text_search.fold("#{request.number} {request.title} {request.asker} {request.holder}")
  words.filter(word => not text.contains(word))
}
