// The part of a message that shows why a search found it.
import text_search

const max_characters = 120

// `text` is just as it was typed. The last two say whether the message has more before or after it.
pub data Excerpt { author: Text, text: Text, is_start_cut: Bool, is_end_cut: Bool }

// Centers on the first of `words` that the message has, or begins with it if it's too long to fit.
pub fn of(author: Str, message: Str, words: [Text]) -> Excerpt {
  claim result.author == author and message.contains(result.text)
  claim result.text.char_count() <= 120

  word = words.filter_map(it => text_search.find_all(message, it).first()).first()
    else panic("a message is only found by a word that it has")
  room = max(0, max_characters - message[word.start..word.end].char_count())
  lead = max(room / 2, room - message[word.end..].char_count())
  before = message[..word.start]
  start = before.first_chars(max(0, before.char_count() - lead)).size
  text = message[start..].first_chars(max_characters)
  Excerpt { author, text, is_start_cut: start > 0, is_end_cut: start + text.size < message.size }
}
