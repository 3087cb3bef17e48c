// Breaks a team's name into lines for the drawing, since SVG doesn't wrap text.
import unicode

const line_width = 120.0  // Words share a line while they fit in this.
const max_width = 160.0   // A word that's wider than this is broken.

pub fn lines_of(name: Str) -> List<Text> {
  var lines = List<Text>()
  for word in name.words() {
    for i, piece in pieces_of(word) {
      addition: Text = if i == 0 { " {piece}" } else { piece }
      if lines.last() is some(last) and width_of(last) + width_of(addition) <= line_width {
        lines[lines.size - 1].add(addition)
      } else {
        lines.push(piece)
      }
    }
  }

  lines
}

// A word may be broken after a hyphen, and has to be where it gets too wide.
fn pieces_of(word: Str) -> List<Text> {
  var pieces = List<Text>()
  for letter in unicode.graphemes(word) {
    if pieces.last() is some(last)
        and not last.ends_with("-")
        and width_of(last) + letter_width(letter) <= max_width {
      pieces[pieces.size - 1].add(letter)
    } else {
      pieces.push(letter)
    }
  }

  pieces
}

// About how wide this is in a usual font. It's drawn at just this width, whatever the font.
pub fn width_of(text: Str) -> F64 {
  var width = 0.0
  for letter in unicode.graphemes(text) { width += letter_width(letter) }
  width
}

fn letter_width(letter: Str) -> F64 {
  if unicode.display_width(letter) > 1 { return 15.0 }
  if " !'(),-./:;Ifijlrt|".contains(letter) { return 4.8 }
  if "%@MWmw".contains(letter) { return 12.5 }
  if letter.chars.any(unicode.is_upper) { 9.8 } else { 8.4 }
}
