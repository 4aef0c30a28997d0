// Which neighborhoods are named under their chart.
import unicode
import ../words

const letters_across = 56

// Widths are in hundredths of the font's size. This is a little more than a space.
const least_gap = 30

// `rank` is the neighborhood's place on the axis.
pub data Label { rank: Int, text: Text, width: Int }

// The names share `room` equally, and each label is centered on its share.
pub fn of_neighborhoods(names: [Text], room: Int) -> List<Label> {
  require names.size > 0

  letters = letters_across / names.size
  if letters < 4 { return [] }

  texts = names.map(name => words.shortened(name.words().list().join(" "), letters))
  keys = texts.map(text => unicode.name_key(text))
  var labels = List<Label>()
  for rank, text in texts {
    // A label that fits two neighborhoods names neither.
    if keys.count(key => key == keys[rank]) > 1 { continue }

    label = Label { rank, text, width: width_of(text) }
    if labels.all(earlier => are_apart(earlier, label, room / names.size)) { labels.push(label) }
  }

  labels
}

fn are_apart(left: Label, right: Label, share: Int) -> Bool {
  (left.width + right.width) / 2 + least_gap <= (right.rank - left.rank) * share
}

// This only has to be close, since a label is drawn to this width in any font.
fn width_of(text: Str) -> Int {
  var width = 0
  for letter in unicode.nfd(text).chars {
    width += match letter {
      'i' | 'j' | 'l' | '\'' => 23
      ' ' | '.' | ',' | '-' | '/' | '(' | ')' | 'I' | 'f' | 'r' | 't' => 30
      'M' | 'W' | 'm' | '…' => 88
      'A'..='Z' | 'w' => 70
      else => 55 * unicode.char_width(letter)
    }
  }

  width
}
