// The units that a header may give. The page converts nothing, so it takes only its own.
import unicode
import ./columns { Column }

// The columns whose numbers have a unit, and what a header may have beside the name. That's spelled
// as `without_punctuation` leaves it.
pub table Unit | column: Column | label: Str    | spellings: Str {
  area         | :area          | "square feet" | "sqft sf ft² squarefeet total"
  age          | :age           | "years"       | "years yrs"
  price        | :price         | "dollars"     | "$ usd dollars total"
}

// Whether a column's header has nothing beside its name but punctuation and this unit.
pub fn Unit.allows(self, cell: Str) -> Bool {
  (name, rest) = cell.cut('(')
  (inside, after) = (rest else "").cut_last(')')

  // A bracket that's left open may have been cut at a comma, as in "Price ($,000)".
  if rest is not none and after is none { return false }

  beside_name = without_punctuation(name).bytes.filter(byte => byte is not 'a'..='z').utf8_lossy()
  bare = beside_name + without_punctuation(after else "")
  unit = bare + without_punctuation(inside)
  (bare is "" | "$") and (unit.is_empty() or @spellings.words().list().has(unit))
}

// "Sq. Ft." becomes "sqft". Unicode calls a percent sign punctuation, but here it's a unit.
fn without_punctuation(text: Str) -> Text {
  var kept = ""
  for char in text.lower_ascii().chars {
    is_punctuation = unicode.category(char).label.starts_with("P") and char is not '%' | '％' | '‰'
    if not (is_punctuation or char.is_space() or unicode.is_default_ignorable(char)) {
      kept.push_char(char)
    }
  }

  kept
}
