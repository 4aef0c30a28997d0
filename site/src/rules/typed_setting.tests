test "a smallest leaf is a whole number of 1 or more" {
  expect read_min_leaf("1") == 1 and read_min_leaf(" 2\u{a0}") == 2
  expect read_min_leaf(each("", "0", "-3", "3.0", "1/2", "1 2", "9".repeat(40))) is none
}

test "every change is read as it was written, in each way that's allowed" {
  for tenths in -300..=300 {
    digits = "{tenths.abs() / 10}.{tenths.abs() % 10}"
    signs: List<Text> = if tenths < 0 { ["-", "−", "–"] } else { ["", "+"] }
    for sign in signs {
      for (before, after) in [("", ""), ("", "%"), (" ", "0"), ("\u{a0}", "%\t")] {
        expect read_change("{before}{sign}{digits}{after}")?.units == tenths
      }
    }
  }

  expect read_change("−30") == -30.0 and read_change(".5") == 0.5 and read_change("05") == 5.0
}

test "a number that's out of range, or would have to be rounded, isn't read" {
  expect read_change(each("30.1", "−31", "6.25", "0.01", "9".repeat(40))) is none
}

const pieces = ["2", "0", ".", "-", "−", "–", "+", "%", " ", ",", "/", "e", "E", "_", "—"]

// This goes through the pieces one at a time, and works in floats.
fn slow_read(text: [Str]) -> F64? {
  var rest = text
  while rest.first() == " " { rest = rest[1..] }
  while rest.last() == " " { rest = rest[..rest.size - 1] }
  if rest.last() == "%" { rest = rest[..rest.size - 1] }

  is_falling = rest.first() is some("-" | "−" | "–")
  if is_falling or rest.first() == "+" { rest = rest[1..] }
  if not rest.all(piece => piece is "2" | "0" | ".") { return none }

  size = try rest.join("").to_float()
  if size > 30.0 or (size * 10.0).round() / 10.0 != size { return none }
  if is_falling { -size } else { size }
}

test "any text of up to four pieces is used as it was written, or is turned down" {
  var texts: List<List<Str>> = [[]]
  for _ in 0..4 {
    texts = texts.flat_map(start => pieces.map(piece => start + [piece]))
    for text in texts {
      expect read_change(text.join("")).map(change => F64(change.units) / 10.0) == slow_read(text)
    }
  }
}
