// Finds the sales whose rows were pasted more than once.
import ./entry { Entry }

pub data Repeat { line: Int, first_line: Int }

pub fn repeats_in(entries: [Entry]) -> List<Repeat> {
  // Every repeat is listed, in order, and no other row is.
  claim result == range_list(0, entries.size).filter_map(at => repeat_at(at, entries))

  var first_lines = Map<List<Text>, Int>(), repeats = List<Repeat>()
  for at, entry in entries {
    invariant every texts: List<Text> {
      first_lines.get(texts) == entries[..at].first_where(other => texts_of(other) == texts)?.line
    }

    invariant repeats == range_list(0, at).filter_map(i => repeat_at(i, entries))

    texts = texts_of(entry)
    if first_lines.get(texts) is some(first_line) {
      if entry.facts() is not none { repeats.push(Repeat { line: entry.line, first_line }) }
    } else {
      first_lines[texts] = entry.line
    }
  }

  repeats
}

// A sale's row is a repeat if every cell, used or not, has the same text as in an earlier row.
spec fn repeat_at(at: Int, entries: [Entry]) -> Repeat? {
  entry = try entries.get(at)
  _ = try entry.facts()
  first = try entries[..at].first_where(other => texts_of(other) == texts_of(entry))
  Repeat { line: entry.line, first_line: first.line }
}

// A row may leave off its last cells, which are then taken to be empty.
fn texts_of(entry: Entry) -> List<Text> {
  List.filled_by(max(entry.format.width, entry.cells.size), at => entry.cells.get(at)?.text else "")
}
