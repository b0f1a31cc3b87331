// Undoes what mail, chat and line endings add to the lines of a paste.
import ./columns { Ruler, blanks, indent_size, is_blank, spaces }
import ./original { Original }

const margin_symbols = ascii_set("> \t")
const max_margin_size = 8
const quote_depths_to_try = 3

// Returns the paste's lines as the comparing tool meant them to be seen.
pub fn clean(paste: [[u8]], margin: [u8], ruler: Ruler) -> List<List<u8>> {
  paste.map(line => without_returns(without_margin(line, margin), ruler))
}

// Returns the quoting or indentation after which the lines start most like the file's. That may be
// the start of the added rows, mark and all, so the best margin without its last > comes first.
// If no line starts like the file's, the paste may be quoted all the same.
pub fn to_try(paste: [[u8]], file: Original) -> List<List<u8>> {
  var scores = Map<List<u8>, Int>()
  scores.put([], 0)
  for line in paste {
    for size in 0..=max_size_in(line) {
      rest = file.ruler.expand(line[size..])
      scores.get_or_insert(line[..size], 0) += file.index.known_start(rest).trim().size
    }
  }

  ranked = scores.entry_list().sorted_by(entry => (-entry.value, entry.key.size))
  best = ranked[0].key
  if ranked[0].value == 0 {
    quotes = ranked.map(entry => entry.key).filter(margin => margin.ends_with("> "))
    return [best] + quotes.first_items(quote_depths_to_try)
  }

  if not best.has('>') { return [best] }
  outer = ranked.first_where(entry => best[..best.find_last('>') else 0].starts_with(entry.key))
  [outer?.key else [], best]
}

// Returns each margin that the line could have, the shortest first.
pub fn starts_of(line: [u8]) -> List<List<u8>> {
  List.filled_by(max_size_in(line) + 1, size => copy line[..size])
}

fn max_size_in(line: [u8]) -> Int { min(line.skip(0, margin_symbols), max_margin_size) }

fn without_margin(line: [u8], margin: [u8]) -> [u8] {
  from line

  if line == margin.trim_end_chars(blanks) { [] } else { line.strip_prefix(margin) else line }
}

// `diff` prints the CR of a CR LF line inside the row, and then pads from the start of the row
// again.
fn without_returns(line: [u8], ruler: Ruler) -> List<u8> {
  row = if line.cut_last('\r') is (before, some(padding)) and is_blank(padding) {
    before
  } else {
    line
  }

  (left, some(rest)) = row.cut('\r') else return copy row
  padding_size = indent_size(rest)
  gap = ruler.width(rest[..padding_size]) - ruler.width(left)
  if gap <= 0 { return copy row }
  left.list() + spaces(gap) + rest[padding_size..]
}
