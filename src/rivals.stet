// A paste may fit the file with other margins and tab sizes than the likeliest. Indentation can
// pass for a margin and a margin for indentation, so these rival readings may show different lines.
// This finds them, weighs them by where they put the changes, and chooses one to go by.
import ./columns { Ruler, TabSize, indent_size, is_blank, spaces, usual_tab_size, without_spaces }
import ./layout { Layout }
import ./locate { RivalStarts }
import ./margins
import ./old_text { places, without_ellipsis }
import ./original { Original }
import ./passages { Change, Passage }
import ./readings { Reading, read_as }
import ./rows { Row }
import ./tabs

// A shorter cell may be the last piece of a wrapped line, which starts another by chance.
const min_telling_size = 8

// What all of the readings that fit say about the chosen one's changes.
pub data Rivals {
  starts: RivalStarts = RivalStarts {},
  loose_lines: Set<Int> = Set(),  // of rows that may be apart in any of them
}

// Returns a reading that has the `answered` places. `tab_size` is the one that was asked for, if
// any.
pub fn choose(
  take likeliest: Reading,
  paste: [[u8]],
  tab_size: TabSize?,
  answered: Map<Int, Int>,
) -> (Reading, Rivals) {
  claim result.0.file.lines == (old likeliest).file.lines

  others = if is_pinned(likeliest) { [] } else { find(paste, likeliest, tab_size) }
  if others.is_empty() { return (likeliest, Rivals {}) }
  fitting = best_fitting(likeliest, others)

  // The first is the likeliest, so one that fits more needs an answer to speak for it. One that
  // parts fewer rows asks only what the others can take too.
  possible = List.filled_by(fitting.size, at => at).filter(at => fitting[at].allows(answered))
  best = possible.min_by(at => (fitting[at].fit_count, fitting[at].change_count)) else 0
  (fitting[best].reading, Rivals.new(fitting[best].reading, fitting))
}

// Whether each passage has a line that the file has just once, however it's indented. No other
// reading can then put it elsewhere.
fn is_pinned(reading: Reading) -> Bool {
  file = reading.file
  reading.passages.all(passage => passage.old_lines.any(line => {
    file.index.has_start(line.shown) and file.squeezed.has_start_once(without_spaces(line.shown))
  }))
}

// Returns the other readings under which the paste's old lines are lines of the file too.
fn find(paste: [[u8]], likeliest: Reading, tab_size: TabSize?) -> List<Reading> {
  claim every reading in result { reading.file.lines == likeliest.file.lines }

  (found, file) = (likeliest.layout, likeliest.file)
  clues = clues_in(paste, found, file) else return []
  var rivals = List<Reading>(), seen = copy file
  for size in sizes_to_try(found, clues.may_hide_tabs, tab_size) {
    seen.set_ruler(Ruler { ..found.ruler, tab_size: size })
    for margin in clues.margins {
      if read_with_margin(paste, margin, seen, found, clues) is some(rival) { rivals.push(rival) }
      if read_unshifted(paste, margin, seen, clues) is some(rival) { rivals.push(rival) }
    }
  }

  rivals
}

// What the likeliest reading's rows show about which others are possible.
data Clues {
  rows: List<Row>,  // those that are marked, or show a line of the file on both sides
  // These have to fit under a rival too, which is much quicker to find out than all that it reads.
  telling: List<Row>,
  margins: List<List<u8>>,  // that all of the rows have
  keeps_tabs: Bool,
  may_hide_tabs: Bool,  // The file has tabs, which the paste may show as spaces.
}

// Returns none if no row has old text that the file has too.
fn clues_in(paste: [[u8]], found: Layout, file: Original) -> Clues? {
  rows = found.cut(margins.clean(paste, found.margin, found.ruler)).filter(row => {
    row.mark is some(mark)
      and paste[row.number - 1].starts_with(found.margin)
      and (mark != :unmarked or (is_known(row, file) and not is_blank(row.right)))
  })

  known = rows.filter(row => is_known(row, file))
  first = try known.first()
  keeps_tabs = rows.any(row => paste[row.number - 1].trim().has('\t'))
  Clues {
    telling: known.filter(row => row.mark != :unmarked or row.left.trim().size >= min_telling_size),
    margins: margins.starts_of(paste[first.number - 1])
      .filter(margin => rows.all(row => paste[row.number - 1].starts_with(margin))),
    keeps_tabs,
    may_hide_tabs: not keeps_tabs and file.has_tabs(),
    rows,
  }
}

// Reads the paste as if this margin was added last, after any tabs were expanded. `file` has the
// ruler to try, and `found` is the likeliest layout.
fn read_with_margin(
  paste: [[u8]],
  margin: [u8],
  file: Original,
  found: Layout,
  clues: Clues,
) -> Reading? {
  claim if result is some(reading) { reading.file.lines == file.lines }

  is_likeliest = margin == found.margin and file.ruler == found.ruler
  if is_likeliest { return none }
  if not all_fit(clues.telling, paste, file, line => margins.clean([line], margin, file.ruler)[0]) {
    return none
  }

  rival = try layout.find_with(paste, margin, file)
  if clues.keeps_tabs and is_ruled_out_by_tabs(rival, found) { return none }
  read_as(rival, paste, file)
}

// Reads the paste as if this margin was added first, and the tabs were then expanded.
fn read_unshifted(paste: [[u8]], margin: [u8], file: Original, clues: Clues) -> Reading? {
  claim if result is some(reading) { reading.file.lines == file.lines }

  // The order only matters if there were tabs, and the margin could take up a part of the first.
  ruler = file.ruler
  if not (clues.may_hide_tabs and 0 < ruler.width(margin) < ruler.tab_size) { return none }

  // This is the same as no margin, which is tried anyway.
  if margin.all(byte => byte == ' ') and is_all_in_tabs(clues.rows, paste, ruler.tab_size) {
    return none
  }

  if not all_fit(clues.telling, paste, file, line => unshifted(line, margin, ruler)) { return none }
  moved = paste.map(line => unshifted(line, margin, ruler))
  lines = moved.map(line => line[..])
  read_as(try layout.find_with(lines, [], file), lines, file)
}

// A paste that still has its tabs shows which lines have them. But a margin before a tab can make
// the usual size look like a smaller one.
fn sizes_to_try(found: Layout, may_hide_tabs: Bool, tab_size: TabSize?) -> List<TabSize> {
  if tab_size is some(size) { return [size] }
  layout.common_tab_sizes.filter(size => {
    may_hide_tabs or size == usual_tab_size or size == found.ruler.tab_size
  })
}

fn is_known(row: Row, file: Original) -> Bool {
  stem = without_ellipsis(row.left)
  not stem.is_empty() and file.index.has_start(stem)
}

// Whether each row's old text starts a line of the file, if its line of the paste is cleaned so.
fn all_fit(rows: [Row], paste: [[u8]], file: Original, clean: fn([u8]) -> List<u8>) -> Bool {
  rows.all(row => {
    shown = file.ruler.expand(clean(paste[row.number - 1]))
    without_spaces(file.index.known_start(shown)).size
      >= without_spaces(without_ellipsis(row.left)).size
  })
}

// Blanks that each row's first tab made room for are just as if they had never been added.
fn is_all_in_tabs(rows: [Row], paste: [[u8]], tab_size: TabSize) -> Bool {
  rows.all(row => indent_size(paste[row.number - 1]) >= tab_size)
}

// With the wrong margin, an unchanged row has the right side start elsewhere than a tab would.
fn is_ruled_out_by_tabs(rival: Layout, found: Layout) -> Bool {
  starts_at_tab(found) and rival.indentation != :unmeasured and not starts_at_tab(rival)
}

fn starts_at_tab(found: Layout) -> Bool {
  found.gutter.right_column == found.ruler.next_tab_stop(found.gutter.mark_column + 1)
}

// If the tabs were expanded after the margin was added, the first of them made room for it. Returns
// the line as it would have been without.
fn unshifted(line: [u8], margin: [u8], ruler: Ruler) -> List<u8> {
  rest = line.strip_prefix(margin) else return margins.clean([line], margin, ruler)[0]
  room = spaces(ruler.width(margin))
  tabbed = tabs.in_every_gap(room + rest, ruler)
  ruler.expand(tabbed.strip_prefix(room) else tabbed)
}

// Keeps the readings that fit as well as the likeliest. But if a paste has its tabs, a margin under
// which more of its rows line up and fit is the true one, and takes the likeliest's place.
fn best_fitting(take likeliest: Reading, take others: List<Reading>) -> List<Weighed> {
  claim every kept in result {
    kept.reading == old likeliest or (old others).has(kept.reading)
  }

  // Unchanged rows don't speak for a margin that may be all that brought them into line.
  counts_unchanged = likeliest.sides.keeps_tabs or not likeliest.layout.may_have_false_margin()
  first_count = fit_count_of(likeliest, counts_unchanged)
  var kept: List<Weighed> = [Weighed.new(likeliest, first_count)]
  for reading in take others {
    fit_count = fit_count_of(reading, counts_unchanged)
    if fit_count < kept[0].fit_count { continue }
    is_truer = reading.sides.keeps_tabs
      and fit_count > kept[0].fit_count
      and reading.damaged_lines.size < kept[0].reading.damaged_lines.size
    if is_truer { kept.clear() }
    kept.push(Weighed.new(reading, fit_count))
  }

  kept
}

// Returns how many rows are in passages that fit.
fn fit_count_of(reading: Reading, counts_unchanged: Bool) -> Int {
  reading.passages.filter(passage => not passage.old_lines.is_empty()).sum(passage => {
    if loose_lines_of(passage).is_empty() and not fits(passage, reading.file.shown) { return 0 }
    unchanged = passage.old_lines.size - passage.changes.sum(change => change.old_lines().size)
    passage.changes.sum(change => change.pairs.size) + if counts_unchanged { unchanged } else { 0 }
  })
}

fn fits(passage: Passage, lines: [List<u8>]) -> Bool {
  not places(passage.old_lines, lines).is_empty()
}

// Returns the paste's lines for rows that fit in order, but may not be next to their neighbors.
fn loose_lines_of(passage: Passage) -> List<Int> {
  marked = passage.changes.flat_map(change => change.pairs)
  marked.filter(pair => pair.has_doubt(:may_be_apart)).map(pair => pair.first_line)
}

// A reading, and where it puts the changes.
type Weighed {
  reading: Reading,
  fit_count: Int,
  change_count: Int,
  starts: Map<Int, List<Size>>,  // of each marked row, by its line in the paste
  unanchored: Set<Int>,          // the first lines of changes that no old line places
}

fn Weighed.new(take reading: Reading, fit_count: Int) -> Weighed {
  claim result.reading == old reading

  lines = reading.file.shown
  var change_count = 0, starts = Map<Int, List<Size>>(), unanchored = Set<Int>()
  for passage in reading.passages {
    if passage.old_lines.is_empty() {
      unanchored.extend(passage.changes.map(change => change.first_line()))
    } else if loose_lines_of(passage).is_empty() or fits(passage, lines) {
      change_count += passage.changes.size
      add_rows_by_change(edit starts, passage, lines)
    } else {
      change_count += passage.changes.sum(change => change.pairs.size)
      add_each_row(edit starts, passage, lines)
    }
  }

  Weighed { reading, fit_count, change_count, starts, unanchored }
}

fn add_rows_by_change(edit starts: Map<Int, List<Size>>, passage: Passage, lines: [List<u8>]) {
  for at, placement in locate.place_changes(passage, lines, RivalStarts {}) {
    var offset = 0
    for pair in passage.changes[at].pairs {
      starts[pair.first_line] = placement.starts().map(start => Size(start + offset))
      if pair.has_old() { offset += 1 }
    }
  }
}

// Rows that don't fit together are each looked for alone.
fn add_each_row(edit starts: Map<Int, List<Size>>, passage: Passage, lines: [List<u8>]) {
  for pair in passage.changes.flat_map(change => change.pairs) {
    if pair.has_old() { starts[pair.first_line] = places([pair.before], lines) }
  }
}

// Whether it has each of the places.
fn Weighed.allows(self, answered: Map<Int, Int>) -> Bool {
  answered.all((line, start) => {
    found = @starts.get(line) else return @unanchored.has(line)
    found.any(each => each == start)
  })
}

fn Rivals.new(chosen: Reading, fitting: [Weighed]) -> Rivals {
  var by_line = Map<Int, List<Size>>(), loose_lines = Set<Int>()
  for passage in chosen.passages {
    for change in passage.changes {
      by_line[change.first_line()] = starts_in_any(fitting, change)
    }
  }

  for weighed in fitting {
    for passage in weighed.reading.passages { loose_lines.extend(loose_lines_of(passage)) }
  }

  Rivals { starts: RivalStarts { by_line }, loose_lines }
}

// Returns where the change would start, for each place that any of the readings gives a row of it.
fn starts_in_any(fitting: [Weighed], change: Change) -> List<Size> {
  var found = Set<Size>(), offset = 0
  for pair in change.pairs {
    for weighed in fitting {
      starts = weighed.starts.get(pair.first_line) else continue
      found.extend(starts.filter_map(start => Size.of(start - offset)))
    }

    if pair.has_old() { offset += 1 }
  }

  found.keys().sorted()
}
