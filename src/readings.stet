// Weighs the ways to read a paste against each other, by where they put its changes.
import ./columns { without_spaces }
import ./locate { RivalStarts }
import ./old_text { places }
import ./original { Original }
import ./passages { Passage }

// Whether each passage has a line that the file has just once, however it's indented. No other
// reading can then put it elsewhere.
pub fn are_pinned(read: [Passage], file: Original) -> Bool {
  read.all(passage => passage.old_lines.any(line => {
    file.index.has_start(line.shown) and file.squeezed.has_start_once(without_spaces(line.shown))
  }))
}

// Returns how many rows are in passages that fit.
pub fn fit_count(read: [Passage], lines: [List<u8>], counts_unchanged: Bool) -> Int {
  read.filter(passage => not passage.old_lines.is_empty()).sum(passage => {
    if loose_lines(passage).is_empty() and not fits(passage, lines) { return 0 }
    unchanged = passage.old_lines.size - passage.changes.sum(change => change.old_lines().size)
    passage.changes.sum(change => change.pairs.size) + if counts_unchanged { unchanged } else { 0 }
  })
}

fn fits(passage: Passage, lines: [List<u8>]) -> Bool {
  not places(passage.old_lines, lines).is_empty()
}

// Returns the paste's lines for rows that fit in order, but may not be next to their neighbors.
pub fn loose_lines(passage: Passage) -> List<Int> {
  marked = passage.changes.flat_map(change => change.pairs)
  marked.filter(pair => pair.has_doubt(:may_be_apart)).map(pair => pair.first_line)
}

pub type Reading {
  fit_count: Int,
  change_count: Int = 0,
  starts: Map<Int, List<Size>> = Map(),  // of each marked row, by its line in the paste
  unanchored: Set<Int> = Set(),          // the first lines of changes that no old line places
}

pub fn Reading.new(read: [Passage], lines: [List<u8>], fitting: Int) -> Reading {
  var reading = Reading { fit_count: fitting }
  for passage in read {
    if passage.old_lines.is_empty() {
      reading.unanchored.extend(passage.changes.map(change => change.first_line()))
    } else if loose_lines(passage).is_empty() or fits(passage, lines) {
      reading.add_changes(passage, lines)
    } else {
      reading.add_each_row(passage, lines)
    }
  }

  reading
}

fn Reading.add_changes(edit self, passage: Passage, lines: [List<u8>]) {
  @change_count += passage.changes.size
  for at, placement in locate.place_changes(passage, lines, RivalStarts {}) {
    var offset = 0
    for pair in passage.changes[at].pairs {
      @starts[pair.first_line] = placement.starts().map(start => Size(start + offset))
      if pair.has_old() { offset += 1 }
    }
  }
}

fn Reading.add_each_row(edit self, passage: Passage, lines: [List<u8>]) {
  for pair in passage.changes.flat_map(change => change.pairs) {
    @change_count += 1
    if pair.has_old() { @starts[pair.first_line] = places([pair.before], lines) }
  }
}

// Whether it has each of the places.
fn Reading.allows(self, answered: Map<Int, Int>) -> Bool {
  answered.all((line, start) => {
    found = @starts.get(line) else return @unanchored.has(line)
    found.any(each => each == start)
  })
}

// Returns the position of the reading to go by. The first is the likeliest, so one that fits more
// needs an answer to speak for it. One that parts fewer rows asks only what the others can take
// too.
pub fn choose(readings: [Reading], answered: Map<Int, Int>) -> Size {
  possible =
    List.filled_by(readings.size, at => Size(at)).filter(at => readings[at].allows(answered))
  possible.min_by(at => (readings[at].fit_count, readings[at].change_count)) else 0
}

// Returns where each of the passages' changes starts in any of the readings.
pub fn starts_in(readings: [Reading], read: [Passage]) -> RivalStarts {
  by_line = Map.of(read.flat_map(passage => passage.changes), change => {
    var found = Set<Size>(), offset = 0
    for pair in change.pairs {
      for reading in readings {
        starts = reading.starts.get(pair.first_line) else continue
        found.extend(starts.filter_map(start => Size.of(start - offset)))
      }

      if pair.has_old() { offset += 1 }
    }

    (change.first_line(), found.keys().sorted())
  })

  RivalStarts { by_line }
}
