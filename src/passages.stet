// Groups pairs into passages, which are unbroken runs of rows, and finds the changes in each.
import ./doubts { Doubt }
import ./old_text { OldText }
import ./pairs { Item, Pair }

// A run of marked pairs with no unchanged one between them. It's recovered whole or not at all.
pub type Change {
  pub readonly pairs: List<Pair>,
  pub readonly offset: Size,  // how many of the passage's old lines come before it
} where not pairs.is_empty()
  claim every pair in @pairs { is_marked(pair) }

pub spec fn is_marked(pair: Pair) -> Bool { pair.mark is not (:unmarked | :left_only) }

// The left cells whose marks say that their lines go.
pub spec fn Change.removed(self) -> [OldText] {
  @pairs
    .filter(pair => pair.mark is :changed | :removed | :loses_newline | :gains_newline)
    .map(pair => pair.before)
}

pub fn Change.first_line(self) -> Int { @pairs[0].first_line }
pub fn Change.last_line(self) -> Int { @pairs[@pairs.size - 1].last_line }

pub fn Change.old_lines(self) -> List<OldText> {
  claim result == @removed()

  old_lines_of(@pairs)
}

pub type Passage { pub readonly old_lines: List<OldText>, pub readonly changes: List<Change> }
  claim every change in @changes { is_within(change, @old_lines) }

pub spec fn is_within(change: Change, run: [OldText]) -> Bool {
  change.offset + change.removed().size <= run.size
    and every at, line in change.removed() { run[change.offset + at] == line }
}

// Returns the passages that have a change.
pub fn split(take items: List<Item>) -> List<Passage> {
  runs = with_damage_noted(items).split_where(item => item is not :pair(_)).map(run => {
    run.filter_map(item => if item is :pair(pair) { pair } else { none })
  })

  runs.map(run => passage_of(without_blank_ends(run))).filter(each => not each.changes.is_empty())
}

// A damaged line may be a part of the change next to it.
fn with_damage_noted(take items: List<Item>) -> List<Item> {
  for at in 0..items.size {
    for neighbor in [at - 1, at + 1] {
      some(:damaged(line)) = copy items.get(neighbor) else continue
      if edit items[at] is :pair(pair) { pair.doubts.push(Doubt { line, flaw: :unreadable }) }
    }
  }

  items
}

// The blank lines around a comparison look just like unchanged blank rows.
fn without_blank_ends(run: [Pair]) -> [Pair] {
  first = run.find_where(pair => not is_blank_row(pair)) else return []
  last = run.find_last_where(pair => not is_blank_row(pair)) else return []
  run[first..last + 1]
}

fn is_blank_row(pair: Pair) -> Bool { pair.mark == :unmarked and pair.before.shown.is_empty() }

pub fn passage_of(run: [Pair]) -> Passage {
  claim result.changes.flat_map(change => change.pairs) == run.filter(pair => is_marked(pair))

  var old_lines = List<OldText>(), changes = List<Change>()
  groups = run.chunks_by(pair => pair.is_unchanged())
  for at, group in groups {
    invariant every change in changes { is_within(change, old_lines) }
    invariant changes.flat_map(change => change.pairs)
      == groups[..at].flat_map(each => each).filter(pair => is_marked(pair))

    if group[0].is_unchanged() {
      prove every pair in group { not is_marked(pair) }
      old_lines.append(old_lines_of(group))
    } else {
      prove every pair in group { is_marked(pair) }
      change = Change { pairs: group, offset: old_lines.size }
      old_lines.append(change.old_lines())
      changes.push(change)
    }
  }

  Passage { old_lines, changes }
}

fn old_lines_of(run: [Pair]) -> List<OldText> {
  run.filter(pair => pair.has_old()).map(pair => pair.before)
}
