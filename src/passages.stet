// Groups pairs into passages, which are unbroken runs of rows, and finds the changes in each.
import ./doubts { Doubt }
import ./items { Item }
import ./old_text { OldText }
import ./pairs { Pair }

// A run of marked pairs with no unchanged one between them. It's recovered whole or not at all.
pub type Change {
  pub readonly pairs: List<Pair>,
  pub readonly offset: Size,  // how many of the passage's old lines come before it
} where not pairs.is_empty()
  claim every pair in @pairs { is_marked(pair) }

pub spec fn is_marked(pair: Pair) -> Bool { pair.mark is not (:unmarked | :left_only) }

// The left cells whose marks say that their lines go.
pub spec fn Change.removed(self) -> [OldText] {
  @pairs
    .filter(pair => pair.mark is :changed | :removed | :loses_newline | :gains_newline)
    .map(pair => pair.before)
}

pub fn Change.first_line(self) -> Int { @pairs[0].first_line }
pub fn Change.last_line(self) -> Int { @pairs[@pairs.size - 1].last_line }

pub fn Change.old_lines(self) -> List<OldText> {
  claim result == @removed()

  old_lines_of(@pairs)
}

pub type Passage { pub readonly old_lines: List<OldText>, pub readonly changes: List<Change> }
  claim every change in @changes { is_within(change, @old_lines) }

pub spec fn is_within(change: Change, run: [OldText]) -> Bool {
  change.offset + change.removed().size <= run.size
    and every at, line in change.removed() { run[change.offset + at] == line }
}

// Whether the pair is in one of the passages' changes, with at least the doubts that it has now.
pub spec fn is_kept(pair: Pair, found: [Passage]) -> Bool {
  any passage in found {
    any change in passage.changes {
      any later in change.pairs { is_same_pair(later, pair) }
    }
  }
}

pub spec fn is_same_pair(later: Pair, pair: Pair) -> Bool {
  later == Pair { ..pair, doubts: later.doubts }
    and every doubt in pair.doubts { later.doubts.has(doubt) }
}

// Returns the passages that have a change.
pub fn split(take items: List<Item>) -> List<Passage> {
  claim every item in old items {
    if item is :pair(pair) and is_marked(pair) { is_kept(pair, result) }
  }

  runs = runs_of_pairs(with_damage_noted(items))
  runs.map(run => passage_of(without_blank_ends(run))).filter(each => not each.changes.is_empty())
}

fn runs_of_pairs(items: [Item]) -> List<List<Pair>> {
  claim every item in items {
    if item is :pair(pair) {
      any run in result { run.has(pair) }
    }
  }

  var runs: List<List<Pair>> = [[]]
  for item in items {
    if item is :pair(pair) { runs[runs.size - 1].push(pair) } else { runs.push([]) }
  }

  runs
}

// A damaged line may be a part of the change next to it.
fn with_damage_noted(take items: List<Item>) -> List<Item> {
  claim keeps_pairs(result, old items)

  for at in 0..items.size {
    for neighbor in [at - 1, at + 1] {
      some(:damaged(line)) = copy items.get(neighbor) else continue
      if edit items[at] is :pair(pair) { pair.doubts.push(Doubt { line, flaw: :unreadable }) }
    }
  }

  items
}

pub spec fn keeps_pairs(later: [Item], items: [Item]) -> Bool {
  later.size == items.size and every at, item in items {
    if item is :pair(pair) { later[at] is :pair(kept) and is_same_pair(kept, pair) }
  }
}

// The blank lines around a comparison look just like unchanged blank rows.
fn without_blank_ends(run: [Pair]) -> [Pair] {
  claim every pair in run {
    if is_marked(pair) { result.has(pair) }
  }

  first = run.find_where(pair => not is_blank_row(pair)) else return []
  last = run.find_last_where(pair => not is_blank_row(pair)) else return []
  run[first..last + 1]
}

fn is_blank_row(pair: Pair) -> Bool { pair.mark == :unmarked and pair.before.shown.is_empty() }

pub fn passage_of(run: [Pair]) -> Passage {
  claim result.changes.flat_map(change => change.pairs) == run.filter(pair => is_marked(pair))
  claim every pair in run {
    if is_marked(pair) {
      any change in result.changes { change.pairs.has(pair) }
    }
  }

  var old_lines = List<OldText>(), changes = List<Change>()
  groups = run.chunks_by(pair => pair.is_unchanged())
  for at, group in groups {
    invariant every change in changes { is_within(change, old_lines) }
    invariant changes.flat_map(change => change.pairs)
      == groups[..at].flat_map(each => each).filter(pair => is_marked(pair))

    if group[0].is_unchanged() {
      prove every pair in group { not is_marked(pair) }
      old_lines.append(old_lines_of(group))
    } else {
      prove every pair in group { is_marked(pair) }
      change = Change { pairs: group, offset: old_lines.size }
      old_lines.append(change.old_lines())
      changes.push(change)
    }
  }

  Passage { old_lines, changes }
}

fn old_lines_of(run: [Pair]) -> List<OldText> {
  run.filter(pair => pair.has_old()).map(pair => pair.before)
}
