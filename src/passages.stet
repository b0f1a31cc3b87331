// Groups pairs into passages, which are unbroken runs of rows, and finds the changes in each.
import ./doubts { Doubt }
import ./old_text { OldText }
import ./pairs { Item, Pair }

// A run of marked pairs with no unchanged one between them. It's recovered whole or not at all.
pub data Change {
  pairs: List<Pair>,
  offset: Size,  // how many of the passage's old lines come before it
} where not pairs.is_empty()

pub fn Change.first_line(self) -> Int { @pairs[0].first_line }
pub fn Change.last_line(self) -> Int { @pairs[@pairs.size - 1].last_line }
pub fn Change.old_lines(self) -> List<OldText> { old_lines_of(@pairs) }

pub data Passage { old_lines: List<OldText>, changes: List<Change> }

// Returns the passages that have a change.
pub fn split(take items: List<Item>) -> List<Passage> {
  runs = with_damage_noted(items).split_where(item => item is not :pair(_)).map(run => {
    run.filter_map(item => if item is :pair(pair) { pair } else { none })
  })

  runs.map(run => passage_of(without_blank_ends(run))).filter(each => not each.changes.is_empty())
}

// A damaged line may be a part of the change next to it.
fn with_damage_noted(take items: List<Item>) -> List<Item> {
  for at in 0..items.size {
    for neighbor in [at - 1, at + 1] {
      some(:damaged(line)) = copy items.get(neighbor) else continue
      if edit items[at] is :pair(pair) { pair.doubts.push(Doubt { line, flaw: :unreadable }) }
    }
  }

  items
}

// The blank lines around a comparison look just like unchanged blank rows.
fn without_blank_ends(run: [Pair]) -> [Pair] {
  first = run.find_where(pair => not is_blank_row(pair)) else return []
  last = run.find_last_where(pair => not is_blank_row(pair)) else return []
  run[first..last + 1]
}

fn is_blank_row(pair: Pair) -> Bool { pair.mark == :unmarked and pair.before.shown.is_empty() }

pub fn passage_of(run: [Pair]) -> Passage {
  var passage = Passage { old_lines: [], changes: [] }
  for group in run.chunks_by(pair => pair.is_unchanged()) {
    if not group[0].is_unchanged() {
      passage.changes.push(Change { pairs: group, offset: passage.old_lines.size })
    }

    passage.old_lines.append(old_lines_of(group))
  }

  passage
}

fn old_lines_of(run: [Pair]) -> List<OldText> {
  run.filter(pair => pair.has_old()).map(pair => pair.before)
}
