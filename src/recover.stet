// Sorts a comparison's changes into those that go into the patch and those that are held back.
import ./comparison { Comparison }
import ./doubts { Doubt, Note }
import ./drafts
import ./locate { Placement }
import ./passages { Change }
import ./patch { Edit }

pub data Verdict {
  change: Change,
  placement: Placement,
  doubts: List<Doubt>,
  notes: List<Note>,
  draft: Edit?,               // what the change would be, if it has a place
  clashes_with: Int? = none,  // the paste's line for another change to the same lines
}

// Returns none if the change is held back.
pub fn Verdict.recovered(self) -> Edit? {
  if @doubts.is_empty() and @clashes_with is none { @draft } else { none }
}

// Returns a verdict for each change, in the paste's order. `trusted` are lines of the paste whose
// new text the maintainer vouches for.
pub fn judge_all(comparison: Comparison, trusted: [Int]) -> List<Verdict> {
  var verdicts = List<Verdict>()
  for passage in comparison.passages {
    for at, placement in locate.place_changes(passage, comparison.file.shown) {
      verdicts.push(judge(passage.changes[at], placement, comparison, trusted))
    }
  }

  note_clashes(edit verdicts)
  verdicts
}

fn judge(change: Change, placement: Placement, comparison: Comparison, trusted: [Int]) -> Verdict {
  // A change is recovered only if it has one place, and the maintainer overruled each doubt about
  // it.
  claim if result.recovered() is not none {
    placement.start() is not none and every pair in change.pairs {
      every doubt in pair.doubts { doubt.flaw.can_be_trusted and trusted.has(doubt.line) }
    }
  }

  var doubts = change.pairs.flat_map(pair => pair.doubts), notes = List<Note>(), draft: Edit? = none
  if placement is :by_context(_) {
    notes.push(Note { line: change.first_line(), inference: :by_context })
  }

  if placement.start() is some(start) {
    written = drafts.write(change, start, comparison)
    doubts.extend(written.doubts)
    notes.extend(written.notes)
    draft = written.replacement
  }

  doubts.retain(doubt => not (doubt.flaw.can_be_trusted and trusted.has(doubt.line)))
  Verdict { change, placement, doubts, notes, draft }
}

// Two passages may change the same lines, or touching ones, and nothing says which is meant. But a
// change that was merely pasted twice agrees with itself.
fn note_clashes(edit verdicts: List<Verdict>) {
  var placed = List<(Edit, Size)>()
  for at, verdict in verdicts {
    if verdict.draft is some(draft) { placed.push((draft, at)) }
  }

  placed.sort_by(((draft, _)) => draft.start)
  for position, (draft, at) in placed {
    for (other, other_at) in placed[position + 1..] {
      if other.start > draft.end { break }
      if other == draft { continue }
      verdicts[at].clashes_with = verdicts[other_at].change.first_line()
      verdicts[other_at].clashes_with = verdicts[at].change.first_line()
    }
  }
}

// Returns the recovered changes, in the file's order and each only once.
pub fn edits(verdicts: [Verdict]) -> List<Edit> {
  claim every each in result {
    any verdict in verdicts { verdict.recovered() == each }
  }

  claim every verdict in verdicts {
    if verdict.recovered() is some(each) { result.has(each) }
  }

  var recovered = verdicts.filter_map(verdict => verdict.recovered())
  recovered.sort_by(draft => draft.start)
  recovered.dedup()
  recovered
}
