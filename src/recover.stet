// Sorts a comparison's changes into those that go into the patch and those that are held back.
import ./answers { Answers, agree_with }
import ./comparison { Comparison }
import ./doubts { Doubt, Note }
import ./drafts
import ./locate { Placement }
import ./original { Original }
import ./passages { Change, Passage }
import ./patch { Edit }
import ./sheet { Question }

pub data Verdict {
  change: Change,
  placement: Placement,
  doubts: List<Doubt>,
  notes: List<Note>,
  draft: Edit?,               // what the change would be, if it has a place
  clashes_with: Int? = none,  // the paste's line for another change to the same lines
}

// Returns none if the change is held back.
pub fn Verdict.recovered(self) -> Edit? {
  if @doubts.is_empty() and @clashes_with is none { @draft } else { none }
}

// Returns what the contributor could be asked about the change.
pub fn Verdict.questions(self) -> List<Question> {
  // A change that fits nowhere has none. Any other is asked for its place if it has none, and for
  // each line that an answer would free of a doubt.
  claim every number: Int {
    result.has(:place(number))
      == (number == @change.first_line() and @placement is :several(_) | :unanchored)
  }

  claim every number: Int {
    result.has(:line(number))
      == (@placement is not :nowhere
        and any doubt in @doubts { doubt.line == number and is_settled_by_text(doubt) })
  }

  var questions = List<Question>()
  match @placement {
    :nowhere => return []
    :several(_) | :unanchored => questions.push(:place(@change.first_line()))
    :at(_) | :by_context(_) | :answered(_, _) => {}
  }

  in_doubt = @doubts.filter(doubt => doubt.flaw.is_about_text).map(doubt => doubt.line)
  questions + Set.of(in_doubt).keys().sorted().map(line => Question.line(line))
}

// Returns a verdict for each change, in the paste's order. `trusted` are lines of the paste whose
// new text the maintainer vouches for.
pub fn judge_all(
  comparison: Comparison,
  trusted: [Int],
  answers: Answers = Answers {},
) -> List<Verdict> {
  proved require agree_with(answers, comparison)
  claim result.map(verdict => verdict.change)
    == comparison.reading.passages.flat_map(passage => passage.changes)
  claim every verdict in result { is_placed_by_search(verdict, comparison, answers) }
  claim every verdict in result { is_judged_fairly(verdict, comparison, trusted, answers) }
  claim every verdict in result {
    if verdict.recovered() is some(made) {
      is_faithful(made, verdict, comparison.reading.file, answers)
    }
  }

  // Whatever is trusted, a change is held back if another touches its lines, and has no clash if
  // not.
  claim every verdict in result {
    (verdict.clashes_with is not none) == any other in result { clash(verdict.draft, other.draft) }
  }

  var verdicts = List<Verdict>()
  for done, passage in comparison.reading.passages {
    invariant verdicts.map(verdict => verdict.change)
      == comparison.reading.passages[..done].flat_map(each => each.changes)

    verdicts.append(judge_passage(passage, comparison, trusted, answers))
  }

  note_clashes(edit verdicts)
  verdicts
}

spec fn is_placed_by_search(verdict: Verdict, comparison: Comparison, answers: Answers) -> Bool {
  any passage in comparison.reading.passages { is_placed_in(passage, verdict, comparison, answers) }
}

spec fn is_placed_in(
  passage: Passage,
  verdict: Verdict,
  comparison: Comparison,
  answers: Answers,
) -> Bool {
  (lines, rivals) = (comparison.reading.file.shown, comparison.rivals.starts)
  locate.are_allowed(answers.starts, passage, lines, rivals)
    and locate.place_as_answered(passage, lines, rivals, answers.starts) returns _
    and any at, change in passage.changes {
      verdict.change == change
        and locate.place_as_answered(passage, lines, rivals, answers.starts).get(at)
          == verdict.placement
    }
}

// A change is recovered just if it has a place and no clash, and each doubt was overruled by
// the maintainer or settled by an answer, whether it came from reading the rows or from the place.
spec fn is_judged_fairly(
  verdict: Verdict,
  comparison: Comparison,
  trusted: [Int],
  answers: Answers,
) -> Bool {
  start = verdict.placement.start() else return verdict.recovered() is none
  drafts.write(verdict.change, start, comparison, answers) returns _
    and (verdict.recovered() is not none)
      == (verdict.clashes_with is none
        and are_overruled(
          drafts.write(verdict.change, start, comparison, answers).doubts,
          trusted,
          answers,
        )
        and every pair in verdict.change.pairs { are_overruled(pair.doubts, trusted, answers) })
}

spec fn are_overruled(doubts: [Doubt], trusted: [Int], answers: Answers) -> Bool {
  every doubt in doubts {
    (trusted.has(doubt.line)
        and doubt.flaw is not (:unreadable | :misplaced_end | :takes_in_next | :already_there))
      or (answers.lines.has(doubt.line) and is_settled_by_text(doubt))
  }
}

spec fn is_settled_by_text(doubt: Doubt) -> Bool {
  doubt.flaw is :clipped | :lost_gap | :invisible | :unclear_wrap | :may_go_on | :unclear_indent
    | :shifted
}

// The edit starts at the change's place, removes the lines that its left side marks, and adds those
// of its right side.
spec fn is_faithful(made: Edit, verdict: Verdict, file: Original, answers: Answers) -> Bool {
  verdict.placement.start() == made.start
    and made.end == made.start + verdict.change.removed().size
    and locate.finds_its_lines(verdict.change, file.shown, made.start)
    and drafts.has_just_new_lines(made, verdict.change, file.lines, answers)
}

spec fn clash(one: Edit?, other: Edit?) -> Bool {
  one is some(a) and other is some(b) and a != b and a.start <= b.end and b.start <= a.end
}

fn judge_passage(
  passage: Passage,
  comparison: Comparison,
  trusted: [Int],
  answers: Answers,
) -> List<Verdict> {
  proved require locate.are_allowed(
    answers.starts, passage, comparison.reading.file.shown, comparison.rivals.starts,
  )
  claim result.map(verdict => verdict.change) == passage.changes
  claim every verdict in result {
    is_placed_in(passage, verdict, comparison, answers)
      and is_judged_fairly(verdict, comparison, trusted, answers)
      and verdict.clashes_with is none
      and if verdict.draft is some(made) {
        is_faithful(made, verdict, comparison.reading.file, answers)
      }
  }

  placements = locate.place_as_answered(
    passage, comparison.reading.file.shown, comparison.rivals.starts, answers.starts,
  )
  List.filled_by(
    placements.size,
    at => judge(passage.changes[at], placements[at], comparison, trusted, answers),
  )
}

fn judge(
  change: Change,
  placement: Placement,
  comparison: Comparison,
  trusted: [Int],
  answers: Answers,
) -> Verdict {
  proved require if placement.start() is some(start) {
    locate.finds_its_lines(change, comparison.reading.file.shown, start)
  }

  claim result.change == change and result.placement == placement and result.clashes_with is none
  claim is_judged_fairly(result, comparison, trusted, answers)
  claim if result.draft is some(made) {
    is_faithful(made, result, comparison.reading.file, answers)
  }

  var doubts = change.pairs.flat_map(pair => pair.doubts), notes = List<Note>(), draft: Edit? = none
  if placement is :by_context(_) {
    notes.push(Note { line: change.first_line(), inference: :by_context })
  }

  if placement is :answered(_, line) { notes.push(Note { line, inference: :answered }) }

  if placement.start() is some(start) {
    written = drafts.write(change, start, comparison, answers)
    doubts.extend(written.doubts)
    notes.extend(written.notes)
    draft = written.replacement
  }

  spec raised = doubts
  doubts.retain(doubt => not is_overruled(doubt, trusted, answers))
  prove doubts.is_empty() == are_overruled(raised, trusted, answers)
  Verdict { change, placement, doubts, notes, draft }
}

fn is_overruled(doubt: Doubt, trusted: [Int], answers: Answers) -> Bool {
  (doubt.flaw.is_about_text and answers.lines.has(doubt.line))
    or (doubt.flaw.can_be_trusted and trusted.has(doubt.line))
}

// Two passages may change the same lines, or touching ones, and nothing says which is meant. But a
// change that was merely pasted twice agrees with itself.
fn note_clashes(edit verdicts: List<Verdict>) {
  proved require every verdict in verdicts { verdict.clashes_with is none }
  claim differ_only_in_clashes(verdicts, old verdicts)
  claim every at in 0..verdicts.size {
    (verdicts[at].clashes_with is not none) == has_clash(old verdicts, at)
  }

  spec given = verdicts
  placed = drafts_in_order(verdicts)
  for position, (draft, at) in placed {
    invariant every each in 0..given.size {
      if verdicts[each].clashes_with is not none { has_clash(given, each) }
    }

    for later in position + 1..placed.size {
      invariant every each in 0..given.size {
        if verdicts[each].clashes_with is not none { has_clash(given, each) }
      }

      invariant every first in 0..position {
        every second in first + 1..placed.size { is_noted(verdicts, placed[first], placed[second]) }
      }

      invariant every second in position + 1..later {
        is_noted(verdicts, placed[position], placed[second])
      }

      (other, other_at) = placed[later]
      if other.start > draft.end { break }
      if other == draft { continue }
      verdicts[at].clashes_with = verdicts[other_at].change.first_line()
      verdicts[other_at].clashes_with = verdicts[at].change.first_line()
    }
  }
}

spec fn differ_only_in_clashes(verdicts: [Verdict], given: [Verdict]) -> Bool {
  verdicts.size == given.size and every at, verdict in verdicts {
    verdict == Verdict { ..given[at], clashes_with: verdict.clashes_with }
  }
}

spec fn has_clash(verdicts: [Verdict], at: Int) -> Bool {
  verdicts.get(at) is some(verdict) and any other in verdicts { clash(verdict.draft, other.draft) }
}

spec fn is_noted(verdicts: [Verdict], one: (Edit, Size), other: (Edit, Size)) -> Bool {
  not clash(one.0, other.0)
    or (one.1 < verdicts.size
      and other.1 < verdicts.size
      and verdicts[one.1].clashes_with is not none
      and verdicts[other.1].clashes_with is not none)
}

// Returns each draft with the position of its verdict.
fn drafts_in_order(verdicts: [Verdict]) -> List<(Edit, Size)> {
  claim every each in result { each.1 < verdicts.size and verdicts[each.1].draft == each.0 }
  claim every at, verdict in verdicts {
    if verdict.draft is not none {
      any each in result { each.1 == at }
    }
  }

  claim every first in 0..result.size {
    every second in first..result.size { result[first].0.start <= result[second].0.start }
  }

  var placed = List<(Edit, Size)>()
  for at, verdict in verdicts {
    if verdict.draft is some(draft) { placed.push((draft, at)) }
  }

  placed.sort_by(((draft, _)) => draft.start)
  placed
}

// Returns the recovered changes, in the file's order and each only once.
pub fn edits(verdicts: [Verdict]) -> List<Edit> {
  claim every each in result {
    any verdict in verdicts { verdict.recovered() == each }
  }

  claim every verdict in verdicts {
    if verdict.recovered() is some(each) { result.has(each) }
  }

  var recovered = verdicts.filter_map(verdict => verdict.recovered())
  recovered.sort_by(draft => draft.start)
  recovered.dedup()
  recovered
}
