// Lists what didn't go into the patch, for the maintainer to follow up.
import ./comparison { Comparison }
import ./doubts { Inference }
import ./original { Original, without_ending }
import ./recover { Verdict }
import ./sheet { Entry }

pub data Report { text: Text, entries: List<Entry>, is_complete: Bool }

// `is_shortened` says that the patch names the file by just the last part of `name`.
pub fn write(
  name: Str,
  comparison: Comparison,
  verdicts: [Verdict],
  is_shortened: Bool = false,
) -> Report {
  claim result.is_complete
    == (comparison.reading.damaged_lines.is_empty()
      and every verdict in verdicts { verdict.recovered() is not none })
  claim result.entries == entries_for(name, comparison, verdicts)
  claim result.text.starts_with(result.entries.map(entry => entry.text).join(""))

  entries = entries_for(name, comparison, verdicts)
  Report {
    text: entries.map(entry => entry.text).join("") + closing_lines(verdicts, is_shortened),
    is_complete: entries.is_empty(),
    entries,
  }
}

fn entries_for(name: Str, comparison: Comparison, verdicts: [Verdict]) -> List<Entry> {
  claim every verdict in verdicts {
    if verdict.recovered() is none {
      result.has(entry_for(name, comparison.reading.file, verdict))
    }
  }

  held = verdicts.filter(verdict => verdict.recovered() is none)
  var entries = held.map(
    verdict => (verdict.change.first_line(), entry_for(name, comparison.reading.file, verdict))
  )
  unread = unread_runs(comparison.reading.damaged_lines, held)
  for (first, last) in unread {
    entries.push(
      (first, Entry { text: "not read: {paste_lines(first, last)}\n  {unread_reason}\n" })
    )
  }

  entries.sort_by(((line, _)) => line)
  entries.map(((_, entry)) => entry)
}

fn closing_lines(verdicts: [Verdict], is_shortened: Bool) -> Text {
  held = verdicts.filter(verdict => verdict.recovered() is none)
  var text = ""
  if held.any(verdict => verdict.doubts.any(doubt => doubt.flaw.can_be_trusted)) {
    text.add("If you know that a new line is right as it stands, pass --trust with its number.\n")
  }

  if held.any(verdict => not verdict.questions().is_empty()) {
    text.add("To get a sheet of questions for the contributor, pass --ask.\n")
  }

  notes = verdicts.filter(verdict => verdict.recovered() is not none).flat_map(each => each.notes)
  for inference in Inference.all {
    named = Set.of(notes.filter(note => note.inference == inference).map(note => note.line))
    lines = named.keys().sorted().map(line => "{line}")
    if lines.is_empty() { continue }
    noun = if lines.size == 1 { "line" } else { "lines" }
    text.add("note: {inference.message}, for paste {noun} {lines.join(", ")}\n")
  }

  if is_shortened { text.add("note: {shortened_note}\n") }
  changes = verdicts.size.with_noun("change", "changes")
  text + "recovered {(verdicts.size - held.size).with_commas()} of {changes}"
}

const shortened_note =
  "the patch has just the file's name, so apply it in the file's folder, or pass --name"

const unread_reason = "this may show a change, but doesn't line up as a row of the comparison"

fn entry_for(name: Str, file: Original, verdict: Verdict) -> Entry {
  Entry { text: describe(name, file, verdict), questions: verdict.questions() }
}

fn describe(name: Str, file: Original, verdict: Verdict) -> Text {
  change = verdict.change
  var text = "held back: {paste_lines(change.first_line(), change.last_line())}"
  match verdict.placement {
    :at(start) | :by_context(start) | :answered(start, _) => text.add(", for {name}:{start + 1}\n")
    :several(starts) => {
      text.add("\n  its passage fits {starts.size} places: ")
      text.add(starts.map(start => "{name}:{start + 1}").join(", ") + "\n")
    }
    :nowhere => text.add("\n  its left side doesn't fit anywhere in {name}\n")
    :unanchored => text.add("\n  no old line shows where its new lines go\n")
  }

  if verdict.clashes_with is some(line) {
    text.add("  the change at paste line {line} touches the same lines\n")
  }

  for doubt in Set.of(verdict.doubts) { text.add("  line {doubt.line} {doubt.flaw.message}\n") }
  for line in old_lines_to_show(file, verdict) { text.add("    -{line}\n") }
  for pair in change.pairs {
    if pair.has_new() { text.add("    +{pair.after.utf8_lossy()}\n") }
  }

  // The paste is a stranger's, and a color code in it could hide the rest of the list.
  text.replace("\u{1b}", `\x1b`)
}

// They're whole if the change has one place, and otherwise as the paste shows them.
fn old_lines_to_show(file: Original, verdict: Verdict) -> List<Text> {
  if verdict.draft is some(draft) {
    return file.lines[draft.start..draft.end].map(line => without_ending(line).utf8_lossy())
  }

  verdict.change.old_lines().map(line => {
    line.shown.utf8_lossy() + if line.wrapped.is_empty() { "" } else { "…" }
  })
}

// Returns the first and last of each run of damaged lines, unless a held change accounts for it.
fn unread_runs(damaged_lines: [Int], held: [Verdict]) -> List<(Int, Int)> {
  claim if held.is_empty() { result.is_empty() == damaged_lines.is_empty() }

  named = Set.of(held.flat_map(verdict => verdict.doubts.map(doubt => doubt.line)))
  var runs = List<(Int, Int)>()
  for line in damaged_lines {
    if edit runs.last() is some(run) and run.1 == line - 1 {
      run.1 = line
    } else {
      runs.push((line, line))
    }
  }

  runs.filter(((first, last)) => first != last or not named.has(first))
}

fn paste_lines(first: Int, last: Int) -> Text {
  if first == last { "paste line {first}" } else { "paste lines {first}-{last}" }
}
