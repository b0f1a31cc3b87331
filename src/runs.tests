// Reads a paste, judges its changes and patches the file as main does, for other tests.
import ./answers
import ./comparison { Comparison }
import ./patch
import ./recover { Verdict }
import ./report
import ./sheet

pub data Outcome {
  compared: Comparison,
  verdicts: List<Verdict>,
  patched: Text,  // the file as the patch leaves it
  listed: Text,   // which calls the file f
  asked: Text,    // the sheet of what's still open
  is_complete: Bool,
}

// Returns none if the paste is refused. `filled` is a sheet of answers.
pub fn try_run(contents: Str, paste: [u8], filled: Str = "", trusted: [Int] = []) -> Outcome? {
  replies = sheet.read("sheet", filled)
  compared = try comparison.read_paste(paste, contents, none, answers.named_starts(replies))
  verdicts = recover.judge_all(compared, trusted, answers.accept(replies, compared))
  summary = report.write("f", compared, verdicts)
  Outcome {
    patched: patch.edited(compared.reading.file.lines, recover.edits(verdicts)).utf8_lossy(),
    listed: summary.text,
    asked: sheet.write(summary.entries),
    is_complete: summary.is_complete,
    compared,
    verdicts,
  }
}

pub fn run(contents: Str, paste: Str, filled: Str = "", trusted: [Int] = []) -> Outcome {
  try_run(contents, paste, filled, trusted) else panic("the paste has a gutter")
}

// Returns the file as the patch leaves it, and a word for each reason to hold a change back.
pub fn judged(contents: Str, paste: Str, filled: Str = "", trusted: [Int] = []) -> (Text, Text) {
  outcome = run(contents, paste, filled, trusted)
  var reasons = List<Text>()
  for verdict in outcome.verdicts {
    if verdict.placement is not (:at(_) | :answered(_, _)) { reasons.push("{verdict.placement}") }
    if verdict.clashes_with is some(line) { reasons.push("clash@{line}") }
    for doubt in verdict.doubts { reasons.push_unique("{doubt.flaw.name}@{doubt.line}") }
  }

  (outcome.patched, reasons.join(" "))
}
