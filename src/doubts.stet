// What the maintainer is told about a line of the paste.

// Why what a line shows can't be relied on. A maintainer who knows that the new text is right as it
// stands can overrule some of these. The contributor is asked about those that concern just the
// new line's text or blanks.
pub table Flaw   | can_be_trusted: Bool | is_about_text: Bool | message: Str {
  clipped        | true                 | true                | "may have been clipped"
  lost_gap       | true                 | true                | "may have been clipped, since it was broken at a gap of unknown width"
  invisible      | true                 | true                | "is marked as changed, but no difference shows"
  unclear_wrap   | true                 | true                | "wraps, and how its pieces join is unclear"
  may_go_on      | true                 | true                | "may go on in the line below it"
  unclear_indent | true                 | true                | "has indentation that no unchanged row helps to measure"
  shifted        | true                 | true                | "may have lost or gained indentation, since the rows may have moved by a tab stop"
  may_be_apart   | true                 | false               | "may belong further off, since no unchanged row is beside it"
  crooked        | true                 | false               | "may line up by chance, since too little else shows a straight gutter"
  misplaced_end  | false                | false               | "ends the file with no newline, but the file goes on"
  takes_in_next  | false                | false               | "was answered with text that the next new line has too, so it could be added twice"
  already_there  | false                | false               | "adds lines that are already there"
  unreadable     | false                | false               | "isn't a row of the comparison, but may belong to one"
}

pub data Doubt { line: Int, flaw: Flaw }

// What was inferred or answered for a change that's in the patch, so that the maintainer can check
// it.
pub table Inference | message: Str {
  tabs              | "tabs were put back as the file has them"
  rejoined          | "a new line was rejoined where it wrapped"
  by_context        | "a passage doesn't fit as a whole, so its change was placed by the lines around it"
  answered          | "the contributor's answers went into the patch"
}

pub data Note { line: Int, inference: Inference }
