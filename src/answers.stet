// Checks what the contributor answered against the paste.
import ./columns { Ruler, blanks, indent_size, is_blank, without_blanks }
import ./comparison { Comparison }
import ./locate { RivalStarts }
import ./old_text { fits_at, without_ellipsis }
import ./pairs { Pair }
import ./passages { Passage }
import ./sheet { Question, Reply }

// The keys are lines of the paste.
pub data Answers {
  lines: Map<Int, List<u8>> = Map(),
  starts: Map<Int, Int> = Map(),  // where a change's old lines start in the file, from 0
}

spec fn Answers.has(self, question: Question) -> Bool {
  match question {
    :line(number) => @lines.has(number)
    :place(number) => @starts.has(number)
  }
}

// Each message starts with a reply's FILE:LINE, and they're in the replies' order.
pub data Refused { messages: List<Text> }

// Why the answer to a question contradicts the paste.
data Fault { question: Question, reason: Text }

// No answer contradicts the paste.
pub spec fn agree_with(answers: Answers, comparison: Comparison) -> Bool {
  every passage in comparison.reading.passages {
    locate.are_allowed(
      answers.starts, passage, comparison.reading.file.shown, comparison.rivals.starts,
    )
      and every change in passage.changes {
        every pair in change.pairs {
          if answers.lines.get(pair.first_line) is some(text) { begins_as_shown(text, pair.after) }
        }
      }
  }
}

spec fn begins_as_shown(text: [u8], pasted: [u8]) -> Bool {
  (given, shown) = (without_blanks(text), without_blanks(pasted))
  given.starts_with(shown)
    or (shown.strip_suffix("…") is some(stem) and given.starts_with(stem))
    or (shown.strip_suffix("...") is some(stem) and given.starts_with(stem))
}

// Fails unless each reply answers a question that the paste has, and agrees with the paste and with
// the other replies.
pub fn accept(replies: [Reply], comparison: Comparison) -> Answers {
  claim if succeeds { agree_with(result, comparison) }

  // The answers are just what the replies say, and every reply is one.
  claim if succeeds {
    every reply in replies { is_taken(reply, result) }
  }

  claim if succeeds { are_given_by(replies, result) }
  claim if replies.is_empty() { succeeds }

  if replies.is_empty() { return Answers {} }
  (answers, sources) = first_answers(replies)
  known = questions_of(comparison)
  faults = faults_of(answers, comparison)
  reasons = Map.of(faults, fault => (fault.question, fault.reason))
  var messages = List<Text>()
  for at, reply in replies {
    invariant if messages.is_empty() {
      every earlier in replies[..at] {
        is_taken(earlier, answers)
          and earlier.question is some(question)
          and not reasons.has(question)
      }
    }

    reason = reason_to_refuse(reply, answers, sources, known, reasons) else continue
    messages.push("{reply.source}: {reason}")
  }

  if not messages.is_empty() { fail Refused { messages } }
  prove every fault in faults { reasons.has(fault.question) }
  prove every fault in faults {
    any reply in replies { reply.question == fault.question }
  }

  prove faults.first() is none
  answers
}

spec fn is_taken(reply: Reply, answers: Answers) -> Bool {
  match reply.question {
    some(:line(number)) => answers.lines.get(number) == reply.text
    some(:place(number)) =>
      reply.line_number() is some(line) and answers.starts.get(number) == line - 1
    none => false
  }
}

spec fn are_given_by(replies: [Reply], answers: Answers) -> Bool {
  (every number, _ in answers.lines {
    any reply in replies { reply.question == Question.line(number) }
  })
    and every number, _ in answers.starts {
      any reply in replies { reply.question == Question.place(number) }
    }
}

// Returns the places that the replies name, which may choose how the paste is read.
pub fn named_starts(replies: [Reply]) -> Map<Int, Int> { first_answers(replies).0.starts }

// Returns the first answer to each question, and the FILE:LINE that has it.
fn first_answers(replies: [Reply]) -> (Answers, Map<Question, Text>) {
  claim are_given_by(replies, result.0)

  var answers = Answers {}, sources = Map<Question, Text>()
  for reply in replies {
    invariant are_given_by(replies, answers)

    question = reply.question else continue
    if sources.has(question) { continue }
    match question {
      :line(number) => answers.lines[number] = reply.text
      :place(number) => answers.starts[number] = (reply.line_number() else continue) - 1
    }

    sources[question] = reply.source
  }

  (answers, sources)
}

fn reason_to_refuse(
  reply: Reply,
  answers: Answers,
  sources: Map<Question, Text>,
  known: Set<Question>,
  reasons: Map<Question, Text>,
) -> Text? {
  claim if result is none {
    is_taken(reply, answers) and reply.question is some(question) and not reasons.has(question)
  }

  question = reply.question
    else return "this isn't an answer or a comment, so mail may have broken a line in two"
  is_same = match question {
    :line(number) => {
      if not known.has(question) { return "no new line starts on paste line {number}" }
      answers.lines.get(number) == reply.text
    }
    :place(number) => {
      if not known.has(question) { return "no change starts on paste line {number}" }
      line = reply.line_number() else return "this isn't a line number"
      answers.starts.get(number) == line - 1
    }
  }

  if is_same { return reasons.get(question) }
  first = sources.get(question) else panic("each answer has a source")
  "this differs from the answer at {first}"
}

// Returns all that can be answered, whether it's in doubt or not.
fn questions_of(comparison: Comparison) -> Set<Question> {
  var questions = Set<Question>()
  for passage in comparison.reading.passages {
    for change in passage.changes {
      questions.add(:place(change.first_line()))
      for pair in change.pairs {
        if pair.has_new() { questions.add(:line(pair.first_line)) }
      }
    }
  }

  questions
}

fn faults_of(answers: Answers, comparison: Comparison) -> List<Fault> {
  claim if result.is_empty() { agree_with(answers, comparison) }
  claim every fault in result { answers.has(fault.question) }

  var faults = List<Fault>()
  for passage in comparison.reading.passages {
    faults.append(
      faults_in_places(
        passage, comparison.reading.file.shown, comparison.rivals.starts, answers.starts,
      )
    )
    for change in passage.changes {
      for pair in change.pairs {
        text = answers.lines.get(pair.first_line) else continue
        if fault_in_text(text, pair, comparison.reading.file.ruler) is some(reason) {
          faults.push(Fault { question: :line(pair.first_line), reason })
        }
      }
    }
  }

  faults
}

fn faults_in_places(
  passage: Passage,
  lines: [List<u8>],
  rivals: RivalStarts,
  starts: Map<Int, Int>,
) -> List<Fault> {
  claim if result.is_empty() { locate.are_allowed(starts, passage, lines, rivals) }
  claim every fault in result { fault.question is :place(number) and starts.has(number) }

  if not passage.changes.any(change => starts.has(change.first_line())) { return [] }
  placements = locate.place_changes(passage, lines, rivals)
  var faults = List<Fault>(), placed = List<Placed>()
  for at, change in passage.changes {
    invariant every each in placed { starts.has(each.number) }
    invariant if faults.is_empty() {
      every done, earlier in passage.changes[..at] {
        if starts.get(earlier.first_line()) is some(start) {
          placements[done].has(start, lines.size)
            and fits_at(earlier.old_lines(), lines, start)
            and placed.has(Placed {
              number: earlier.first_line(),
              passage_start: start - earlier.offset,
            })
        }
      }
    }

    number = change.first_line()
    start = starts.get(number) else continue
    if not placements[at].has(start, lines.size) {
      faults.push(misplaced(number, "this isn't one of the places for paste line {number}"))
    } else if not fits_at(change.old_lines(), lines, start) {
      // If the file has moved on, a place may be listed just for the change's context.
      reason = "the old lines of the change at paste line {number} don't fit there"
      faults.push(misplaced(number, reason))
    } else {
      placed.push(Placed { number, passage_start: start - change.offset })
    }
  }

  faults + splits(placed, passage, lines)
}

// The changes of a passage that fits as a whole can't be parted.
fn splits(placed: [Placed], passage: Passage, lines: [List<u8>]) -> List<Fault> {
  claim every fault in result {
    any each in placed { fault.question == :place(each.number) }
  }

  claim if result.is_empty() {
    every one in placed {
      if fits_at(passage.old_lines, lines, one.passage_start) {
        every other in placed { other.passage_start == one.passage_start }
      }
    }
  }

  whole =
    placed.first_where(each => fits_at(passage.old_lines, lines, each.passage_start)) else return []
  apart = placed.first_where(each => each.passage_start != whole.passage_start) else return []
  placed.map(each => {
    other = if each.passage_start == whole.passage_start { apart.number } else { whole.number }
    reason = "this splits a passage, since paste line {other} is put in another of its places"
    misplaced(each.number, reason)
  })
}

// A change's first line in the paste, and where its answer would have its passage start.
data Placed { number: Int, passage_start: Int }

fn misplaced(number: Int, take reason: Text) -> Fault { Fault { question: :place(number), reason } }

fn fault_in_text(text: [u8], pair: Pair, ruler: Ruler) -> Text? {
  claim if result is none { begins_as_shown(text, pair.after) }

  stem = stem_of(pair.after)
  if not squeezed(text).starts_with(squeezed(stem)) {
    return "this doesn't begin with what paste line {pair.first_line} shows"
  }

  (given, shown) = (indent_width(text, ruler), indent_width(pair.after, ruler))
  if given == shown or is_indent_unsure(pair) { return none }

  // A line that was cut before its text shows only a part of its indentation.
  is_cut_early = is_blank(pair.after) or (stem.is_empty() and pair.has_doubt(:clipped))
  if is_cut_early and given > shown { return none }
  "this is indented by {given.with_noun("column", "columns")}, but paste line {pair.first_line} by {shown}"
}

// Returns the text without the sign that some tools put where they clip it.
fn stem_of(pasted: [u8]) -> [u8] {
  claim without_blanks(pasted) == without_blanks(result)
    or without_blanks(pasted) == without_blanks(result) + "…".bytes
    or without_blanks(pasted) == without_blanks(result) + "...".bytes

  text = pasted.trim_end_chars(blanks)
  prove without_blanks(text) == without_blanks(pasted)
  spec bare = text.strip_suffix("…") else text.strip_suffix("...") else text
  prove text == bare or text == bare + "…".bytes or text == bare + "...".bytes
  prove without_blanks(without_ellipsis(text)) == without_blanks(bare)
  prove without_blanks("…".bytes) == "…".bytes
  prove without_blanks("...".bytes) == "...".bytes
  without_ellipsis(text)
}

fn is_indent_unsure(pair: Pair) -> Bool {
  pair.lost_indent or pair.doubts.any(doubt => doubt.flaw is :unclear_indent | :shifted | :crooked)
}

// Whether the answer shows that a row which was read as the next new line is a piece of this one.
// `later` are the change's other pairs.
pub fn takes_in_next(text: [u8], pair: Pair, later: [Pair]) -> Bool {
  is_unclear = pair.has_doubt(:unclear_wrap)
  if not (is_unclear or pair.has_doubt(:clipped)) { return false }
  next = later.first_where(each => each.has_new() and not is_blank(each.after)) else return false
  joined = squeezed(pair.after) + squeezed(next.after)
  if is_unclear { return squeezed(text).starts_with(joined) }

  // If nothing shows that the paste wraps, a full piece looks clipped. But a line that really was
  // may end in just what the next line is, if that's only brackets or the like.
  squeezed(text) == joined and next.after.any(byte => byte.is_letter() or byte.is_digit())
}

fn squeezed(text: [u8]) -> List<u8> { text.filter(byte => byte != ' ' and byte != '\t') }

fn indent_width(text: [u8], ruler: Ruler) -> Int { ruler.width(text[..indent_size(text)]) }
