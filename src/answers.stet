// Checks what the contributor answered against the paste.
import ./columns { Ruler, blanks, indent_size, is_blank }
import ./comparison { Comparison }
import ./locate
import ./old_text { fits_at, without_ellipsis }
import ./pairs { Pair }
import ./passages { Passage }
import ./sheet { Question, Reply }

// The keys are lines of the paste.
pub data Answers {
  lines: Map<Int, List<u8>> = Map(),
  starts: Map<Int, Int> = Map(),  // where a change's old lines start in the file, from 0
}

// Each message starts with a reply's FILE:LINE, and they're in the replies' order.
pub data Refused { messages: List<Text> }

// Why the answer to a question contradicts the paste.
data Fault { question: Question, reason: Text }

// Fails unless each reply answers a question that the paste has, and agrees with the paste and with
// the other replies.
pub fn accept(replies: [Reply], comparison: Comparison) -> Answers {
  if replies.is_empty() { return Answers {} }
  var firsts = Map<Question, Reply>(), answers = Answers {}
  for reply in replies {
    question = reply.question else continue
    if firsts.has(question) { continue }
    firsts[question] = reply
    match question {
      :line(number) => answers.lines[number] = reply.text
      :place(number) => if reply.line_number() is some(line) { answers.starts[number] = line - 1 }
    }
  }

  known = questions_of(comparison)
  faults = Map.of(faults_of(answers, comparison), fault => (fault.question, fault.reason))
  messages = replies.filter_map(reply => {
    reason = try reason_to_refuse(reply, firsts, known, faults)
    some("{reply.source}: {reason}")
  })

  if not messages.is_empty() { fail Refused { messages } }
  answers
}

fn reason_to_refuse(
  reply: Reply,
  firsts: Map<Question, Reply>,
  known: Set<Question>,
  faults: Map<Question, Text>,
) -> Text? {
  question = reply.question
    else return "this isn't an answer or a comment, so mail may have broken a line in two"
  if not known.has(question) {
    return match question {
      :line(number) => "no new line starts on paste line {number}"
      :place(number) => "no change starts on paste line {number}"
    }
  }

  first = firsts.get(question) else panic("each question that was answered has a first reply")
  is_place = question is :place(_)
  if is_place and reply.line_number() is none { return "this isn't a line number" }
  is_same = if is_place {
    reply.line_number() == first.line_number()
  } else {
    reply.text == first.text
  }

  if not is_same { return "this differs from the answer at {first.source}" }
  faults.get(question)
}

// Returns all that can be answered, whether it's in doubt or not.
fn questions_of(comparison: Comparison) -> Set<Question> {
  var questions = Set<Question>()
  for passage in comparison.passages {
    for change in passage.changes {
      questions.add(:place(change.first_line()))
      for pair in change.pairs {
        if pair.has_new() { questions.add(:line(pair.first_line)) }
      }
    }
  }

  questions
}

fn faults_of(answers: Answers, comparison: Comparison) -> List<Fault> {
  var faults = List<Fault>()
  for passage in comparison.passages {
    faults.append(faults_in_places(passage, comparison.file.shown, answers.starts))
    for change in passage.changes {
      for pair in change.pairs {
        text = answers.lines.get(pair.first_line) else continue
        if fault_in_text(text, pair, comparison.file.ruler) is some(reason) {
          faults.push(Fault { question: :line(pair.first_line), reason })
        }
      }
    }
  }

  faults
}

fn faults_in_places(passage: Passage, lines: [List<u8>], starts: Map<Int, Int>) -> List<Fault> {
  if not passage.changes.any(change => starts.has(change.first_line())) { return [] }
  placements = locate.place_changes(passage, lines)
  var faults = List<Fault>(), placed = List<Placed>()
  for at, change in passage.changes {
    number = change.first_line()
    start = starts.get(number) else continue
    if not placements[at].has(start, lines.size) {
      faults.push(misplaced(number, "this isn't one of the places for paste line {number}"))
    } else if not fits_at(change.old_lines(), lines, start) {
      // If the file has moved on, a place may be listed just for the change's context.
      faults.push(
        misplaced(number, "the old lines of the change at paste line {number} don't fit there")
      )
    } else {
      placed.push(Placed { number, passage_start: start - change.offset })
    }
  }

  // If the passage fits anywhere as a whole, it does at each place of each change.
  first = placed.first() else return faults
  other = placed.first_where(each => each.passage_start != first.passage_start) else return faults
  if not fits_at(passage.old_lines, lines, first.passage_start) { return faults }
  faults + placed.map(each => {
    rival = if each.passage_start == first.passage_start { other.number } else { first.number }
    misplaced(
      each.number,
      "this splits a passage, since paste line {rival} is put in another of its places",
    )
  })
}

// A change's first line in the paste, and where its answer would have its passage start.
data Placed { number: Int, passage_start: Int }

fn misplaced(number: Int, take reason: Text) -> Fault { Fault { question: :place(number), reason } }

fn fault_in_text(text: [u8], pair: Pair, ruler: Ruler) -> Text? {
  stem = without_ellipsis(pair.after.trim_end_chars(blanks))
  if not squeezed(text).starts_with(squeezed(stem)) {
    return "this doesn't begin with what paste line {pair.first_line} shows"
  }

  (given, shown) = (indent_width(text, ruler), indent_width(pair.after, ruler))
  if given == shown or is_indent_unsure(pair) { return none }

  // A line that was cut before its text shows only a part of its indentation.
  is_cut_early = is_blank(pair.after) or (stem.is_empty() and pair.has_doubt(:clipped))
  if is_cut_early and given > shown { return none }
  "this is indented by {given.with_noun("column", "columns")}, but paste line {pair.first_line} by {shown}"
}

fn is_indent_unsure(pair: Pair) -> Bool {
  pair.lost_indent or pair.has_doubt(:unclear_indent) or pair.has_doubt(:crooked)
}

// Whether the answer shows that a row which was read as the next new line is a piece of this one.
// `later` are the change's other pairs.
pub fn takes_in_next(text: [u8], pair: Pair, later: [Pair]) -> Bool {
  pair.has_doubt(:unclear_wrap)
    and later.first_where(each => each.has_new() and not is_blank(each.after)) is some(next)
    and squeezed(text).starts_with(squeezed(pair.after) + squeezed(next.after))
}

fn squeezed(text: [u8]) -> List<u8> { text.filter(byte => byte != ' ' and byte != '\t') }

fn indent_width(text: [u8], ruler: Ruler) -> Int { ruler.width(text[..indent_size(text)]) }
