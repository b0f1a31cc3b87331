// Checks what the contributor answered against the paste.
import ./columns { Ruler, blanks, indent_size, is_blank }
import ./comparison { Comparison }
import ./old_text { without_ellipsis }
import ./pairs { Pair }
import ./sheet { Question, Reply }

// The keys are lines of the paste.
pub data Answers { lines: Map<Int, List<u8>> = Map() }

// Each message starts with a reply's FILE:LINE, and they're in the replies' order.
pub data Refused { messages: List<Text> }

// Why the answer to a question contradicts the paste.
data Fault { question: Question, reason: Text }

// Fails unless each reply answers a question that the paste has, and agrees with the paste and with
// the other replies.
pub fn accept(replies: [Reply], comparison: Comparison) -> Answers {
  if replies.is_empty() { return Answers {} }
  var firsts = Map<Question, Reply>(), answers = Answers {}
  for reply in replies {
    question = reply.question else continue
    if firsts.has(question) { continue }
    firsts[question] = reply
    if question is :line(number) { answers.lines[number] = reply.text }
  }

  known = questions_of(comparison)
  faults = Map.of(faults_of(answers, comparison), fault => (fault.question, fault.reason))
  messages = replies.filter_map(reply => {
    reason = try reason_to_refuse(reply, firsts, known, faults)
    some("{reply.source}: {reason}")
  })

  if not messages.is_empty() { fail Refused { messages } }
  answers
}

fn reason_to_refuse(
  reply: Reply,
  firsts: Map<Question, Reply>,
  known: Set<Question>,
  faults: Map<Question, Text>,
) -> Text? {
  question = reply.question
    else return "this isn't an answer or a comment, so mail may have broken a line in two"
  if not known.has(question) {
    return match question {
      :line(number) => "no new line starts on paste line {number}"
      :place(number) => "no change starts on paste line {number}"
    }
  }

  first = firsts.get(question) else panic("each question that was answered has a first reply")
  if reply.text != first.text { return "this differs from the answer at {first.source}" }
  faults.get(question)
}

// Returns all that can be answered, whether it's in doubt or not.
fn questions_of(comparison: Comparison) -> Set<Question> {
  var questions = Set<Question>()
  for passage in comparison.passages {
    for change in passage.changes {
      for pair in change.pairs {
        if pair.has_new() { questions.add(:line(pair.first_line)) }
      }
    }
  }

  questions
}

fn faults_of(answers: Answers, comparison: Comparison) -> List<Fault> {
  var faults = List<Fault>()
  for passage in comparison.passages {
    for change in passage.changes {
      for pair in change.pairs {
        text = answers.lines.get(pair.first_line) else continue
        if fault_in_text(text, pair, comparison.file.ruler) is some(reason) {
          faults.push(Fault { question: :line(pair.first_line), reason })
        }
      }
    }
  }

  faults
}

fn fault_in_text(text: [u8], pair: Pair, ruler: Ruler) -> Text? {
  stem = without_ellipsis(pair.after.trim_end_chars(blanks))
  if not squeezed(text).starts_with(squeezed(stem)) {
    return "this doesn't begin with what paste line {pair.first_line} shows"
  }

  (given, shown) = (indent_width(text, ruler), indent_width(pair.after, ruler))
  if given == shown or pair.has_doubt(:unclear_indent) { return none }

  // A line that was cut before its text shows only a part of its indentation.
  is_cut_early = is_blank(pair.after) or (stem.is_empty() and pair.has_doubt(:clipped))
  if is_cut_early and given > shown { return none }
  "this is indented by {given.with_noun("column", "columns")}, but paste line {pair.first_line} by {shown}"
}

fn squeezed(text: [u8]) -> List<u8> { text.filter(byte => byte != ' ' and byte != '\t') }

fn indent_width(text: [u8], ruler: Ruler) -> Int { ruler.width(text[..indent_size(text)]) }
