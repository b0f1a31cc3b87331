// The sheet of questions that goes to the contributor, and comes back with answers.
import ./columns { blanks, is_blank }

const heading = `# After each "=", put the whole new line, or the line number of the place.`

// Each names a line of the paste: the first of a change, or the first of a new line.
pub type Question = place(Int) | line(Int)

// An entry of the list, and what the contributor could tell about it.
pub data Entry { text: Text, questions: List<Question> = [] }

pub fn write(entries: [Entry]) -> Text {
  if entries.is_empty() { return "" }
  var sheet = "{heading}\n"
  for entry in entries {
    for line in entry.text.lines() { sheet.add("# {escaped(line)}\n") }
    for question in entry.questions {
      sheet.add(match question {
        :place(number) => "place {number}=\n"
        :line(number) => "line {number}=\n"
      })
    }
  }

  sheet
}

// Writes control characters as the list shows them. Mail or an editor could take one for a line
// break, and what follows it for an answer.
fn escaped(line: Str) -> Text {
  var text = ""
  for char in line.chars {
    if char == '\t' or not char.is_unsafe_to_print() {
      text.push_char(char)
    } else {
      for byte in "{char}".bytes { text.add("\\x{Int(byte).hex(2)}") }
    }
  }

  text
}

// A line of a returned sheet that says something.
pub data Reply {
  source: Text,         // as FILE:LINE
  question: Question?,  // none if the line doesn't start with one
  text: List<u8>,       // all that follows the "="
}

// Returns none unless the text is a number, as the answer to a place has to be.
pub fn Reply.line_number(self) -> Int? { @text.trim_chars(blanks).parse_digits(10) }

pub fn read(name: Str, contents: [u8]) -> List<Reply> {
  // An editor may have added a byte order mark, or left the last CR LF without its LF.
  unmarked = contents.strip_prefix("\u{feff}") else contents
  var replies = List<Reply>()
  for at, line in (unmarked.strip_suffix("\r") else unmarked).lines() {
    if is_blank(line) or line.starts_with("#") { continue }
    (question, text) = split_answer(line)
    if question is not none and is_blank(text) { continue }
    replies.push(Reply { source: "{name}:{at + 1}", question, text })
  }

  replies
}

fn split_answer(line: [u8]) -> (Question?, [u8]) {
  (head, some(text)) = line.cut('=') else return (none, [])
  (question_of(head), text)
}

fn question_of(head: [u8]) -> Question? {
  if head.strip_prefix("place ") is some(digits) { return :place(try digits.parse_digits(10)) }
  digits = try head.strip_prefix("line ")
  :line(try digits.parse_digits(10))
}
