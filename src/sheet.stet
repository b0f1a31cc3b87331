// The sheet of questions that goes to the contributor.

const heading = `# After each "=", put the whole new line, or the line number of the place.`

// Each names a line of the paste: the first of a change, or the first of a new line.
pub type Question = place(Int) | line(Int)

// An entry of the list, and what the contributor could tell about it.
pub data Entry { text: Text, questions: List<Question> = [] }

pub fn write(entries: [Entry]) -> Text {
  if entries.is_empty() { return "" }
  var sheet = "{heading}\n"
  for entry in entries {
    for line in entry.text.lines() { sheet.add("# {escaped(line)}\n") }
    for question in entry.questions {
      sheet.add(match question {
        :place(number) => "place {number}=\n"
        :line(number) => "line {number}=\n"
      })
    }
  }

  sheet
}

// Writes control characters as the list shows them. Mail or an editor could take one for a line
// break, and what follows it for an answer.
fn escaped(line: Str) -> Text {
  var text = ""
  for char in line.chars {
    if char == '\t' or not char.is_unsafe_to_print() {
      text.push_char(char)
    } else {
      for byte in "{char}".bytes { text.add("\\x{Int(byte).hex(2)}") }
    }
  }

  text
}
