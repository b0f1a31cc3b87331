// Turns edits of a file's lines into a unified diff.
import diff

const context_lines = 3

// Replaces the file's lines `start..end`, counted from 0, with `text`, which has its line endings.
pub data Edit { start: Size, end: Size, text: List<u8> } where start <= end

// Whether the edits are in order, lie within a file of this many lines, and share no line.
pub fn are_in_order(edits: [Edit], line_count: Int) -> Bool {
  edits.all(each => each.end <= line_count)
    and every at in 1..edits.size { edits[at - 1].end <= edits[at].start }
}

// Returns the file with the edits made. Each of `lines` has its line ending.
pub fn edited(lines: [List<u8>], edits: [Edit]) -> List<u8> {
  require are_in_order(edits, lines.size)

  var result_bytes = List<u8>(), kept_from = 0
  for each in edits {
    result_bytes.append(lines[kept_from..each.start].flatten())
    result_bytes.extend(each.text)
    kept_from = each.end
  }

  result_bytes + lines[kept_from..].flatten()
}

// Returns the hunks that make the edits.
pub fn hunks(lines: [List<u8>], edits: [Edit]) -> List<u8> {
  require are_in_order(edits, lines.size)

  // `apply_exactly` refuses a hunk unless each of its removed and unchanged lines is in the file,
  // byte for byte, at the line that the hunk names.
  claim diff.apply_exactly(lines.flatten(), result) == some(edited(lines, edits))

  diff.unified(lines.flatten(), edited(lines, edits), context_lines)
}

// Puts the file's name above the hunks, as `git apply` and `patch -p1` expect it.
pub fn with_header(name: Str, body: [u8]) -> List<u8> {
  claim result.ends_with(body)

  if body.is_empty() { return [] }
  relative = name.split('/').filter(part => part != "" and part != ".").join("/")
  before = header_name("a/{relative}")
  after = header_name("b/{relative}")
  concat(["--- {before}\n+++ {after}\n", body])
}

// Whether the path may lead out of the working folder, which a patch's header can't.
pub fn may_leave_folder(path: Str) -> Bool { path.starts_with("/") or path.split('/').has("..") }

pub fn last_part(path: Str) -> Str { path.cut_last('/').1 else path }

// Writes a name as git does: in quotes if it needs escapes, and ended by a tab if it has a space.
fn header_name(name: Str) -> Text {
  if not name.bytes.any(byte => byte < ' ' or byte == '"' or byte == '\\') {
    return if name.has(' ') { "{name}\t" } else { name }
  }

  var quoted = "\""
  for char in name.chars {
    match char {
      '"' | '\\' => quoted.add("\\{char}")
      _ if char < ' ' => quoted.add("\\{Int(char).to_radix(8, 3)}")
      else => quoted.push_char(char)
    }
  }

  quoted + "\""
}
