// Joins the pieces of a line that was wrapped. The pieces have no tabs and no trailing blanks, so
// what was between two of them has to be worked out from how the tool wraps.
import ./columns { Ruler, blanks, indent_size, spaces, without_blanks }

const wrap_signs: List<Text> = ["↵", "↩", "⏎", "↪", "\\"]

pub type Breaking =
  | at_edge    // wherever the room ran out, even inside a word
  | at_spaces  // before the word that didn't fit
  | unknown

pub data Wrapper { breaking: Breaking, width: Int, ruler: Ruler }

pub data Rejoined { text: List<u8>, is_sure: Bool }

// `words` are those of the original file.
pub fn Wrapper.join(self, pieces: [List<u8>], words: Set<List<u8>>) -> Rejoined {
  claim without_blanks(result.text) == pieces.flat_map(piece => without_blanks(piece))

  var text = List<u8>(), is_sure = true
  for at, piece in pieces {
    if at == 0 {
      text.extend(piece)
      continue
    }

    gap = @gap_between(pieces[at - 1], piece, words)
    if gap is none { is_sure = false }
    prove without_blanks(piece.trim_start_chars(blanks)) == without_blanks(piece)
    text.append(spaces(gap else 0) + piece.trim_start_chars(blanks))
  }

  Rejoined { text, is_sure }
}

// Returns how many spaces stood between the text of two pieces, or none if that's unclear.
pub fn Wrapper.gap_between(self, piece: [u8], next: [u8], words: Set<List<u8>>) -> Int? {
  room = @width - @ruler.width(piece)
  if room < 0 { return none }

  // In wide text, a character that had only one column left went to the next row.
  is_pushed = room == 1
    and @is_wide(next.utf8_lossy().char_list().first())
    and @is_wide(piece.utf8_lossy().char_list().last())

  // Elsewhere, that column may have held a space. And a tool that counts bytes fills a row with
  // fewer columns, so the room beside text outside ASCII may be no gap at all.
  is_room_unclear =
    room > 0 and not is_pushed and not (piece.is_ascii() and next.first_items(1).is_ascii())
  if is_room_unclear and @breaking != :at_spaces { return none }
  gap_at_edge = if is_pushed { 0 } else { room + indent_size(next) }
  if @breaking == :at_edge { return gap_at_edge }
  if not would_overflow(piece, next, @width, @ruler) { return none }
  if wrap_signs.any(sign => piece.ends_with(sign) or first_word(next).starts_with(sign)) {
    return none
  }

  if @breaking == :at_spaces {
    // A word that's longer than a row has to be broken, and some tools break at a hyphen.
    word_width = @ruler.width(last_word(piece)) + @ruler.width(first_word(next))
    is_in_word = (gap_at_edge == 0 and word_width > @width) or piece.ends_with("-")
    return if is_in_word { none } else { 1 }
  }

  if gap_at_edge == 1 { return 1 }  // Both ways of breaking agree.
  is_between_words =
    piece.ends_with(",") or (words.has(last_word(piece)) and words.has(first_word(next)))
  if gap_at_edge == 0 and not is_between_words { 0 } else { none }
}

fn Wrapper.is_wide(self, char: Char?) -> Bool {
  char is some(found) and @ruler.width("{found}") == 2
}

// Whether the break is so far from the edge that it was surely made before a word.
pub fn Wrapper.breaks_early(self, piece: [u8], next: [u8]) -> Bool {
  @ruler.width(piece) + 2 <= @width
    and not fills_by_bytes(piece, @width)
    and indent_size(next) == 0
    and would_overflow(piece, next, @width, @ruler)
}

// Learns how a tool breaks from lines whose whole text is known. `is_right` tells a line that was
// joined correctly. Lines that both ways would join correctly say nothing.
pub fn learn(
  samples: [List<List<u8>>],
  width: Int,
  ruler: Ruler,
  is_right: fn([u8]) -> Bool,
) -> Breaking {
  var breaking = Breaking.unknown
  for pieces in samples {
    if pieces.any(piece => fills_by_bytes(piece, width)) { continue }
    by_edge = is_right(Wrapper { breaking: :at_edge, width, ruler }.join(pieces, Set()).text)
    by_spaces = is_right(Wrapper { breaking: :at_spaces, width, ruler }.join(pieces, Set()).text)
    if by_spaces and not by_edge { return :at_spaces }
    if by_edge and not by_spaces { breaking = :at_edge }
  }

  breaking
}

// Such a piece seems to stop short of the edge, though a tool that counts bytes broke it there.
fn fills_by_bytes(piece: [u8], width: Int) -> Bool {
  not piece.is_ascii() and width - 1 <= piece.size <= width
}

// Whether the first word of `next` had no room at the end of `line`, so that a wrap could be all
// that parts them.
pub fn would_overflow(line: [u8], next: [u8], width: Int, ruler: Ruler) -> Bool {
  ruler.width(line) + 1 + indent_size(next) + ruler.width(first_word(next)) > width
}

fn first_word(text: [u8]) -> [u8] { text.trim_start_chars(blanks).cut_in(blanks).0 }

fn last_word(text: [u8]) -> [u8] { text.cut_last(' ').1 else text }
