// Decides whether a new line may have been clipped. Most tools leave no sign of that, so a line is
// only taken to be whole if text that went on would have shown.
import ./columns { Ruler, blanks, indent_size, is_blank, spaces }
import ./original { Original }
import ./sides { Sides, ends_in_blank }

// A cut in a gap of two spaces, or after one space before a wide character, leaves this much room.
const edge_margin = 2

pub data Edge {
  width: Int,
  tabs_follow_text: Bool,  // so a tab that didn't fit may have been dropped with the rest
}

pub fn Edge.new(sides: Sides, file: Original) -> Edge {
  Edge { width: sides.right_width, tabs_follow_text: file.lines.any(line => has_inner_tab(line)) }
}

fn has_inner_tab(line: [u8]) -> Bool { line.trim().has('\t') }

// `text` is a right cell, with any blanks that it was pasted with.
pub fn Edge.may_have_cut(self, text: [u8], ruler: Ruler) -> Bool {
  claim if ruler.width(text) >= @width { result }

  end = ruler.width(text)
  could_be_tab = @tabs_follow_text or has_inner_tab(text) or ends_in_blank(text)
  end >= @width - edge_margin
    or (could_be_tab and ruler.next_tab_stop(end) >= @width)
    or text.trim_end_chars(blanks).ends_with("…")
}

// Once a paste has lost its trailing blanks, a line that was cut in a wide gap looks whole. That's
// likely if `neighbor`, a visible line of the file near it, has such a gap across the edge, or if
// the line looks blank and one more level of indentation would reach the edge.
pub fn Edge.may_hide_gap(self, text: [u8], neighbor: [u8], ruler: Ruler) -> Bool {
  cut_at = ruler.seek(neighbor, @width).at
  (cut_at < neighbor.size and neighbor[..cut_at].ends_with(spaces(edge_margin + 1)))
    or (is_blank(text) and indent_size(neighbor) + ruler.tab_size >= @width)
}
