// Finds the other margins and tab sizes under which a paste's old lines are lines of the file too.
// Indentation can pass for a margin and a margin for indentation, so they may be different lines.
import ./columns { Ruler, TabSize, indent_size, is_blank, spaces, usual_tab_size, without_spaces }
import ./layout { Layout }
import ./margins
import ./old_text { without_ellipsis }
import ./original { Original }
import ./rows { Row }
import ./tabs

// A shorter cell may be the last piece of a wrapped line, which starts another by chance.
const min_telling_size = 8

// `paste` has the same lines as the real one, but their blanks may have been moved.
pub data Rival { paste: List<List<u8>>, layout: Layout }

// `file` is as `found` shows it. `tab_size` is the one that was asked for, if any.
pub fn find(paste: [[u8]], found: Layout, file: Original, tab_size: TabSize?) -> List<Rival> {
  cut = found.cut(margins.clean(paste, found.margin, found.ruler)).filter(row => {
    row.mark is some(mark)
      and paste[row.number - 1].starts_with(found.margin)
      and (mark != :unmarked or (is_known(row, file) and not is_blank(row.right)))
  })

  // These have to fit under a rival too, which is much quicker to find out than all that it reads.
  known = cut.filter(row => is_known(row, file))
  telling = known.filter(row => row.mark != :unmarked or row.left.trim().size >= min_telling_size)
  first = known.first() else return []
  shared = margins.starts_of(paste[first.number - 1])
    .filter(margin => { cut.all(row => paste[row.number - 1].starts_with(margin)) })

  keeps_tabs = cut.any(row => paste[row.number - 1].trim().has('\t'))
  may_hide_tabs = not keeps_tabs and file.has_tabs()
  var rivals = List<Rival>()
  for size in sizes_to_try(found, may_hide_tabs, tab_size) {
    ruler = Ruler { ..found.ruler, tab_size: size }
    seen = if ruler == found.ruler { file } else { file.with_ruler(ruler) }
    for margin in shared {
      if (margin != found.margin or ruler != found.ruler)
          and all_fit(telling, paste, seen, line => margins.clean([line], margin, ruler)[0])
          and layout.find_with(paste, margin, seen) is some(other)
          and not (keeps_tabs and is_ruled_out_by_tabs(other, found)) {
        rivals.push(Rival { paste: paste.map(line => copy line), layout: other })
      }

      if may_hide_tabs
          and 0 < ruler.width(margin) < size
          and not (margin.all(byte => byte == ' ') and is_all_in_tabs(cut, paste, size))
          and all_fit(telling, paste, seen, line => unshifted(line, margin, ruler)) {
        lines = paste.map(line => unshifted(line, margin, ruler))
        other = layout.find_with(lines.map(line => line[..]), [], seen) else continue
        rivals.push(Rival { paste: lines, layout: other })
      }
    }
  }

  rivals
}

// A paste that still has its tabs shows which lines have them. But a margin before a tab can make
// the usual size look like a smaller one.
fn sizes_to_try(found: Layout, may_hide_tabs: Bool, tab_size: TabSize?) -> List<TabSize> {
  if tab_size is some(size) { return [size] }
  layout.common_tab_sizes.filter(size => {
    may_hide_tabs or size == usual_tab_size or size == found.ruler.tab_size
  })
}

fn is_known(row: Row, file: Original) -> Bool {
  stem = without_ellipsis(row.left)
  not stem.is_empty() and file.index.has_start(stem)
}

// Whether each row's old text starts a line of the file, if its line of the paste is cleaned so.
fn all_fit(rows: [Row], paste: [[u8]], file: Original, clean: fn([u8]) -> List<u8>) -> Bool {
  rows.all(row => {
    shown = file.ruler.expand(clean(paste[row.number - 1]))
    without_spaces(file.index.known_start(shown)).size
      >= without_spaces(without_ellipsis(row.left)).size
  })
}

// Blanks that each row's first tab made room for are just as if they had never been added.
fn is_all_in_tabs(rows: [Row], paste: [[u8]], tab_size: TabSize) -> Bool {
  rows.all(row => indent_size(paste[row.number - 1]) >= tab_size)
}

// With the wrong margin, an unchanged row has the right side start elsewhere than a tab would.
fn is_ruled_out_by_tabs(rival: Layout, found: Layout) -> Bool {
  starts_at_tab(found) and rival.indentation != :unmeasured and not starts_at_tab(rival)
}

fn starts_at_tab(found: Layout) -> Bool {
  found.gutter.right_column == found.ruler.next_tab_stop(found.gutter.mark_column + 1)
}

// If the tabs were expanded after the margin was added, the first of them made room for it. Returns
// the line as it would have been without.
fn unshifted(line: [u8], margin: [u8], ruler: Ruler) -> List<u8> {
  rest = line.strip_prefix(margin) else return margins.clean([line], margin, ruler)[0]
  room = spaces(ruler.width(margin))
  tabbed = tabs.in_every_gap(room + rest, ruler)
  ruler.expand(tabbed.strip_prefix(room) else tabbed)
}
