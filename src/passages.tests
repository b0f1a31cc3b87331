import ./columns { Ruler }
import ./rows

// Makes an item of each character: a mark, = if it's unchanged, _ for a blank line, p or ?.
fn passages_of(kinds: Str) -> List<Passage> {
  split(List.filled_by(kinds.size, at => match kinds[at] {
    'p' => Item.prose
    '?' => Item.damaged(at + 1)
    kind => Item.pair(Pair {
      first_line: at + 1,
      last_line: at + 1,
      mark: rows.mark_of(kind) else :unmarked,
      before: OldText.new(if kind is '_' | '>' { "" } else { "text" }, Ruler {}, 10),
      after: [],
    })
  }))
}

test "prose parts passages, and unchanged rows part changes" {
  found = passages_of("p__=|>_<=_p==p>")
  expect found.map(each => each.old_lines.size) == [5, 0]
  expect found[0].changes.map(change => (change.offset, change.pairs.size)) == [(1, 2), (3, 1)]
}

test "damage casts doubt on the changes that it touches" {
  changes = passages_of("|=|?<=|").flat_map(each => each.changes)
  expect changes.map(change => change.pairs[0].doubts.map(doubt => doubt.line))
    == [[], [4], [4], []]
}

test "every marked pair is in one change, in order" (choices: List<u8>) {
  kinds = choices.map(choice => "{Char("p?=_|<>"[choice % 7])}").join("")
  changes = passages_of(kinds).flat_map(each => each.changes)
  expect changes.flat_map(change => change.pairs.map(pair => pair.first_line))
    == List.filled_by(kinds.size, at => at + 1).filter(line => "|<>".has(kinds[line - 1]))
}
