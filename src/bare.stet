// Handles a passage that has no unchanged rows, as `diff --suppress-common-lines` prints. Its rows
// are in the file's order, but two that follow each other may be far apart in the file.
import ./doubts { Doubt }
import ./old_text { OldText }
import ./pairs { Pair }
import ./passages { Passage, is_kept, is_same_pair }

pub fn split_each(whole: [Passage], lines: [List<u8>]) -> List<Passage> {
  claim every pair: Pair {
    if is_kept(pair, whole) { is_kept(pair, result) }
  }

  var split = List<Passage>()
  for at, passage in whole {
    invariant every pair: Pair {
      if is_kept(pair, whole[..at]) { is_kept(pair, split) }
    }

    parts = split_at_gaps(passage, lines)
    prove every pair: Pair {
      if is_kept(pair, [passage]) { is_kept(pair, parts) }
    }

    split.append(parts)
  }

  split
}

// Splits such a passage where the file shows a gap, and casts doubt on each row that may or may not
// be next to its neighbor. Any other passage is returned as it is.
fn split_at_gaps(take passage: Passage, lines: [List<u8>]) -> List<Passage> {
  claim every change in (old passage).changes {
    every pair in change.pairs { is_kept(pair, result) }
  }

  is_bare = passage.changes is [only] and only.old_lines().size == passage.old_lines.size
  if not is_bare or passage.old_lines.is_empty() { return [passage] }
  known = known_places(passage.old_lines, lines) else return [passage]

  // The file's ends stand in for the old lines before the first and after the last.
  bounds: List<Int?> = [some(-1)] + known + [some(lines.size)]
  var runs: List<List<Pair>> = [[]], old_count = 0
  for done, each in passage.changes[0].pairs {
    invariant every earlier in passage.changes[0].pairs[..done] {
      any run in runs {
        any later in run { is_same_pair(later, earlier) }
      }
    }

    var pair = each
    (above, below) = (bounds[old_count], bounds[old_count + 1])
    are_adjacent = above is some(line) and below == line + 1
    if pair.has_old()
        and old_count > 0
        and above is not none
        and below is not none
        and not are_adjacent {
      runs.push([])
    }

    is_in_doubt = if pair.has_old() { below is none } else { not are_adjacent }
    if is_in_doubt and passage.changes[0].pairs.size > 1 {
      pair.doubts.push(Doubt { line: pair.first_line, flaw: :may_be_apart })
    }

    if pair.has_old() { old_count += 1 }
    runs[runs.size - 1].push(pair)
  }

  runs.map(run => passages.passage_of(run))
}

// For each old line, returns the only line of the file that it can be if they're all in order, or
// none if there are several. Returns none if they don't fit in order at all.
fn known_places(run: [OldText], lines: [List<u8>]) -> List<Int?>? {
  var known = List<Int?>(), start = 0, end = lines.size
  for text in run {
    earliest = start + try lines[start..].find_where(line => text.fits(line))
    known.push(earliest)
    start = earliest + 1
  }

  for at, text in reverse run {
    end = lines[..end].find_last_where(line => text.fits(line)) else panic("the run fits in order")
    if known[at] != end { known[at] = none }
  }

  known
}
