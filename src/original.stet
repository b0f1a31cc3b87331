// The maintainer's file, and what a comparison would show of it.
import ./columns { Ruler, spaces, without_spaces }

pub data Original {
  ruler: Ruler,
  lines: List<List<u8>>,  // exact, with their line endings
  shown: List<List<u8>>,  // what's visible of each line
  index: Index,           // of `shown`
  // The same without spaces, which a wrap or a slip may change. Every ruler shares it.
  squeezed: Frozen<Index>,
}

pub fn Original.new(contents: [u8], ruler: Ruler) -> Original {
  claim result.lines.flat_map(line => line) == contents
  claim result.shown.size == result.lines.size
  claim every at, line in result.lines { result.shown[at] == ruler.visible(without_ending(line)) }

  lines = contents.split_inclusive('\n').map(line => copy line)
  prove lines == contents.split_inclusive('\n')
  shown = lines.map(line => ruler.visible(without_ending(line)))
  squeezed = Frozen.of(Index.new(shown.map(line => without_spaces(line))))
  Original { ruler, lines, shown, index: Index.new(shown), squeezed }
}

// Shows the same lines as a tool with this ruler would.
pub fn Original.set_ruler(edit self, ruler: Ruler) {
  claim @lines == old @lines
  claim if ruler == old @ruler {
    @shown == old @shown
  } else {
    @shown.size == @lines.size
      and every at, line in @lines { @shown[at] == ruler.visible(without_ending(line)) }
  }

  if ruler == @ruler { return }
  @ruler = ruler
  @shown = @lines.map(line => ruler.visible(without_ending(line)))
  @index = Index.new(@shown)
}

pub fn Original.has_tabs(self) -> Bool { @lines.any(line => line.has('\t')) }

// Whether a side of this width would show some line, whole or clipped, as just this cell.
pub fn Original.could_show(self, cell: [u8], side_width: Int) -> Bool {
  room = max(side_width - @ruler.width(cell), 0)
  @index.has(cell) or @index.has_start(cell.list() + spaces(room))
}

pub fn Original.words(self) -> Set<List<u8>> {
  Set.of(@shown.flat_map(line => line.words().map(word => copy word)))
}

// Returns what each line starts with that the next one does too, all without their spaces.
pub fn Original.repeated_starts(self) -> Index {
  squeezed = @shown.map(line => without_spaces(line))
  var starts = List<List<u8>>()
  for at in 1..squeezed.size { starts.push(squeezed[at - 1].common_prefix(squeezed[at])) }
  Index.new(starts)
}

// Returns CR LF, LF, or nothing for a last line that has no newline.
pub fn ending(line: [u8]) -> [u8] { line[without_ending(line).size..] }

pub fn without_ending(line: [u8]) -> [u8] {
  line.strip_suffix("\r\n") else line.strip_suffix("\n") else line
}

// Answers quickly whether some text is a line, or the start of one.
pub type Index { sorted: List<List<u8>> }

pub fn Index.new(lines: [List<u8>]) -> Index { Index { sorted: lines.sorted() } }

pub fn Index.has(self, text: [u8]) -> Bool { @first_from(text) is some(line) and line == text }

pub fn Index.has_start(self, text: [u8]) -> Bool {
  @first_from(text) is some(line) and line.starts_with(text)
}

pub fn Index.has_start_once(self, text: [u8]) -> Bool {
  nearest = @sorted[@sorted.partition_point(line => line.less(text))..].first_items(2)
  nearest.count(line => line.starts_with(text)) == 1
}

// Whether the text starts a line, and no line ends where it does.
pub fn Index.has_only_start(self, text: [u8]) -> Bool { @has_start(text) and not @has(text) }

// Returns the longest start of the text that also starts a line.
pub fn Index.known_start(self, text: [u8]) -> [u8] {
  from text

  after = @sorted.partition_point(line => line.less(text))
  closest = @sorted[max(after - 1, 0)..].first_items(2)
  text[..closest.map(line => line.common_prefix(text).size).max() else 0]
}

fn Index.first_from(self, text: [u8]) -> read List<u8>? {
  @sorted.get(@sorted.partition_point(line => line.less(text)))
}

test "a file's lines are kept exactly, and shown without tabs or endings" {
  original = Original.new("\ta \r\n\nb", Ruler { tab_size: 4 })
  expect original.lines.map(line => line.utf8_lossy()) == ["\ta \r\n", "\n", "b"]
  expect original.shown.map(line => line.utf8_lossy()) == ["    a", "", "b"]
  expect original.lines.map(line => ending(line).utf8_lossy()) == ["\r\n", "\n", ""]
}

test "a file with another ruler is as if it had been read with it" (words: List<Text>) {
  (contents, ruler) = (words.join("\t \n\t"), Ruler { tab_size: each(2, 8) })
  var file = Original.new(contents, Ruler {})
  file.set_ruler(ruler)
  expect file == Original.new(contents, ruler)
}

test "an index agrees with a search of every line" (lines: List<List<u8>>, text: List<u8>) {
  index = Index.new(lines)
  for sought in lines.map(line => copy line.first_items(1)) + lines + [text] {
    expect index.has(sought) == lines.has(sought)
    expect index.has_start(sought) == lines.any(line => line.starts_with(sought))
    expect index.has_start_once(sought) == (lines.count(line => line.starts_with(sought)) == 1)
    expect index.known_start(sought).size
      == (lines.map(line => line.common_prefix(sought).size).max() else 0)
  }
}
