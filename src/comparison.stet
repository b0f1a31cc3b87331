// Reads a paste, in the way that the original file and the answered places make likeliest.
import ./columns { Ruler, TabSize, usual_tab_size }
import ./layout
import ./original { Original }
import ./readings { Reading }
import ./rivals { Rivals }

pub data Comparison { reading: Reading, rivals: Rivals }

// Returns none if the paste has no change marked in a gutter, or in a row that was broken before
// it. `answered` has the places that were named, by a change's line in the paste.
pub fn read_paste(
  paste: [u8],
  contents: [u8],
  tab_size: TabSize?,
  answered: Map<Int, Int>,
) -> Comparison? {
  claim if result is some(compared) {
    compared.reading.file.lines.flat_map(line => line) == contents
  }

  lines = paste.lines()
  file = Original.new(contents, Ruler { tab_size: tab_size else usual_tab_size })
  best = layout.find(lines, file, tab_size)
  likeliest = try readings.read_as(best, lines, file)
  (reading, others) = rivals.choose(likeliest, lines, tab_size, answered)
  Comparison { reading, rivals: others }
}
