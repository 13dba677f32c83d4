// The lines that aren't rows, from any run of bytes in the input. Cores can each make one of their
// own part of a file.
import masks
import cpu/simd512
import ./sheet_line { Line }

// `number` counts the line feeds before the line.
pub data Found { number: Int, line: Line }

// The lines at its two ends may go on outside it, so they're kept as they are. With no line feed,
// all the bytes are in `head`.
pub data Excerpt { head: List<u8>, lines: List<Found>, tail: List<u8>, line_feeds: Int }

const block_size = 64

pub fn Excerpt.of(bytes: [u8]) -> Excerpt {
  first = bytes.find('\n') else return Excerpt { head: bytes, lines: [], tail: [], line_feeds: 0 }
  last = bytes.find_last('\n') else first
  var lines = List<Found>()
  line_feeds = find_lines(bytes[first..last + 1], edit lines)
  Excerpt { head: bytes[..first], lines, tail: bytes[last + 1..], line_feeds }
}

// The bytes begin and end with a line feed. Returns how many they have.
simd fn find_lines(bytes: [u8], edit lines: List<Found>) -> Int {
  simd512.enable()
  var line_feeds = 0, at = 0
  while at + block_size < bytes.size {
    block = bytes[at..at + block_size + 1]
    ends = masks.bitmask_x64(k => block[k] == '\n')

    // Nearly all lines are rows, which begin with a digit.
    var others = ends & masks.bitmask_x64(k => block[k + 1] -% '0' > 9)
    while others != 0 {
      k = masks.first_set_bit(others)
      add_line(bytes[at + k + 1..], line_feeds + (ends <<% (63 - k)).count_ones(), edit lines)
      others = masks.clear_first_set_bit(others)
    }

    line_feeds += ends.count_ones()
    at += block_size
  }

  for end in at..bytes.size {
    if bytes[end] == '\n' {
      line_feeds += 1
      add_line(bytes[end + 1..], line_feeds, edit lines)
    }
  }

  line_feeds
}

// Adds the first line of the bytes, unless it's a row or blank.
fn add_line(bytes: [u8], number: Int, edit lines: List<Found>) {
  if Line.of(bytes[..bytes.find_or_end('\n')]) is some(line) { lines.push(Found { number, line }) }
}
