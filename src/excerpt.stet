// The lines that aren't blank, from any run of bytes in the input. Cores can each make one of their
// own part of a file.
import ./sheet_line { Line }

// `number` counts the line feeds before the line.
pub data Found { number: Int, line: Line }

// The lines at its two ends may go on outside it, so they're kept as they are. With no line feed,
// all the bytes are in `head`.
pub data Excerpt { head: List<u8>, lines: List<Found>, tail: List<u8>, line_feeds: Int }

pub fn Excerpt.of(bytes: [u8]) -> Excerpt {
  first = bytes.find('\n') else return Excerpt { head: bytes, lines: [], tail: [], line_feeds: 0 }
  last = bytes.find_last('\n') else first
  var lines = List<Found>(), line_feeds = 0
  for text in bytes[first + 1..last + 1].split('\n') {
    line_feeds += 1
    if Line.of(text) is some(line) { lines.push(Found { number: line_feeds, line }) }
  }

  Excerpt { head: bytes[..first], lines, tail: bytes[last + 1..], line_feeds }
}
