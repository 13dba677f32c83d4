// Feeds a file or standard input to a SheetReader. Several cores share the reading of a large file.
import cores
import io
import ./excerpt { Excerpt }
import ./sheet_reader { SheetReader }

// A core reads this many bytes of a large file at a time.
const part_size = 128 * 1024

// Reads standard input if there's no path.
pub fn read_sheets(path: Path?) -> SheetReader {
  opened = if path is some(name) { io.open(name) } else { io.open_stdin() }
  file = take opened else return read_in_order(io.stdin())
  stat = file.stat()
  if stat.kind != :file or stat.size <= part_size { return read_in_order(file.into_reader()) }

  cores.fold(
    List.filled_by(stat.size.ceil_div(part_size), part => part * part_size),
    :in_order,
    SheetReader(),
    start => {
      // It can only end early if it's being changed.
      Excerpt.of(
        file.read_exact(start, min(part_size, stat.size - start)) else fail file.error(:busy)
      )
    },
    (edit reader, take part) => reader.add(part),
  )
}

fn read_in_order(take input: io.Reader) -> SheetReader {
  var reader = SheetReader()
  while input.next() is some(bytes) { reader.add(Excerpt.of(bytes)) }
  reader
}
