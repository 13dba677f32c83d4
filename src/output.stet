// The way to standard output. main.stet claims that only a Printer's pages take it.
import io

pub fn write(text: [u8]) {
  claim if succeeds { io.printed() == text }

  io.with_stdout(add => add(text))
}
