// Mistakes that can be drawn, and made in a copy of some sheets.
import ./tool { is_row }

// What a copyist can do to a row. Each number is taken modulo the choices that there are.
pub type Slip =
  | change(row: u8, at: u8, letter: u8)
  | insert(row: u8, at: u8, letter: u8)
  | erase(row: u8, at: u8)
  | cut_short(row: u8, at: u8)
  | add_words(row: u8, choice: u8)
  | drop(row: u8, count: u8)
  | repeat(row: u8, to: u8)
  | move(row: u8, to: u8)

// A row's first digit is left alone, so that it stays a row.
pub fn Slip.make(self, edit lines: List<Text>) {
  rows = List.filled_by(lines.size, at => at).filter(at => is_row(lines[at]))
  if rows.is_empty() { return }

  (:change(row, _, _)
    | :insert(row, _, _)
    | :erase(row, _)
    | :cut_short(row, _)
    | :add_words(row, _)
    | :drop(row, _)
    | :repeat(row, _)
    | :move(row, _)) = self
  number = rows[row % rows.size]
  line = copy lines[number]
  match self {
    :change(_, at, letter) => lines[number] = spliced(line, at, 1, stroke(letter))
    :insert(_, at, letter) => lines[number] = spliced(line, at, 0, stroke(letter))
    :erase(_, at) => lines[number] = spliced(line, at, 1, "")
    :cut_short(_, at) => lines[number] = spliced(line, at, line.size, "")
    :add_words(_, choice) => lines[number].add([":00", " the day before", " *", " \r"][choice % 4])
    :drop(_, count) => for at in rows[row % rows.size..].first_items(1 + count % 8) {
      lines[at] = ""
    }
    :repeat(_, to) => lines.insert(to % (lines.size + 1), line)
    :move(_, to) => {
      _ = lines.remove(number)
      lines.insert(to % (lines.size + 1), line)
    }
  }
}

fn stroke(letter: u8) -> Text { "{Char("0123456789:- \t+)n"[letter % 17])}" }

fn spliced(line: Str, at: u8, lost: Size, added: Str) -> Text {
  start = 1 + at % line.size
  "{line[..start]}{added}{line[min(start + lost, line.size)..]}"
}
