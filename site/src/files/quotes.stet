// People type quote marks for inches and for "ditto", where CSV has them for quoting a cell.
import csv
import unicode
import ./unusable { Unusable }

// Rewrites a table as strict CSV, with the same lines. `csv.repair` can't do all of this, since it
// refuses a quote mark after a space, and doesn't tell where a quoted cell starts.
pub fn strict_csv(text: Str, separator: csv.Separator) -> Text fails Unusable {
  if not text.has('"') { return csv.repair(text, separator) }

  table = text.strip_prefix("\u{feff}") else text
  var out = "", start = 0
  while start < table.size {
    var end = end_of_quotes(table, start)
    quoted = table[start..end]
    if quoted.has(separator) and quoted.bytes.any(is_line_break) {
      fail Unusable.at(
        line_of(table, start),
        "a cell starts with a quote mark, and runs on into the next row. If that’s a ditto mark, write the note out.",
      )
    }

    while end < table.size and table[end] != separator and not is_line_break(table[end]) {
      end += 1
    }

    cell = table[start..end]
    if quoted.is_empty() and cell.has('"') {
      out.add("\"{cell.replace(`"`, `""`)}\"")
    } else {
      out.add(cell)
    }

    if end < table.size { out.add(table[end..=end]) }
    start = end + 1
  }

  csv.repair(out, separator)
}

// Returns where the quoted part of the cell at `start` ends, which is at `start` if it has none.
fn end_of_quotes(table: Str, start: Size) -> Size {
  var end = start

  // A doubled quote mark closes one stretch and opens the next.
  while end < table.size and table[end] == '"' {
    end += 2 + (table[end + 1..].find('"') else return table.size)
  }

  end
}

fn is_line_break(byte: u8) -> Bool { byte is '\r' | '\n' }

fn line_of(table: Str, at: Size) -> Int {
  1 + table[..at].replace("\r\r\n", "\n").replace("\r\n", "\n").bytes.count(is_line_break)
}

// Other pairs of ditto marks leave a row with the wrong number of cells. A table that allows short
// rows can't go by that, and has to say what its rows look like: each has up to `width` cells, and
// one of the telltale words in the telltale column.
pub data Layout {
  separator: csv.Separator,
  width: Size,
  used_columns: List<Size>,
  telltale_column: Size,
  telltale_words: List<Text>,
}

pub fn Layout.refuse_dittos(self, cells: [Text], line: Size) fails Unusable {
  if @has_joined_cells(cells) {
    fail Unusable.at(line, "two quote marks join several cells. Write the notes out.")
  }

  if @has_joined_row(cells) {
    fail Unusable.at(line, "two quote marks join this row to the next. Write the notes out.")
  }
}

// Two ditto marks in a row make one cell of all that's between them, and shift what follows.
fn Layout.has_joined_cells(self, cells: [Text]) -> Bool {
  cells.size < @width
    and cells.find_where(cell => cell.bytes.first() == @separator) is some(ditto)
    and @used_columns.any(column => column > ditto)
}

// Ditto marks at the end of one row and the start of the next make a cell of the line break. If
// both rows are short, the only sign is a telltale word where the second row would have its own.
fn Layout.has_joined_row(self, cells: [Text]) -> Bool {
  for start in 1..cells.size - @telltale_column {
    word = unicode.trim(cells[start + @telltale_column])
    if cells[start].bytes.any(is_line_break)
        and @telltale_words.any(it => word.equals_no_case_ascii(it)) {
      return true
    }
  }

  false
}
