// People type quote marks for inches and for "ditto", where CSV has them for quoting a cell.
import csv
import ./traces { Unusable }

// Rewrites a table as strict CSV, with the same lines. `csv.repair` can't do all of this, since it
// refuses a quote mark after a space, and doesn't tell where a quoted cell starts.
pub fn strict_csv(text: Str, separator: csv.Separator) -> Text fails Unusable {
  if not text.has('"') { return csv.repair(text, separator) }

  table = text.strip_prefix("\u{feff}") else text
  var out = "", start = 0
  while start < table.size {
    var end = end_of_quotes(table, start)
    quoted = table[start..end]
    if quoted.has(separator) and quoted.bytes.any(is_line_break) {
      fail Unusable {
        message: "Line {line_of(table, start)}: a cell starts with a quote mark, and runs on into the next row. If that’s a ditto mark, write the note out.",
      }
    }

    while end < table.size and table[end] != separator and not is_line_break(table[end]) {
      end += 1
    }

    cell = table[start..end]
    if quoted.is_empty() and cell.has('"') {
      out.add("\"{cell.replace(`"`, `""`)}\"")
    } else {
      out.add(cell)
    }

    if end < table.size { out.add(table[end..=end]) }
    start = end + 1
  }

  csv.repair(out, separator)
}

// Returns where the quoted part of the cell at `start` ends, which is at `start` if it has none.
fn end_of_quotes(table: Str, start: Size) -> Size {
  var end = start

  // A doubled quote mark closes one stretch and opens the next.
  while end < table.size and table[end] == '"' {
    end += 2 + (table[end + 1..].find('"') else return table.size)
  }

  end
}

pub fn is_line_break(byte: u8) -> Bool { byte is '\r' | '\n' }

fn line_of(table: Str, at: Size) -> Int {
  1 + table[..at].replace("\r\r\n", "\n").replace("\r\n", "\n").bytes.count(is_line_break)
}
