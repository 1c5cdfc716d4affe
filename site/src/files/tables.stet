// What all tables have in common, as spreadsheets write and read them.
import csv
import ./quotes { strict_csv }
import ./unusable { Unusable }

// `text` is strict CSV, with the lines of the table that was given.
pub data Table { text: Text, separator: csv.Separator }

// Spreadsheets separate cells by semicolons in countries that write a decimal comma.
pub fn Table.decimal_mark(self) -> Str {
  if @separator == ';' { "," } else { "." }
}

// Finds the rows' separator, and has `read` read them. Each kind of table has its own reader, since
// only one of allowances may have short rows, or other columns that share a name.
pub fn read_table<T: Owned>(text: Str, read: fn(Table) -> T fails csv.ParseError | Unusable) -> T
    fails Unusable {
  separator = csv.guess_separator(text)
  read(Table { text: strict_csv(text, separator), separator }) catch problem {
    match problem {
      csv.ParseError(error) => fail Unusable.at(error.line, "{error.kind.message()}.")
      Unusable(unusable) => fail unusable
    }
  }
}

// Without a byte-order mark, Excel misreads names in Sinhala or Tamil.
pub fn for_spreadsheet(table: Str) -> Text { "\u{feff}{table}" }
