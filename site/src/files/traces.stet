// Reads a table of points into traces, each of which is one piece's stitching line in one size.
import csv
import unicode
import ../rules/line { Coordinate, Point, max_coordinate }
import ./tables { Table, read_table }
import ./unusable { Unusable }

pub const column_names: List<Text> = ["piece", "size", "x", "y", "notch"]

// Some CAD systems fill the notch column of every row, and these mean that there isn't one.
const not_a_notch: List<Text> = ["no", "false", "none", "null", "nan", "n/a", "-", "–", "—"]

pub table FileUnit | label: Str    | microns: F64 {
  mm               | "Millimeters" | 1000.0
  cm               | "Centimeters" | 10_000.0
  inch             | "Inches"      | 25_400.0
}

// `labels` has each point's notch, or "" if it has none.
pub data Trace { piece: Text, size: Text, points: List<Point> = [], labels: List<Text> = [] }

pub fn Trace.title(self) -> Text { "{@piece} in size {@size}" }

// Whether the trace is the same rows over again, as when they were pasted twice.
pub fn Trace.is_repeated(self) -> Bool {
  count = @points.size
  for period in 2..=count / 2 {
    if count % period != 0 { continue }
    if @points[period..] == @points[..count - period]
        and @labels[period..] == @labels[..count - period] {
      return true
    }
  }

  false
}

// A trace's rows needn't be together, since graded tables often list each point in every size.
pub fn read_traces(text: Str, unit: FileUnit) -> List<Trace> fails Unusable {
  read_table(text, table => traces_in(table, unit))
}

fn traces_in(table: Table, unit: FileUnit) -> List<Trace> {
  var reader = csv.named_reader(table.text, table.separator)
  reader.rename_columns(name => name.trim().lower_ascii())
  if column_names.first_where(name => not reader.names.has(name)) is some(missing) {
    fail Unusable {
      message: "There's no “{missing}” column. The first row must name piece, size, x, y and notch.",
    }
  }

  decimal_mark = table.decimal_mark()
  var traces = Map<(Text, Text), Trace>()
  while reader.next() {
    if reader.row.all(cell => cell.is_blank()) { continue }
    (piece, size) = (name_in(reader, "piece"), name_in(reader, "size"))
    edit trace = traces.get_or_insert((piece, size), Trace { piece, size })
    trace.points.push(Point {
      x: coordinate_in(reader, "x", unit, decimal_mark),
      y: coordinate_in(reader, "y", unit, decimal_mark),
    })

    label = cell_in(reader, "notch")
    trace.labels.push(if not_a_notch.has(label.lower_ascii()) { "" } else { label })
  }

  if traces.is_empty() {
    fail Unusable { message: "There are no points under the first row." }
  }

  without_fillers(traces.values())
}

// A 0 or an N may mean that there's no notch, or may be a notch's name. The rest of the column
// tells which.
fn without_fillers(take traces: List<Trace>) -> List<Trace> {
  counts_from_zero = traces.all(trace => trace.labels.count(is_zero) <= 1)
    and traces.any(trace => trace.labels.any(is_zero) and trace.labels.has(""))

  column = traces.flat_map(trace => trace.labels.map(label => label.lower_ascii()))
  is_y_or_n = column.all(cell => cell is "" | "y" | "n") and (column.has("y") or not column.has(""))

  for edit trace in traces {
    for edit label in trace.labels {
      if (is_zero(label) and not counts_from_zero) or (label is "n" | "N" and is_y_or_n) {
        label.clear()
      }
    }
  }

  traces
}

fn is_zero(label: Text) -> Bool { label.to_float() == 0.0 }

fn cell_in(reader: csv.Reader, column: Str) -> Text {
  unicode.trim(reader.get(column) else panic("the columns were checked"))
}

fn name_in(reader: csv.Reader, column: Str) -> Text {
  name = cell_in(reader, column)
  if name.is_empty() {
    fail Unusable { message: "Line {reader.line} doesn't name its {column}." }
  }

  name
}

fn coordinate_in(reader: csv.Reader, column: Str, unit: FileUnit, decimal_mark: Str) -> Coordinate {
  cell = cell_in(reader, column)
  number = cell.replace(decimal_mark, ".").to_float()
    else fail Unusable.at(reader.line, "{column} should be a number, but is “{cell}”.")

  (number * unit.microns).round().to_int(-max_coordinate, max_coordinate)
    else fail Unusable.at(reader.line, "{column} is over 10 m from zero. Check the unit.")
}
