// Reads a table of allowances, such as a tech pack's or an exported sheet, for the seam that's
// open.
import csv
import unicode
import ../rules/allowance { Amount, Handling, Side, Unit }
import ../rules/graded { GradedAllowance }
import ../rules/names { find_name }
import ../rules/seam { Seam }
import ../rules/units { Mm }
import ./quotes { Layout }
import ./sheet { allowance_columns, intent_word, whole_seam }
import ./tables { Table, read_table }
import ./unusable { Unusable }

// One row's cells, as they were written.
data Row {
  line: Size,
  size: Text,
  from: Text,
  to: Text,
  intent: Text,
  piece: Text,
  amount: Text,
  unit: Text,
}

// What all of a span's rows have to agree on.
data Sewing { handling: Handling = :flat, side: Side = :first, unit: Unit = :percent }

// What the table has said of one span so far. `lines` has the line that gave each size.
data Found {
  sewing: Sewing,
  first_line: Size,
  amounts: List<Amount?>,
  lines: Map<Size, Size> = Map(),
}

// Returns the allowance of each span that the table names, by the span's number.
pub fn read_allowances(text: Str, seam: Seam) -> Map<Size, GradedAllowance> fails Unusable {
  read_table(text, table => allowances_in(table, seam))
}

fn allowances_in(table: Table, seam: Seam) -> Map<Size, GradedAllowance> {
  rows = read_rows(table)
  var spans = Map<Size, Found>()
  for row in rows {
    if row.intent.equals_no_case_ascii(whole_seam) { continue }

    (size, span, sewing) = (row.find_size(seam), row.find_span(seam), row.read_sewing(seam))
    amount = row.read_amount(sewing.unit, table.decimal_mark())
    blanks: List<Amount?> = List.filled(seam.sizes.size, none)
    edit found = spans.get_or_insert(span, Found { sewing, first_line: row.line, amounts: blanks })
    if found.lines.get(size) is some(earlier) {
      fail Unusable.at(
        row.line,
        "{seam.span_name(span)} in {seam.sizes[size]} was already given on line {earlier}.",
      )
    }

    if found.sewing != sewing {
      fail Unusable.at(
        row.line,
        "{seam.span_name(span)} has another intent, piece or unit on line {found.first_line}. Those are the same in every size.",
      )
    }

    found.lines[size] = row.line
    found.amounts[size] = amount
  }

  if spans.is_empty() {
    fail Unusable { message: "There are no spans under the first row." }
  }

  var allowances = Map<Size, GradedAllowance>()
  for span, found in spans { allowances[span] = found.allowance() }
  allowances
}

fn Found.allowance(self) -> GradedAllowance {
  claim result.fits(@amounts.size) and result.handling == @sewing.handling
  claim if @sewing.handling != :flat {
    result.side == @sewing.side
      and result.unit == @sewing.unit
      and every size, amount in @amounts { result.amount_in(size) == amount }
  }

  // A size that a revision adds isn't judged on an amount that the table gave for just one other.
  claim if @sewing.handling != :flat {
    (result.amounts is :shared(_))
      == (@amounts.size >= 2
        and every amount in @amounts { amount is not none and amount == @amounts[0] })
  }

  Sewing { handling, side, unit } = @sewing
  if handling == :flat { return GradedAllowance {} }

  if @amounts.size >= 2 and @amounts[0] is some(first) and @amounts.all(amount => amount == first) {
    return GradedAllowance { handling, side, amounts: :shared(first), unit }
  }

  GradedAllowance { handling, side, amounts: :by_size(@amounts), unit }
}

// The columns are found here, since a named reader would refuse two other columns of one name.
fn read_rows(table: Table) -> List<Row> {
  var reader = csv.reader(table.text, table.separator)
  _ = reader.next()
  headings = reader.row.map(cell => unicode.trim(cell).lower_ascii())
  columns = allowance_columns.map(name => find_column(headings, name, reader.line))
  layout = Layout {
    separator: table.separator,
    width: headings.size,
    used_columns: columns,
    telltale_column: find_column(headings, "intent", reader.line),
    telltale_words: Handling.all.map(handling => Text(intent_word(handling))),
  }

  var rows = List<Row>()
  while reader.next() {
    // A decimal comma would split an amount in two, and its first half would be taken.
    if reader.row.size > headings.size {
      fail Unusable.at(reader.line, "there are more cells than the first row has columns.")
    }

    layout.refuse_dittos(reader.row, reader.line)
    cells = columns.map(column => Text(unicode.trim(reader.row.get(column) else "")))
    if cells.all(cell => cell.is_empty()) { continue }
    [size, from, to, intent, piece, amount, unit] = cells else panic("there are seven columns")
    rows.push(Row { line: reader.line, size, from, to, intent, piece, amount, unit })
  }

  rows
}

fn find_column(headings: [Text], name: Text, line: Size) -> Size {
  if headings.count(heading => heading == name) > 1 {
    fail Unusable.at(line, "there’s more than one “{name}” column.")
  }

  headings.find(name) else fail Unusable.at(
    line,
    "there’s no “{name}” column. The first row must name size, from, to, intent, piece, amount and unit.",
  )
}

// The sheet puts a ' before a name that a spreadsheet would change or run, such as 007.
fn find_cell(names: [Text], cell: Str) -> Size? {
  find_name(names, csv.unescape_formula(cell)) else find_name(names, cell)
}

fn Row.find_size(self, seam: Seam) -> Size {
  find_cell(seam.sizes, @size) else fail Unusable.at(@line, "this seam has no size “{@size}”.")
}

fn Row.find_span(self, seam: Seam) -> Size {
  if find_cell(seam.mark_names, @from) is some(span)
      and find_cell(seam.mark_names, @to) == span + 1 {
    return span
  }

  fail Unusable.at(
    @line,
    "this seam has no span from “{@from}” to “{@to}”. Its marks are {seam.mark_names.join(" → ")}.",
  )
}

// A flat span needs no piece or unit, and doesn't use one that's given.
fn Row.read_sewing(self, seam: Seam) -> Sewing {
  handling = Handling.all.first_where(it => @intent.equals_no_case_ascii(intent_word(it)))
    else fail Unusable.at(@line, "the intent should be flat, gather or pull, but is “{@intent}”.")

  side = find_cell([seam.first.name, seam.second.name], @piece).map(at => Side.all[at])
  if side is none and (handling != :flat or not @piece.is_empty()) {
    fail Unusable.at(
      @line,
      "the piece should be {seam.first.name} or {seam.second.name}, but is “{@piece}”.",
    )
  }

  unit = Unit.all.first_where(it => @unit.equals_no_case_ascii(it.label))
  if unit is none and (handling != :flat or not @unit.is_empty()) {
    fail Unusable.at(@line, "the unit should be mm, % of shorter or % of longer, but is “{@unit}”.")
  }

  if handling != :flat and side is some(handled) and unit is some(chosen) {
    return Sewing { handling, side: handled, unit: chosen }
  }

  Sewing {}
}

// Returns none for a blank. A cell may have more zeros than a field takes, as in 4.50.
fn Row.read_amount(self, unit: Unit, decimal_mark: Str) -> Amount? {
  if @amount.is_empty() { return none }

  text = @amount.replace(decimal_mark, ".")
  if text.bytes.all(byte => byte is '0'..='9' | '.')
      and Mm.read(text) is some(number)
      and number.units <= unit.limit.units {
    return Amount.units(number.units)
  }

  fail Unusable.at(
    @line,
    "the amount should be from 0 to {unit.limit}, to one decimal place, but is “{@amount}”.",
  )
}
