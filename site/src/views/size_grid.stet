// Every span in every size at once, which shows whether an error is in one size or in the grade.
import fields
import extra/data_table
import ../rules/allowance { whole_figure }
import ../state/fitting
import ../state/walker
import ../state/work
import ../words { signed_figure }
import ./tones { tone_of }

data Row { index: Size, name: Text }
Row is fields.Fields

pub view SizeGrid() {
  live rows = work.seam.size_indexes().map(index => Row { index, name: work.seam.sizes[index] })

  // A span's column has the span's number as its field.
  live span_columns = List.filled_by(work.seam.span_count(), span => {
    data_table.column("{span}", work.seam.span_name(span), numeric: true, has_data: false)
  })

  live columns = [data_table.column("name", "Size", sortable: false, width: 88)]
    + @span_columns
    + [data_table.column("whole", "Whole seam", numeric: true, has_data: false)]
  live table = data_table.table(@rows, row => row.name, @columns, is_paged: false)

  <section class="sheet" aria-labelledby="grid-title">
    <header>
      <h2 id="grid-title">"Every size"</h2>
      <p>
        "Millimeters left after the allowance: + is extra on "
        <b class="first">{work.seam.first.name}</b>
        ", and − is extra on "
        <b class="second">{work.seam.second.name}</b>
        "."
      </p>
    </header>
    <data_table.Table table={@table} label="Every size" id="grid" class="pin-first" cards={false}>
      view cell(row, field) {
        if field == "name" {
          <b>{row.name}</b>
        } else if field.to_int() is some(span) {
          <Miss size={row.index} index={span}/>
        } else {
          <WholeSeam size={row.index}/>
        }
      }
    </data_table.Table>
  </section>
}

view Miss(size: Size, index: Size) {
  if size >= work.seam.sizes.size { return }

  span = fitting.shown.walk(size).get(index) else return

  before = work.seam.walk(size)[index].figure(work.seam.tolerance)
  after = span.figure(work.seam.tolerance)

  <button
    class="plain miss {tone_of(after)}"
    aria-label="{work.seam.sizes[size]}, {work.seam.span_name(index)}: {words.verdict(after, work.seam)}"
    aria-current={size == walker.size and index == walker.place.span}
    on.click={
      walker.choose_size(size)
      walker.go_to(F64(index + 1))
      Window.scroll_into_view("sizes")
    }
  >
    if before != after { <span class="was">{signed_figure(before)}</span> }
    <span class="now">{signed_figure(after)}</span>
  </button>
}

view WholeSeam(size: Size) {
  if size >= work.seam.sizes.size { return }

  before = whole_figure(work.seam.walk(size), work.seam.whole_tolerance)
  after = whole_figure(fitting.shown.walk(size), work.seam.whole_tolerance)

  <span class="miss {tone_of(after)}">
    if before != after { <span class="was">{signed_figure(before)}</span> }
    <span class="whole">{signed_figure(after)}</span>
    if after is :off(_) { <span class="sr-only">" off"</span> }
  </span>
}
