// The spans of the size that's on the table, and then its whole seam, with their lengths and
// verdicts.
import fields
import extra/data_table
import widgets/toasts
import ../rules/allowance { Side, whole_figure, whole_length }
import ../rules/seam { NotchRefusal }
import ../rules/units { to_mm }
import ../state/walker
import ../state/work
import ./allowance_fields { AllowanceFields }
import ./tones { tone_of }
import ../words

// The row after the last span is the whole seam's.
data Row { index: Size }
Row is fields.Fields

fn length_column(field: Str, label: Str) -> data_table.Column {
  data_table.column(field, label, width: 108, numeric: true, has_data: false)
}

fn add_notch(span: Size) {
  progress = walker.progress
  work.add_notch(span) catch problem {
    reason: Text = match problem {
      NotchRefusal(refusal) => words.notch_refusal(refusal, work.seam, span)
      work.Outdated(_) => "The seam has changed."
    }

    return toasts.show("No notch was added. {reason}", kind: :warning)
  }

  walker.allow_for_notch(span, progress)
}

pub view SpanTable() {
  live rows = List.filled_by(walker.spans.size + 1, index => Row { index })
  live columns = [
    data_table.column("span", "Span", cell_class: "wrap", has_data: false),
    data_table.column("intent", "Intended", width: 290, has_data: false),
    length_column("first", work.seam.first.name),
    length_column("second", work.seam.second.name),
    data_table.column("allowance", "Allowance", width: 88, numeric: true, has_data: false),
    data_table.column("verdict", "Result", cell_class: "wrap", has_data: false),
  ]
  live table = data_table.table(@rows, row => "{row.index}", @columns, is_paged: false)

  <data_table.Table table={@table} label="Spans" id="spans" class="spans">
    view cell(row, field) {
      if row.index == walker.spans.size {
        <WholeCell field={field}/>
      } else {
        <Cell index={row.index} field={field}/>
      }
    }
  </data_table.Table>
}

view Cell(index: Size, field: Str) {
  span = walker.spans.get(index) else return
  name = work.seam.span_name(index)

  match field {
    "span" => <div class="span-title">
      <span class="span-name" class.walked={index == walker.place.span}>{name}</span>
      <button class="small" aria-label="Add notch in {name}" on.click={add_notch(index)}>
        "Add notch"
      </button>
    </div>
    // A new notch puts other spans in the rows below it, which mustn't inherit half-typed text.
    "intent" => <AllowanceFields key={name} span={index} allowance={work.seam.allowances[index]}/>
    "first" => <Length index={index} side={:first}/>
    "second" => <Length index={index} side={:second}/>
    "allowance" => <span class="allowed">
      if span.intended() is some(intended) { "{to_mm(intended).abs()}" }
    </span>
    else => {
      figure = span.figure(work.seam.tolerance)
      <span class="verdict {tone_of(figure)}">{words.verdict(figure, work.seam)}</span>
    }
  }
}

view WholeCell(field: Str) {
  figure = whole_figure(walker.spans, work.seam.whole_tolerance)

  match field {
    "span" => <b class="whole-row">"Whole seam"</b>
    "first" => <WholeLength side={:first}/>
    "second" => <WholeLength side={:second}/>
    "verdict" => <span class="verdict whole {tone_of(figure)}">
      {words.verdict(figure, work.seam)}
    </span>
    else => <span class="unused"></span>
  }
}

view WholeLength(side: Side) {
  (before, after) =
    (whole_length(work.seam.walk(walker.size), side), whole_length(walker.spans, side))

  if before != after { <span class="was">"{before}"</span>" " }
  <span class="whole">"{after}"</span>
}

// During a preview, a length that would change has its present figure before it.
view Length(index: Size, side: Side) {
  span = walker.spans.get(index) else return
  after = to_mm(span.length(side))
  before = to_mm(work.seam.walk(walker.size)[index].length(side))

  if before != after { <span class="was">"{before}"</span>" " }
  <span class="{side.name}-length">"{after}"</span>
}
