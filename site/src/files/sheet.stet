// The sheet, which records how every span of every size is meant to be sewn, and how it measures.
import csv
import ../rules/allowance { Figure, Handling, Side, Span, whole_figure, whole_length }
import ../rules/seam { Seam }
import ../rules/units { Mm, to_mm }
import ./tables { for_spreadsheet }

// These come first, and are all that it takes to load the allowances again.
pub const allowance_columns: List<Text> = [
  "size", "from", "to", "intent", "piece", "amount", "unit",
]

const figure_columns: List<Text> = [
  "first_mm", "second_mm", "allowance_mm", "left_mm", "tolerance_mm", "result",
]

pub const whole_seam = "whole seam"

pub table intent_word(handling: Handling) -> Str {
  :flat     => "flat"
  :gathered => "gather"
  :pulled   => "pull"
}

pub fn sheet_table(seam: Seam) -> Text {
  var out = csv.Writer.for_people(',', [:words, :words, :words, :words, :words])
  out.write_row(allowance_columns + figure_columns)
  for size in 0..seam.sizes.size {
    spans = seam.walk(size)
    for i, span in spans { out.write_row(span_row(seam, size, i, span)) }
    out.write_row(whole_row(seam, size, spans))
  }

  for_spreadsheet(out.take_text())
}

fn span_row(seam: Seam, size: Size, index: Size, span: Span) -> List<Text> {
  allowance = seam.allowances[index]
  names: List<Text> = [
    seam.sizes[size],
    seam.mark_names[index],
    seam.mark_names[index + 1],
    intent_word(allowance.handling),
  ]
  setting: List<Text> = if allowance.handling == :flat {
    ["", "", ""]
  } else {
    amount: Text = if allowance.amount_in(size) is some(given) { "{given}" } else { "" }
    [seam.piece(allowance.side).name, amount, allowance.unit.label]
  }

  figure = span.figure(seam.tolerance)
  names + setting + lengths([span]) + [
    cell(span.intended().map(length => to_mm(length).abs())),
    cell(figure.miss()),
    cell(seam.tolerance),
    result_word(figure),
  ]
}

fn whole_row(seam: Seam, size: Size, spans: [Span]) -> List<Text> {
  names: List<Text> = [
    seam.sizes[size],
    seam.mark_names[0],
    seam.mark_names[spans.size],
    whole_seam,
    "",
    "",
    "",
  ]

  figure = whole_figure(spans, seam.whole_tolerance)
  names
    + lengths(spans)
    + ["", cell(figure.miss()), cell(seam.whole_tolerance), result_word(figure)]
}

fn lengths(spans: [Span]) -> List<Text> { Side.all.map(side => cell(whole_length(spans, side))) }

// A spreadsheet wouldn't read the page's − as a minus, so numbers are written plainly.
fn cell(number: Mm?) -> Text { "{number else return ""}" }

table result_word(figure: Figure) -> Str {
  :meets(_) => "meets"
  :off(_)   => "off"
  :not_set  => "not set"
}
