// How the page words its figures.
import ./rules/allowance { Amount, Figure, Side, Span, Unit }
import ./rules/graded { GradedAllowance }
import ./rules/length_change { LengthChange }
import ./rules/seam { NotchRefusal, Refusal, Seam, Standing, min_span_to_halve }
import ./rules/units { Mm }

pub fn signed(length: Mm) -> Text {
  if length > 0 { "+{length}" } else if length < 0 { "−{length.abs()}" } else { "0.0" }
}

pub fn signed_figure(figure: Figure) -> Text { signed(figure.miss() else return "Not set") }

pub fn verdict(figure: Figure, seam: Seam) -> Text {
  match figure {
    :not_set => "Not set"
    :meets(miss) => if miss == 0 { "Meets exactly" } else { "Meets, {miss.abs()} mm apart" }
    :off(miss) => {
      longer: Side = if miss > 0 { :first } else { :second }
      "{miss.abs()} mm extra on {seam.piece(longer).name}"
    }
  }
}

pub fn intent(span: Span, seam: Seam) -> Text {
  allowance = span.allowance else return "No amount for this size"
  if allowance.handling == :flat { return "Sewn flat" }
  "{seam.piece(allowance.side).name} {allowance.handling.name} {measure(allowance.amount, allowance.unit)}"
}

// Says how a span is sewn in every size, and which sizes have no amount.
pub fn graded_intent(allowance: GradedAllowance, seam: Seam) -> Text {
  if allowance.handling == :flat { return "Sewn flat" }

  sewing = "{seam.piece(allowance.side).name} {allowance.handling.name}"
  match allowance.amounts {
    :shared(amount) => "{sewing} {measure(amount, allowance.unit)}"
    :by_size(amounts) => {
      blanks = seam.size_indexes().filter(size => amounts[size] is none)
      if blanks.is_empty() { return "{sewing} by size, in {allowance.unit.label}" }
      "{sewing} by size, in {allowance.unit.label}, and not set in {blanks.map(size => seam.sizes[size]).join(", ")}"
    }
  }
}

pub fn measure(amount: Amount, unit: Unit) -> Text {
  number = "{amount}"
  "{number.strip_suffix(".0") else number}{if unit == :mm { " " } else { "" }}{unit.label}"
}

pub fn summary(seam: Seam) -> Text {
  sizes = seam.size_indexes()
  if sizes.all(size => seam.meets(size)) { return "Every span meets, in every size" }

  (off, unset) = (sizes.filter(size => seam.is_off(size)), seam.sizes_not_set())
  if unset.is_empty() { return errors(seam, off) }

  blanks: Text = if unset is [only] {
    "{seam.sizes[only]} is not set"
  } else {
    "{unset.size} sizes are not set"
  }

  if off.is_empty() { blanks } else { "{errors(seam, off)}, and {blanks}" }
}

fn errors(seam: Seam, off: [Size]) -> Text {
  (spans, wholes) =
    (off.sum(size => seam.count_off(size)), off.count(size => seam.is_whole_off(size)))
  subject: Text = if spans == 0 {
    "The whole seam is"
  } else if wholes == 0 {
    spans.with_noun("span is", "spans are")
  } else {
    "{spans.with_noun("span")} and {wholes.with_noun("whole seam")} are"
  }

  "{subject} off, in {off.size} of {seam.sizes.size.with_noun("size")}"
}

pub table standing(of_size: Standing) -> Text {
  :meets             => "meets"
  :off(0, _)         => "whole seam off"
  :off(spans, false) => "{spans.with_noun("span")} off"
  :off(spans, true)  => "{spans.with_noun("span")} and whole seam off"
  :not_set(0)        => "not set"
  :not_set(spans)    => "not set, and {spans.with_noun("span")} off"
}

// Says why Apply asks first, given how many sizes would be "Newly off" and how many "Worse".
pub fn harm(spoiled: Int, worsened: Int) -> Text {
  var sentences = List<Text>()
  if spoiled > 0 {
    sentences.push(
      "In {spoiled.with_noun("size")}, it puts a span or the whole seam out of tolerance that meets now."
    )
  }

  if worsened > 0 {
    sentences.push("In {worsened.with_noun("size")}, it makes an error larger.")
  }

  sentences.join(" ")
}

pub fn length_change(change: LengthChange, loaded: Seam) -> Text {
  span = "{loaded.piece(change.side).name}’s {loaded.span_name(change.span)}"
  "{span} in {loaded.sizes[change.size]} goes from {change.was} to {change.now} mm. Check the unit and the direction."
}

pub fn amounts_missing(sizes: [Size], loaded: Seam) -> Text {
  names = sizes.map(size => loaded.sizes[size]).join(", ")
  "{names} will have no amount where a span is by size, and will be “Not set” until you give one."
}

pub fn amounts_lost(sizes: [Size], earlier: Seam) -> Text {
  owners = sizes.map(size => "{earlier.sizes[size]}’s")
  last = owners.size - 1
  (listed, pronoun): (Text, Str) = if last == 0 {
    (owners[0], "it")
  } else {
    ("{owners[..last].join(", ")} and {owners[last]}", "them")
  }

  "{listed} amounts by size won’t be kept, since the revision leaves {pronoun} out."
}

pub fn lock_lost(side: Side, earlier: Seam) -> Text {
  "{earlier.piece(side).name}’s lock won’t be kept, since neither piece has its name."
}

pub const settings_lost = "The allowances and tolerances won’t be kept, since the pieces or marks aren’t the same ones in the same order."

pub const corrections_lost =
  "This replaces a seam that has corrections, so export them first if you need them."

pub const new_notch = "new notch"

// Says which way a mark moves, by its neighbor or by what happens to the edge.
pub fn direction(names: [Text], mark: Size, move: Mm) -> Text {
  if move == 0 { return "stays" }
  if mark == 0 or mark == names.size - 1 {
    return if (move > 0) == (mark == 0) { "trims the edge" } else { "extends the edge" }
  }

  "toward {names[if move > 0 { mark + 1 } else { mark - 1 }]}"
}

// What one piece calls each mark. Where the names were overruled, one name can mean either end of
// the seam, so each says whose it is.
pub fn marks_of(seam: Seam, side: Side) -> List<Text> {
  if seam.second_mark_names is none { return seam.mark_names }
  seam.names_on(side).map(name => "{seam.piece(side).name}’s {name}")
}

pub fn refusal(reason: Refusal, seam: Seam) -> Text {
  names = seam.mark_names
  match reason {
    :locked => "That piece is locked."
    :not_set(size, span) => "In {seam.sizes[size]}, {seam.span_name(span)} is not set. Give it an amount before moving that size’s marks."
    :blocked(size, :too_far(mark)) =>
      "In {seam.sizes[size]}, {names[mark]} would be over a meter from where it was drafted."
    :blocked(size, :crowded(span)) => "In {seam.sizes[size]}, {names[span]} and {names[span + 1]} would cross or come within 1 mm. Notches have to stay in order."
  }
}

pub fn notch_refusal(reason: NotchRefusal, seam: Seam, span: Size) -> Text {
  name = seam.span_name(span)
  match reason {
    :locked(side) => "{seam.piece(side).name} is locked, and a notch has to go on both pieces."
    :too_short(size, side) =>
      "In {seam.sizes[size]}, {name} is under {min_span_to_halve} mm on {seam.piece(side).name}."
    :drafted_too_short(size, side) => "In {seam.sizes[size]}, {name} would have no room for one if {seam.piece(side).name} were put back."
  }
}
