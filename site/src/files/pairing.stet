// Finds each piece's line in each size, and turns it so that its marks meet their namesakes.
import ./traces { Trace }
import ./unusable { Unusable }

// A trace that has enough points to be sewn along.
pub type Line = Trace where it.points.size >= 2 and it.labels.size == it.points.size

fn turned(line: Line) -> Line {
  claim result.piece == line.piece and result.size == line.size
  claim result.points == line.points.reversed() and result.labels == line.labels.reversed()

  Trace { ..line, points: line.points.reversed(), labels: line.labels.reversed() }
}

pub spec fn is_either_way(line: Line, other: Line) -> Bool {
  opaque
  line == other or line == turned(other)
}

// The first and last points are always marks, whether or not they have labels.
pub fn marked_points(line: Line) -> List<Size> {
  spec last = line.points.size - 1
  claim every i in 0..=last {
    result.has(i) == (i == 0 or i == last or line.labels[i] != "")
  }

  claim every index in result { index <= last }
  claim every k in 1..result.size { result[k - 1] < result[k] }
  claim result.size >= 2 and result[0] == 0 and result[result.size - 1] == last

  var marked: List<Size> = [0]
  for i in 1..line.points.size - 1 {
    if not line.labels[i].is_empty() { marked.push(i) }
  }

  marked.push(line.points.size - 1)
  marked
}

pub fn mark_labels(line: Line) -> List<Text> {
  claim result.size == marked_points(line).size
  claim every k, index in marked_points(line) { result[k] == line.labels[index] }

  marked_points(line).map(i => line.labels[i])
}

fn notch_labels(line: Line) -> List<Text> {
  labels = mark_labels(line)
  labels[1..labels.size - 1]
}

// Whether two lines have as many notches, and each has the same name as the one that it meets.
pub spec fn notches_meet(line: Line, other: Line) -> Bool {
  (mine, theirs) = (marked_points(line), marked_points(other))
  mine.size == theirs.size and every k in 1..mine.size - 1 {
    line.labels[mine[k]].lower_ascii() == other.labels[theirs[k]].lower_ascii()
  }
}

fn notches_fit(line: Line, other: Line) -> Bool {
  claim result == notches_meet(line, other)

  (labels, others) = (mark_labels(line), mark_labels(other))
  if labels.size != others.size { return false }
  for k in 1..labels.size - 1 {
    if labels[k].lower_ascii() != others[k].lower_ascii() { return false }
  }

  true
}

// Whether an end meets one of the same name, and no end meets one of another.
spec fn ends_meet(line: Line, other: Line) -> Bool {
  (start, other_start) = (line.labels[0].lower_ascii(), other.labels[0].lower_ascii())
  end = line.labels[line.labels.size - 1].lower_ascii()
  other_end = other.labels[other.labels.size - 1].lower_ascii()
  (start == other_start and start != "" and (end == other_end or end == "" or other_end == ""))
    or (end == other_end and end != "" and (start == "" or other_start == ""))
}

// The labels of a line's first and last points.
data Ends { start: Text, end: Text }

fn ends_of(line: Line) -> Ends {
  Ends { start: line.labels[0], end: line.labels[line.labels.size - 1] }
}

fn ends_fit(line: Line, other: Ends) -> Bool {
  mine = ends_of(line)
  (starts, ends) = (are_namesakes(mine.start, other.start), are_namesakes(mine.end, other.end))
  (starts == true or ends == true) and starts != false and ends != false
}

// Returns none if either has no name.
fn are_namesakes(label: Str, other: Str) -> Bool? {
  if label.is_empty() or other.is_empty() { return none }
  label.lower_ascii() == other.lower_ascii()
}

// Whether the notches meet their namesakes, and so do the ends, if they would the other way round.
pub spec fn is_paired_with(line: Line, other: Line) -> Bool {
  notches_meet(line, other)
    and if notches_meet(turned(line), other) and ends_meet(turned(line), other) {
      ends_meet(line, other)
    }
}

// `is_sure` says that names settled which way the line runs.
data Aligned { line: Line, is_sure: Bool }

// Turns a line, if need be, to run the same way as `partner`. If the notches' names read the same
// both ways, the ends' names decide, against the partner or else against `others`.
fn align(line: Line, partner: Line, others: [Ends], turns_if_unsure: Bool) -> Aligned {
  spec meets_forward = notches_meet(line, partner)
  spec meets_backward = notches_meet(turned(line), partner)
  claim succeeds == (meets_forward or meets_backward)
  claim if succeeds {
    is_either_way(result.line, line) and is_paired_with(result.line, partner)
  }

  // The technician's word only counts where the names don't tell.
  spec is_told_backward = fits_better(turned(line), line, partner, others)
  claim if succeeds { result.is_sure == (is_told_backward is not none) }
  claim if succeeds {
    result.line == if is_told_backward else turns_if_unsure { turned(line) } else { line }
  }

  claim if succeeds and meets_forward != meets_backward { result.is_sure }

  backward = turned(line)
  if not notches_fit(line, partner) and not notches_fit(backward, partner) {
    fail Unusable {
      message: "Notches must pair one to one, in order. {describe_notches(partner)}, but {describe_notches(line)}.",
    }
  }

  is_backward = fits_better(backward, line, partner, others)
  Aligned {
    line: if is_backward else turns_if_unsure { backward } else { line },
    is_sure: is_backward is not none,
  }
}

// Returns none if the names don't tell.
fn fits_better(line: Line, rival: Line, partner: Line, others: [Ends]) -> Bool? {
  fits = notches_fit(line, partner)
  if fits != notches_fit(rival, partner) { return fits }

  guides = [ends_of(partner)] + others
  ends_fit(line, try guides.first_where(it => ends_fit(line, it) != ends_fit(rival, it)))
}

// Where the names tell, it makes no difference which end a line is listed from, or what the
// technician says of it.
pub proof fn listing_is_ignored(
  line: Line,
  partner: Line,
  others: [Ends],
  turns: Bool,
  turns_again: Bool,
) {
  claim if align(line, partner, others, turns) returns aligned {
    if aligned.is_sure { align(turned(line), partner, others, turns_again) == aligned }
  }

  prove turned(turned(line)) == line
}

fn describe_notches(line: Line) -> Text {
  labels = notch_labels(line)
  if labels.is_empty() { return "{line.title()} has none" }
  "{line.title()} has {labels.size} ({labels.join(", ")})"
}

// `first` and `second` have each piece's line in each size, and they all run the same way.
// `is_direction_known` says that the names settled which end meets which, in every size, and
// `is_overruled` that the second piece has then been turned against them.
pub type Pairing {
  pub readonly first: List<Line>,
  pub readonly second: List<Line>,
  pub readonly is_direction_known: Bool,
  pub readonly is_overruled: Bool = false,
}
  claim @first.size >= 1 and @second.size == @first.size and @first[0].piece != @second[0].piece
  // Each size comes once, and runs the same way as the first, so an allowance is on the same span.
  claim every i in 0..@first.size {
    every j in 0..i { @first[j].size != @first[i].size }
  }
  claim every line in @first {
    line.piece == @first[0].piece and is_paired_with(line, @first[0])
  }
  claim every i, line in @second {
    line.piece == @second[0].piece
      and line.size == @first[i].size
      and is_paired_with(if @is_overruled { turned(line) } else { line }, @first[i])
  }

// The first line sets the direction of the seam. `turns_second` says that the second piece runs the
// other way, and only counts where the names don't tell.
pub fn Pairing.new(lines: [Line], turns_second: Bool) -> Pairing fails Unusable {
  // No line is made up, and none is left out.
  claim if succeeds {
    every paired in result.first + result.second {
      any line in lines { is_either_way(paired, line) }
    }
  }

  claim if succeeds {
    every line in lines {
      any k in 0..result.first.size {
        is_either_way(result.first[k], line) or is_either_way(result.second[k], line)
      }
    }
  }

  names = distinct(lines.map(line => line.piece))
  [first_name, second_name] = names else fail Unusable {
    message: "A seam needs two pieces, and this has {names.size}: {names.join(", ")}.",
  }

  sizes = distinct(lines.map(line => line.size))
  model = find(lines, first_name, sizes[0])
  var first: List<Line> = [model], seen: List<Ends> = [ends_of(model)]
  for i in 1..sizes.size {
    invariant first.size == i and first[0] == model
    invariant every k, paired in first { stands_for(paired, lines, first_name, sizes[k]) }

    aligned = align(find(lines, first_name, sizes[i]), model, seen, turns_if_unsure: false)
    seen.push(ends_of(aligned.line))
    first.push(aligned.line)
  }

  var second = List<Line>(), is_direction_known = true
  for i, size in sizes {
    invariant second.size == i
    invariant every k, paired in second { stands_for(paired, lines, second_name, sizes[k]) }

    aligned = align(find(lines, second_name, size), first[i], seen, turns_if_unsure: turns_second)
    if not aligned.is_sure { is_direction_known = false }
    seen.push(ends_of(aligned.line))
    second.push(aligned.line)
  }

  proof none_is_left_out(lines, sizes, first, second, first_name, second_name)
  Pairing { first, second, is_direction_known }
}

// Turns the second piece round in every size, so that its marks pair by their order alone.
pub fn Pairing.overrule(edit self) {
  require not @is_overruled
  claim @is_overruled and @first == old @first and @second.size == old @second.size
  claim every i, line in @second { line == turned(old @second[i]) }

  @second = @second.map(line => turned(line))
  @is_overruled = true
}

// The notches set a line's direction, so its ends' names can come out the wrong way round. This
// describes the first end that has a name of the seam's other end, which is called `start` or
// `end`.
pub fn Pairing.crossed_end(self, start: Str, end: Str) -> Text? {
  var seen: List<Ends> = [Ends { start, end }]
  for line in @first + @second {
    mine = ends_of(line)

    // A closed line, such as a leg opening, has one name for both of its ends.
    if are_namesakes(mine.start, mine.end) == true { continue }

    if seen.any(other => are_namesakes(mine.start, other.end) == true) {
      return describe_crossing(line, mine.start, start)
    }

    if seen.any(other => are_namesakes(mine.end, other.start) == true) {
      return describe_crossing(line, mine.end, end)
    }

    seen.push(mine)
  }

  none
}

fn describe_crossing(line: Line, label: Str, called: Str) -> Text {
  "{line.title()} would have its “{label}” at the end of the seam that’s called “{called}”. Check the names of its notches and ends."
}

// Whether `paired` is the one line that's given for a piece in a size.
spec fn stands_for(paired: Line, lines: [Line], piece: Str, size: Str) -> Bool {
  paired.piece == piece
    and paired.size == size
    and (any line in lines { is_either_way(paired, line) })
    and every line in lines {
      if line.piece == piece and line.size == size { is_either_way(paired, line) }
    }
}

proof fn none_is_left_out(
  lines: [Line],
  sizes: [Text],
  first: [Line],
  second: [Line],
  first_name: Str,
  second_name: Str,
) {
  require first.size == sizes.size and second.size == sizes.size
  require every line in lines {
    sizes.has(line.size) and (line.piece == first_name or line.piece == second_name)
  }

  require every k, paired in first { stands_for(paired, lines, first_name, sizes[k]) }
  require every k, paired in second { stands_for(paired, lines, second_name, sizes[k]) }
  claim every line in lines {
    any k in 0..first.size {
      is_either_way(first[k], line) or is_either_way(second[k], line)
    }
  }
}

fn find(lines: [Line], piece: Str, size: Str) -> Line {
  claim if succeeds {
    lines.has(result) and result.piece == piece and result.size == size
  }

  claim if succeeds {
    every line in lines {
      if line.piece == piece and line.size == size { line == result }
    }
  }

  at = lines.find_where(it => it.piece == piece and it.size == size)
    else fail Unusable { message: "{piece} has no points in size {size}." }
  if lines[at + 1..].any(it => it.piece == piece and it.size == size) {
    fail Unusable { message: "{lines[at].title()} is given twice." }
  }

  lines[at]
}

fn distinct(names: [Text]) -> List<Text> {
  claim every name in names { result.has(name) }
  claim every i in 0..result.size {
    every j in 0..i { result[j] != result[i] }
  }

  claim result.first() == names.first()

  var found = List<Text>()
  for name in names {
    if not found.has(name) { found.push(name) }
  }

  found
}
