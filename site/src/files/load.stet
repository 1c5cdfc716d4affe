// Puts the traces from one or more tables together as a seam.
import ../rules/edge { Edge }
import ../rules/labels { Label, labels_on }
import ../rules/line { distance_to }
import ../rules/seam { Piece, Seam }
import ./pairing { Line, Pairing, mark_labels, marked_points }
import ./traces { FileUnit, read_traces }
import ./unusable { Unusable }

pub data Source { name: Text, text: Text }

// `turns_second` says that the second piece was digitized from the other end. It only counts when
// the notches' names don't tell. `overrules_names` turns that piece against its names, and only
// counts when they tell in every size.
pub data Options { unit: FileUnit = :mm, turns_second: Bool = false, overrules_names: Bool = false }

// `is_direction_known` says that the names settled which end meets which, in every size.
// `warning` says what to check in a seam that may not be paired as it was meant.
pub data Loaded { seam: Seam, is_direction_known: Bool, warning: Text? }

pub fn load(sources: [Source], options: Options = Options {}) -> Loaded fails Unusable {
  lines = gather(sources, options.unit)
  var pairing = Pairing(lines, options.turns_second)
  if options.overrules_names and pairing.is_direction_known { pairing.overrule() }

  own_names: List<Text>? = if pairing.is_overruled {
    names_as_listed(pairing.second[0], lines)
  } else {
    none
  }

  seam = seam_from(pairing, own_names)
  warning = pairing.crossed_end(seam.mark_names[0], seam.mark_names[seam.span_count()])
  Loaded { seam, is_direction_known: pairing.is_direction_known, warning }
}

fn gather(sources: [Source], unit: FileUnit) -> List<Line> fails Unusable {
  var all = List<Line>()
  for source in sources {
    found = read_traces(source.text, unit) catch problem {
      fail Unusable { message: "{source.name}: {problem.message}" }
    }

    for trace in found {
      if trace.is_repeated() { fail Unusable { message: "{trace.title()} is given twice." } }
      all.push(Line.of(trace) else fail Unusable { message: "{trace.title()} has only one point." })
    }
  }

  all
}

// Whether the edge has the line's points, and a mark at each of its ends and notches and nowhere
// else.
spec fn is_measured_from(edge: Edge, line: Line) -> Bool {
  marked = marked_points(line)
  edge.points == line.points and edge.marks.size == marked.size and every k, mark in edge.marks {
    mark.drafted == distance_to(line.points, marked[k])
      and mark.moved == 0
      and mark.added_at is none
  }
}

fn seam_from(pairing: Pairing, second_mark_names: List<Text>?) -> Seam fails Unusable {
  claim if succeeds {
    result.sizes == pairing.first.map(line => line.size)
      and result.first.name == pairing.first[0].piece
      and result.second.name == pairing.second[0].piece
      and result.mark_names == mark_names(mark_labels(pairing.first[0]))
      and result.second_mark_names == second_mark_names
  }

  claim if succeeds {
    every size in 0..result.sizes.size {
      is_measured_from(result.first.edges[size], pairing.first[size])
        and is_measured_from(result.second.edges[size], pairing.second[size])
    }
  }

  sizes = pairing.first.map(line => line.size)
  names = mark_names(mark_labels(pairing.first[0]))
  Seam(
    sizes,
    names,
    piece_from(pairing.first),
    piece_from(pairing.second),
    second_mark_names: second_mark_names,
    labels: own_labels(pairing, names),
  )
}

// Exported points have the page's names for labels, and those say nothing of hers.
fn own_labels(pairing: Pairing, names: [Text]) -> List<Label> {
  first = pairing.first.map(line => mark_labels(line))
  second = pairing.second.map(line => mark_labels(line))
  if (first + second).all(written => written == names) { return [] }

  all = first.flat_map(it => labels_on(:first, it)) + second.flat_map(it => labels_on(:second, it))
  Set.of(all).keys()
}

fn piece_from(lines: [Line]) -> Piece {
  Piece { name: lines[0].piece, edges: lines.map(line => measure(line)) }
}

fn measure(line: Line) -> Edge {
  claim if succeeds { is_measured_from(result, line) }

  Edge.measure(line.points, marked_points(line)) catch problem {
    fail Unusable {
      message: match problem {
        :too_long => "{line.title()} is over 100 m long. Check the unit."
        :coincident(_) => "{line.title()} has two notches or ends in the same place."
      },
    }
  }
}

// Names a paired line's marks as its own table would, so that any that are made up count from the
// point that's listed first.
fn names_as_listed(paired: Line, lines: [Line]) -> List<Text> {
  claim result.size == mark_labels(paired).size
  claim every mark, label in mark_labels(paired) {
    if is_named(mark_labels(paired), mark) { result[mark] == label }
  }

  claim every i in 0..result.size {
    every j in 0..i { result[j] != result[i] }
  }

  labels = mark_labels(paired)
  if lines.has(paired) { mark_names(labels) } else { mark_names(labels.reversed()).reversed() }
}

// A label that's repeated, or is just a tick such as x, doesn't name anything.
fn is_telling(labels: [Text], mark: Size) -> Bool {
  is_tick = labels[mark].lower_ascii() is "" | "x" | "y" | "yes" | "true"
  not is_tick
    and not labels.size.any_below(other => other != mark and labels[other] == labels[mark])
}

fn is_named(labels: [Text], mark: Size) -> Bool {
  is_telling(labels, mark) and labels[mark].to_int() is none
}

// One number on every notch is just a tick, as in a column of ones and zeros.
fn is_numbered(labels: [Text], mark: Size) -> Bool {
  notches = labels[1..labels.size - 1]
  0 < mark < labels.size - 1
    and labels[mark].to_int() is not none
    and (notches.size == 1 or notches.any(label => label != labels[mark]))
}

// Whether a tech pack would mean the notch with this label by `name`.
fn answers_to(label: Str, name: Str) -> Bool {
  name.equals_no_case_ascii(label)
    or (label.to_int() is some(number) and (name == "Notch {label}" or name == "Notch {number}"))
}

// Whether the technician gave this name or number to another notch, and not to this one.
fn is_anothers(labels: [Text], notch: Size, name: Str) -> Bool {
  not answers_to(labels[notch], name)
    and labels[1..labels.size - 1].any(label => answers_to(label, name))
}

// Makes up a name for a mark that has none, or only a number.
fn stand_in(labels: [Text], mark: Size, taken: [Text]) -> Text {
  claim result != "" and not taken.has(result)
  claim if 0 < mark < labels.size - 1 { not is_anothers(labels, mark, result) }

  is_notch = 0 < mark < labels.size - 1
  plain: Text = if is_notch {
    "Notch {if is_numbered(labels, mark) { labels[mark] } else { "{mark}" }}"
  } else if mark == 0 {
    "Start"
  } else {
    "End"
  }

  var name = plain, uses = 1
  while taken.has(name) or (is_notch and is_anothers(labels, mark, name)) {
    uses += 1
    name = "{plain} ({uses})"
  }

  name
}

fn mark_names(labels: [Text]) -> List<Text> {
  claim result.size == labels.size
  claim every mark, label in labels {
    if is_named(labels, mark) { result[mark] == label }
  }

  // An export says which mark to move by its name, so no two may share one.
  claim every i in 0..result.size {
    every j in 0..i { result[j] != result[i] }
  }

  claim every notch in 1..labels.size - 1 { not is_anothers(labels, notch, result[notch]) }

  var names: List<Text> =
    List.filled_by(labels.size, mark => if is_named(labels, mark) { labels[mark] } else { "" })

  // The numbered notches go first, so that a double notch's second half is always its "(2)".
  for mark in 0..labels.size {
    if is_numbered(labels, mark) { names[mark] = stand_in(labels, mark, names) }
  }

  for mark in 0..labels.size {
    invariant are_fair_so_far(labels, names) and every i in 0..mark { names[i] != "" }

    if names[mark].is_empty() { names[mark] = stand_in(labels, mark, names) }
  }

  names
}

// What `mark_names` claims, of the marks that aren't still blank.
spec fn are_fair_so_far(labels: [Text], names: [Text]) -> Bool {
  names.size == labels.size and every i, name in names {
    (if is_named(labels, i) { name == labels[i] })
      and if name != "" {
        (every j in 0..i { names[j] != name })
          and if 0 < i < labels.size - 1 { not is_anothers(labels, i, name) }
      }
  }
}
