// Puts the traces from one or more tables together as a seam.
import ../rules/edge { Edge }
import ../rules/seam { Piece, Seam }
import ./traces { FileUnit, Trace, Unusable, read_traces }

pub data Source { name: Text, text: Text }

// `turns_second` says that the second piece was digitized from the other end. It only counts when
// the notches' names don't tell.
pub data Options { unit: FileUnit = :mm, turns_second: Bool = false }

// `is_direction_known` says that the names settled which end meets which, in every size.
pub data Loaded { seam: Seam, is_direction_known: Bool }

pub fn load(sources: [Source], options: Options = Options {}) -> Loaded fails Unusable {
  traces = gather(sources, options.unit)
  names = distinct(traces.map(trace => trace.piece))
  [first_name, second_name] = names else fail Unusable {
    message: "A seam needs two pieces, and this has {names.size}: {names.join(", ")}.",
  }

  // The first trace sets the direction of the seam, and the names of its marks.
  model = traces[0]
  sizes = distinct(traces.map(trace => trace.size))
  first = piece_from(traces, first_name, sizes, turns_if_unsure: false)
  second = piece_from(traces, second_name, sizes, turns_if_unsure: options.turns_second)
  Loaded {
    seam: Seam(sizes, mark_names(model), first, second),
    is_direction_known: traces.all(trace => {
      trace.piece == first_name or runs_backward(trace, model) is not none
    }),
  }
}

fn distinct(names: [Text]) -> List<Text> {
  var found = List<Text>()
  for name in names {
    if not found.has(name) { found.push(name) }
  }

  found
}

fn gather(sources: [Source], unit: FileUnit) -> List<Trace> fails Unusable {
  var all = List<Trace>()
  for source in sources {
    found = read_traces(source.text, unit) catch problem {
      fail Unusable { message: "{source.name}: {problem.message}" }
    }

    for trace in found {
      if trace.points.size < 2 {
        fail Unusable { message: "{trace.title()} has only one point." }
      }

      if all.any(other => other.piece == trace.piece and other.size == trace.size) {
        fail Unusable { message: "{trace.title()} is given twice." }
      }

      all.push(trace)
    }
  }

  all
}

fn piece_from(traces: [Trace], name: Str, sizes: [Text], turns_if_unsure: Bool) -> Piece {
  var edges = List<Edge>()
  for size in sizes {
    trace = traces.first_where(it => it.piece == name and it.size == size)
      else fail Unusable { message: "{name} has no points in size {size}." }

    is_backward = runs_backward(trace, traces[0]) else turns_if_unsure
    edges.push(measure(if is_backward { turned(trace) } else { trace }))
  }

  Piece { name, edges }
}

fn turned(trace: Trace) -> Trace {
  Trace { ..trace, points: trace.points.reversed(), labels: trace.labels.reversed() }
}

// The first and last points are always marks, whether or not they have labels.
fn marked_points(trace: Trace) -> List<Size> {
  List.filled_by(trace.points.size, i => Size(i)).filter(i => {
    i == 0 or i == trace.points.size - 1 or not trace.labels[i].is_empty()
  })
}

fn mark_labels(trace: Trace) -> List<Text> { marked_points(trace).map(i => trace.labels[i]) }

fn notch_labels(trace: Trace) -> List<Text> {
  labels = mark_labels(trace)
  labels[1..labels.size - 1]
}

fn are_alike(labels: [Text], others: [Text]) -> Bool {
  labels.map(label => label.lower_ascii()) == others.map(label => label.lower_ascii())
}

// Returns whether a trace runs the opposite way from the model, or none if the names don't tell.
// Fails if its notches can't be paired with the model's in either direction.
fn runs_backward(trace: Trace, model: Trace) -> Bool? {
  fits_forward = are_alike(notch_labels(trace), notch_labels(model))
  fits_backward = are_alike(notch_labels(trace).reversed(), notch_labels(model))
  if not fits_forward and not fits_backward {
    fail Unusable {
      message: "Notches must pair one to one, in order. {describe_notches(model)}, but {describe_notches(trace)}.",
    }
  }

  if fits_forward != fits_backward { return fits_backward }

  ends_fit_forward = are_alike(mark_labels(trace), mark_labels(model))
  ends_fit_backward = are_alike(mark_labels(trace).reversed(), mark_labels(model))
  if ends_fit_forward != ends_fit_backward { ends_fit_backward } else { none }
}

fn describe_notches(trace: Trace) -> Text {
  labels = notch_labels(trace)
  if labels.is_empty() { return "{trace.title()} has none" }
  "{trace.title()} has {labels.size} ({labels.join(", ")})"
}

fn measure(trace: Trace) -> Edge {
  Edge.measure(trace.points, marked_points(trace)) catch problem {
    fail Unusable {
      message: match problem {
        :too_long => "{trace.title()} is over 100 m long. Check the unit."
        :coincident(_) => "{trace.title()} has two notches or ends in the same place."
      },
    }
  }
}

// A label that's repeated, or is just a tick such as x, doesn't name anything.
fn mark_names(model: Trace) -> List<Text> {
  labels = mark_labels(model)
  List.filled_by(labels.size, i => {
    label = labels[i]
    is_tick = label.lower_ascii() is "" | "x" | "y" | "yes" | "true"
    is_unique = not is_tick and labels.count(other => other == label) == 1
    is_number = label.to_int() is not none
    if is_unique and not is_number {
      label
    } else if i == 0 {
      "Start"
    } else if i == labels.size - 1 {
      "End"
    } else {
      "Notch {if is_unique { label } else { "{i}" }}"
    }
  })
}
