// Puts the traces from one or more tables together as a seam.
import ../rules/edge { Edge }
import ../rules/labels { Label, labels_on }
import ../rules/line { distance_to }
import ../rules/naming { mark_names, names_as_listed }
import ../rules/seam { Piece, Seam }
import ./pairing { Line, Pairing, mark_labels, marked_points }
import ./traces { FileUnit, read_traces }
import ./unusable { Unusable }

pub data Source { name: Text, text: Text }

// `turns_second` says that the second piece was digitized from the other end. It only counts when
// the notches' names don't tell. `overrules_names` turns that piece against its names, and only
// counts when they tell in every size.
pub data Options { unit: FileUnit = :mm, turns_second: Bool = false, overrules_names: Bool = false }

// `is_direction_known` says that the names settled which end meets which, in every size.
// `warning` says what to check in a seam that may not be paired as it was meant.
pub data Loaded { seam: Seam, is_direction_known: Bool, warning: Text? }

pub fn load(sources: [Source], options: Options = Options {}) -> Loaded fails Unusable {
  lines = gather(sources, options.unit)
  var pairing = Pairing(lines, options.turns_second)
  if options.overrules_names and pairing.is_direction_known { pairing.overrule() }

  own_names: List<Text>? = if pairing.is_overruled {
    names_as_listed(mark_labels(pairing.second[0]), is_turned: not lines.has(pairing.second[0]))
  } else {
    none
  }

  seam = seam_from(pairing, own_names)
  warning = pairing.crossed_end(seam.mark_names[0], seam.mark_names[seam.span_count()])
  Loaded { seam, is_direction_known: pairing.is_direction_known, warning }
}

fn gather(sources: [Source], unit: FileUnit) -> List<Line> fails Unusable {
  var all = List<Line>()
  for source in sources {
    found = read_traces(source.text, unit) catch problem {
      fail Unusable { message: "{source.name}: {problem.message}" }
    }

    for trace in found {
      if trace.is_repeated() { fail Unusable { message: "{trace.title()} is given twice." } }
      all.push(Line.of(trace) else fail Unusable { message: "{trace.title()} has only one point." })
    }
  }

  all
}

// Whether the edge has the line's points, and a mark at each of its ends and notches and nowhere
// else.
spec fn is_measured_from(edge: Edge, line: Line) -> Bool {
  marked = marked_points(line)
  edge.points == line.points and edge.marks.size == marked.size and every k, mark in edge.marks {
    mark.drafted == distance_to(line.points, marked[k])
      and mark.moved == 0
      and mark.added_at is none
  }
}

fn seam_from(pairing: Pairing, second_mark_names: List<Text>?) -> Seam fails Unusable {
  claim if succeeds {
    result.sizes == pairing.first.map(line => line.size)
      and result.first.name == pairing.first[0].piece
      and result.second.name == pairing.second[0].piece
      and result.mark_names == mark_names(mark_labels(pairing.first[0]))
      and result.second_mark_names == second_mark_names
  }

  claim if succeeds {
    every size in 0..result.sizes.size {
      is_measured_from(result.first.edges[size], pairing.first[size])
        and is_measured_from(result.second.edges[size], pairing.second[size])
    }
  }

  sizes = pairing.first.map(line => line.size)
  names = mark_names(mark_labels(pairing.first[0]))
  Seam(
    sizes,
    names,
    piece_from(pairing.first),
    piece_from(pairing.second),
    second_mark_names: second_mark_names,
    labels: own_labels(pairing, names),
  )
}

// Exported points have the page's names for labels, and those say nothing of hers.
fn own_labels(pairing: Pairing, names: [Text]) -> List<Label> {
  first = pairing.first.map(line => mark_labels(line))
  second = pairing.second.map(line => mark_labels(line))
  if (first + second).all(written => written == names) { return [] }

  all = first.flat_map(it => labels_on(:first, it)) + second.flat_map(it => labels_on(:second, it))
  Set.of(all).keys()
}

fn piece_from(lines: [Line]) -> Piece {
  Piece { name: lines[0].piece, edges: lines.map(line => measure(line)) }
}

fn measure(line: Line) -> Edge {
  claim if succeeds { is_measured_from(result, line) }

  Edge.measure(line.points, marked_points(line)) catch problem {
    fail Unusable {
      message: match problem {
        :too_long => "{line.title()} is over 100 m long. Check the unit."
        :coincident(_) => "{line.title()} has two notches or ends in the same place."
      },
    }
  }
}
