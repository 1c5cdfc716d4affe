import random
import ../rules/line { Point }
import ../rules/plan { Plan }
import ../rules/revision { inherited, is_revision }
import ../rules/seam { Correction }
import ./point_tables { seam_in }
import ./load { Options, Source, load }
import ./patterns { Pattern, mm, random_pattern, table_from }
import ./samples { Sample }

// The wing turns a corner at its notch, and the band is straight.
fn corrected_wing() -> Seam {
  var seam = seam_in("""
    piece,size,x,y,notch
    Wing,S,0,0,
    Wing,S,30,40,Peak
    Wing,S,60,0,
    Wing,M,0,0,
    Wing,M,30,40,Peak
    Wing,M,60,0,
    Band,S,0,0,
    Band,S,50,0,Peak
    Band,S,110,0,
    Band,M,0,0,
    Band,M,53,0,Peak
    Band,M,103,0,
    """)
  seam.correct(Correction { side: :first, moves: [[5, 5, 15], [0, 0, 0]] })
  seam
}

test "each move is written with its direction and its old and new places" {
  expect csv.rows(corrections_table(corrected_wing(), [0, 1]), ',').map(row => row.join("|")) == [
    "size|piece|mark|move_mm|direction|old_x_mm|old_y_mm|new_x_mm|new_y_mm|recheck",
    "S|Wing|Start|5.0|trims the edge|0.000|0.000|3.000|4.000|meets",
    "S|Wing|Peak|5.0|toward End|30.000|40.000|33.000|36.000|meets",
    "S|Wing|End|15.0|extends the edge|60.000|0.000|69.000|-12.000|meets",
    "M||||no change|||||1 span and whole seam off",
  ]
}

test "the corrected line keeps its corner when the notch slides off it" {
  expect points_table(corrected_wing()).lines()[1..6] == [
    "Wing,S,3.000,4.000,Start",
    "Wing,S,30.000,40.000,",
    "Wing,S,33.000,36.000,Peak",
    "Wing,S,60.000,0.000,",
    "Wing,S,69.000,-12.000,End",
  ]
}

test "corrected points load again with the same lengths" (
  sample: Sample,
  side: Side,
  holds_end: Bool,
) {
  var seam = sample.seam()
  seam.set_locked(side, false)
  seam.correct(
    Plan { side, hold: :mark(if holds_end { seam.span_count() } else { 0 }) }.correction(seam)
  )

  again = inherited(seam_in(points_table(seam)), seam)
  for size in 0..seam.sizes.size {
    expect again.meets(size)
    for i, span in again.walk(size) {
      expect (span.length(side) - seam.walk(size)[i].length(side)).abs() <= 3
      expect span.length(side.other()) == seam.walk(size)[i].length(side.other())
    }
  }
}

// `names` has what each piece's table calls its marks, in the order that they're sewn. `tenths` has
// how far each mark has been moved in all, by piece, size and mark.
data Job {
  pattern: Pattern,
  names: List<List<Text>>,
  seam: Seam,
  tenths: Map<(Int, Int, Int), Int>,
}

// Loads a random pattern, some of whose lines are listed backward, and tries four corrections on
// it. Half of the time, the second piece's marks are named from the other end, and that's
// overruled.
fn random_job(seed: u32) -> Job {
  var rng = random.new(seed), rows = List<List<Text>>()
  pattern = random_pattern(edit rng)
  overrules_names = rng.below(2) == 0
  names: List<List<Text>> = [
    pattern.marks,
    if overrules_names { pattern.marks.reversed() } else { pattern.marks },
  ]
  for piece in 0..2 {
    for size in 0..pattern.sizes.size {
      line = pattern.rows(piece, size, names[piece])
      rows += if not rows.is_empty() and rng.below(2) == 0 { line.reversed() } else { line }
    }
  }

  source = Source { name: "a.csv", text: table_from(rows) }
  var job = Job {
    pattern,
    names,
    seam: load([source], Options { overrules_names }).seam,
    tenths: Map(),
  }

  // Now and then a size is left alone, since its export still needs a row.
  spared = rng.below(16)
  for _ in 0..4 {
    piece = rng.below(2)
    tenths = List.filled_by(pattern.sizes.size, size => List.filled_by(pattern.marks.size, _ => {
      if size == spared { return 0 }
      [0, 0, rng.between(-60, 60), rng.between(-6, 6) * 10][rng.below(4)]
    }))

    moves = tenths.map(row => row.map(move => Mm.units(move)))
    job.seam.correct(Correction { side: Side.all[piece], moves }) catch _ { continue }
    for size, row in tenths {
      for mark, move in row { job.tenths.get_or_insert((piece, size, mark), 0) += move }
    }
  }

  job
}

fn Job.move(self, piece: Int, size: Int, mark: Int) -> F64 {
  F64(@tenths.get((piece, size, mark)) else 0) / 10.0
}

// How far along its line a mark should now be.
fn Job.position(self, piece: Int, size: Int, mark: Int) -> F64 {
  drawn = @pattern.lines[piece][size]
  drawn.distance(drawn.marked[mark]) + @move(piece, size, mark)
}

fn place_in(cells: [Text]) -> (F64, F64) {
  [x, y] = cells.map(cell => cell.to_float() else panic("a coordinate isn't a number"))
    else panic("a place has two cells")
  (x, y)
}

fn gap(from: (F64, F64), to: (F64, F64)) -> F64 { (to.0 - from.0).hypot(to.1 - from.1) }

test "any pattern's corrections name each moved mark, and its old and new places" (seed: u32) {
  job = random_job(seed)
  for size, size_name in job.pattern.sizes {
    var rows = csv.rows(corrections_table(job.seam, [size]), ',')[1..].reversed()
    if not job.tenths.any((key, move) => key.1 == size and move != 0) {
      expect rows.map(row => row[..5].join("|")) == ["{size_name}||||no change"]
      continue
    }

    for piece, piece_name in job.pattern.pieces {
      (drawn, marks) = (job.pattern.lines[piece][size], job.names[piece])
      for mark, index in drawn.marked {
        move = job.move(piece, size, mark)
        if move == 0.0 { continue }

        inward = if mark == 0 { move } else { -move }
        direction: Text = if 0 < mark < marks.size - 1 {
          "toward {marks[if move < 0.0 { mark - 1 } else { mark + 1 }]}"
        } else if inward > 0.0 {
          "trims the edge"
        } else {
          "extends the edge"
        }

        row = rows.pop() else panic("a moved mark has no row")
        expect row[..5] == [size_name, piece_name, marks[mark], move.abs().to_fixed(1), direction]
        expect place_in(row[5..7]) == (mm(drawn.points[index].x), mm(drawn.points[index].y))
        expect gap(place_in(row[7..9]), drawn.place(job.position(piece, size, mark))) < 0.003
      }
    }

    expect rows.is_empty()
  }
}

test "any pattern's exported points follow its own lines, with each mark where it was moved to" (
  seed: u32,
) {
  job = random_job(seed)
  rows = csv.rows(points_table(job.seam), ',')[1..]
  for piece, piece_name in job.pattern.pieces {
    for size, drawn in job.pattern.lines[piece] {
      line = rows.filter(row => row[0] == piece_name and row[1] == job.pattern.sizes[size])
      labeled = line.filter(row => row[4] != "")
      expect labeled.map(row => row[4]) == job.pattern.marks
      expect line.first() == labeled.first() and line.last() == labeled.last()
      for mark, row in labeled {
        expect gap(place_in(row[2..4]), drawn.place(job.position(piece, size, mark))) < 0.003
      }

      // Walking the rows stays on the line, so none is out of order and no corner is cut.
      var walked = job.position(piece, size, 0)
      for i in 1..line.size {
        walked += gap(place_in(line[i - 1][2..4]), place_in(line[i][2..4]))
        expect gap(place_in(line[i][2..4]), drawn.place(walked)) < 0.01
      }

      expect (walked - job.position(piece, size, labeled.size - 1)).abs() < 0.01
    }
  }
}

test "any pattern's exported points load as a revision with the same lengths" (seed: u32) {
  job = random_job(seed)
  reloaded = load([Source { name: "a.csv", text: points_table(job.seam) }])
  again = reloaded.seam
  expect reloaded.is_direction_known
    and is_revision(again, job.seam)
    and again.sizes == job.seam.sizes
  for piece, side in Side.all {
    for size in 0..again.sizes.size {
      for i, span in again.walk(size) {
        wanted = job.position(piece, size, i + 1) - job.position(piece, size, i)
        expect (mm(span.length(side)) - wanted).abs() < 0.005
      }

      // What no correction touched, such as a locked piece, comes back point for point.
      edge = job.seam.piece(side).edges[size]
      if edge.marks.all(mark => mark.moved == 0) {
        expect again.piece(side).edges[size].marks == edge.marks
        expect again.piece(side).edges[size].points == without_repeats(edge.points)
      }
    }
  }
}

fn without_repeats(points: [Point]) -> List<Point> {
  var kept = List<Point>()
  for point in points {
    if kept.last() != point { kept.push(point) }
  }

  kept
}

// A mark in a plain model of a seam with added notches. `at` and `home` have how far along each
// line it is, and would be once put back, in millimeters by piece and size.
data ModelMark { names: List<Text>, is_added: Bool, at: List<List<F64>>, home: List<List<F64>> }

fn Job.on_each_line(self, distance: fn(Int, Int) -> F64) -> List<List<F64>> {
  List.filled_by(2, piece => List.filled_by(@pattern.sizes.size, size => distance(piece, size)))
}

// Goes on from a random job by adding notches, correcting and putting back, in any order.
fn notched_job(seed: u32) -> (Job, List<ModelMark>) {
  var job = random_job(seed), rng = random.new(seed)
  var marks = List.filled_by(job.pattern.marks.size, mark => ModelMark {
    names: job.names.map(names => names[mark]),
    is_added: false,
    at: job.on_each_line((piece, size) => job.position(piece, size, mark)),
    home: job.on_each_line(
      (piece, size) => job.position(piece, size, mark) - job.move(piece, size, mark)
    ),
  })

  for _ in 0..8 {
    (piece, span) = (rng.below(2), rng.below(marks.size - 1))
    match rng.below(4) {
      0 => {
        job.seam.put_back(Side.all[piece])
        for edit mark in marks { mark.at[piece] = copy mark.home[piece] }
      }
      1 => {
        tenths = List.filled_by(marks.size, _ => rng.between(-15, 15))
        moves = List.filled(job.pattern.sizes.size, tenths.map(move => Mm.units(move)))
        job.seam.correct(Correction { side: Side.all[piece], moves }) catch _ { continue }
        for i, move in tenths {
          for edit at in marks[i].at[piece] { at += F64(move) / 10.0 }
        }
      }
      else => {
        (from, to) = (copy marks[span], copy marks[span + 1])
        lengths = job.on_each_line((on, size) => to.at[on][size] - from.at[on][size])
        job.seam.add_notch(span) catch _ {
          expect lengths.any(row => row.any(length => length < 10.003))
          continue
        }

        expect lengths.all(row => row.all(length => length > 9.997))
        marks.insert(span + 1, ModelMark {
          names: List.filled(2, "Mid {marks.count(mark => mark.is_added) + 1}"),
          is_added: true,
          at: job.on_each_line((on, size) => (from.at[on][size] + to.at[on][size]) / 2.0),
          home: job.on_each_line((on, size) => (from.home[on][size] + to.home[on][size]) / 2.0),
        })
      }
    }
  }

  (job, marks)
}

test "any pattern's added notches are exported once for each piece and size, where they are now" (
  seed: u32,
) {
  (job, marks) = notched_job(seed)
  points = csv.rows(points_table(job.seam), ',')
  for size, size_name in job.pattern.sizes {
    corrections = csv.rows(corrections_table(job.seam, [size]), ',')
    for piece, piece_name in job.pattern.pieces {
      labeled = points.filter(row => row[..2] == [piece_name, size_name] and row[4] != "")
      expect labeled.map(row => row[4]) == marks.map(mark => mark.names[0])
      for i, mark in marks {
        place = job.pattern.lines[piece][size].place(mark.at[piece][size])
        expect gap(place_in(labeled[i][2..4]), place) < 0.005
        if not mark.is_added { continue }

        rows = corrections.filter(row => row[..3] == [size_name, piece_name, mark.names[piece]])
        expect rows.map(row => row[3..7].join("|")) == ["|new notch||"]
        expect gap(place_in(rows[0][7..9]), place) < 0.005
      }
    }
  }

  expect is_revision(seam_in(points_table(job.seam)), job.seam)
}
