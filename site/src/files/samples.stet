// Three made-up seams to try the page on. Each has intended allowances and some real mistakes.
import ../rules/graded { GradedAllowance }
import ../rules/seam { Seam }
import ./load { Source, load }
import ./sketch { Sketch, table_of }

pub table Sample | label: Str {
  cup_seam       | "Bra cup seam, with gathering"
  wire_line      | "Cup into a locked cradle"
  leg_elastic    | "Elastic on a brief’s leg"
}

pub fn Sample.seam(self) -> Seam {
  loaded = load([Source { name: @name, text: @table() }]) catch _ { panic("a sample is damaged") }
  var seam = loaded.seam
  match self {
    :cup_seam => {
      seam.set_allowance(1, GradedAllowance {
        handling: :gathered,
        side: :second,
        amounts: :shared(8),
      })

      seam.set_allowance(2, GradedAllowance {
        handling: :gathered,
        side: :second,
        amounts: :shared(8),
      })
    }
    :wire_line => {
      seam.set_allowance(1, GradedAllowance {
        handling: :gathered,
        side: :first,
        amounts: :shared(3),
        unit: :mm,
      })

      seam.set_locked(:second, true)
    }
    :leg_elastic => {
      seam.set_allowance(0, GradedAllowance {
        handling: :pulled,
        side: :first,
        amounts: :shared(5),
      })

      seam.set_allowance(2, GradedAllowance {
        handling: :pulled,
        side: :first,
        amounts: :shared(15),
      })
    }
  }

  seam
}

// Whether the seam is a sample just as it opens, so that replacing it loses nothing.
pub fn is_untouched_sample(seam: Seam) -> Bool { Sample.all.any(sample => sample.seam() == seam) }

pub fn Sample.table(self) -> Text {
  match self {
    :cup_seam => cup_seam()
    :wire_line => wire_line()
    :leg_elastic => leg_elastic()
  }
}

// The lower cup's apex notch has slipped in 34B and 36B, and its last span is graded too fast.
fn cup_seam() -> Text {
  upper = Sketch {
    name: "Upper cup",
    turn: 26.0,
    tightness: 0.3,
    lengths: [
      [44.0, 40.0, 40.0, 52.0],
      [47.0, 42.5, 42.5, 56.0],
      [50.0, 45.0, 45.0, 60.0],
      [53.0, 47.5, 47.5, 64.0],
      [56.0, 50.0, 50.0, 68.0],
      [59.0, 52.5, 52.5, 72.0],
    ],
  }

  lower = Sketch {
    name: "Lower cup",
    turn: -64.0,
    tightness: 0.8,
    lengths: [
      [44.2, 43.2, 43.3, 52.0],
      [47.1, 48.3, 43.6, 56.6],
      [50.0, 51.8, 45.5, 61.8],
      [52.8, 51.4, 51.3, 66.4],
      [55.7, 54.0, 54.2, 71.1],
      [58.6, 56.9, 56.7, 75.9],
    ],
  }

  table_of(
    [upper, lower],
    ["32B", "34B", "36B", "38B", "40B", "42B"],
    ["Center front", "Inner", "Apex", "Outer", "Underarm"],
  )
}

// The cup's last span is 2.5 mm short in every size, so one set of moves mends them all.
fn wire_line() -> Text {
  cup = Sketch {
    name: "Cup",
    turn: 172.0,
    tightness: 0.5,
    lengths: [[62.0, 73.0, 75.5], [66.0, 78.2, 81.5], [70.1, 83.0, 87.5], [74.0, 87.9, 93.5]],
  }

  cradle = Sketch {
    name: "Cradle",
    turn: 140.0,
    tightness: 0.5,
    lengths: [[62.0, 70.0, 78.0], [66.0, 75.0, 84.0], [70.0, 80.0, 90.0], [74.0, 85.0, 96.0]],
  }

  table_of([cup, cradle], ["32C", "34C", "36C", "38C"], ["Bridge", "Front", "Base", "Underarm"])
}

// In the two largest sizes, the elastic hasn't kept up with the seat.
fn leg_elastic() -> Text {
  elastic = Sketch {
    name: "Elastic",
    turn: 0.0,
    tightness: 0.0,
    lengths: [
      [160.0, 70.0, 180.0],
      [170.0, 70.0, 194.0],
      [180.0, 72.0, 208.0],
      [190.0, 72.0, 218.0],
      [200.0, 74.0, 228.0],
    ],
  }

  leg = Sketch {
    name: "Leg opening",
    turn: -70.0,
    tightness: 0.9,
    lengths: [
      [168.0, 70.0, 207.0],
      [178.5, 70.3, 223.1],
      [189.2, 72.0, 239.2],
      [199.5, 72.0, 255.3],
      [210.0, 75.6, 271.4],
    ],
  }

  table_of(
    [elastic, leg],
    ["XS", "S", "M", "L", "XL"],
    ["Side front", "Gusset front", "Gusset back", "Side back"],
  )
}
