import random
import ../files/point_tables { cup_and_band, seam_in }

fn names_of(stops: Str) -> Text { seam_in(cup_and_band(stops, stops)).mark_names.join("|") }

test "a mark that has no name is never given another mark's" {
  for (stops, names) in [
    ("0 10:End 100", "Start|End|End (2)"),
    ("0 10:a 100:Start", "Start (2)|a|Start"),
    ("0 10:2 20:x 100", "Start|Notch 2|Notch 2 (2)|End"),
    ("0:End 10:End 100", "Start|Notch 1|End"),
  ] {
    expect names_of(stops) == names
  }
}

test "a numbered notch keeps its number, and a repeat or a made-up name gives way" {
  (notches, names) = each(
    ("30:1 50:x 80:2", "Notch 1|Notch 2 (2)|Notch 2"),
    ("10:7 20:7 30:7 40:2", "Notch 7|Notch 7 (2)|Notch 7 (3)|Notch 2"),
    ("10:1 20:x 30:2 40:2", "Notch 1|Notch 2 (3)|Notch 2|Notch 2 (2)"),
    ("10:x 20:01", "Notch 1 (2)|Notch 01"),
    ("30:1 60:1", "Notch 1|Notch 2"),
    ("30:2 60:2", "Notch 1|Notch 2"),
  )
  stops = "0 {notches} 150"
  expect names_of(stops) == "Start|{names}|End"
}

test "only a whole number numbers a notch, and a name that's repeated is counted" {
  stops = "0 20:2.0 40:2a 60:b 80:b 100"
  expect names_of(stops) == "Start|2.0|2a|Notch 3|Notch 4|End"
}

test "whatever the labels, a name that she gave finds one of her own notches or none" (seed: u32) {
  var rng = random.new(seed), labels = List<Text>()
  pool: List<Text> = ["1", "2", "3", "4", "x", "a", "Notch 2", "notch 3", "Notch 2 (2)"]
  for _ in 0..2 + rng.below(5) { labels.push(pool[rng.below(pool.size)]) }
  names = mark_names([Text("")] + labels + [Text("")])[1..=labels.size]

  given = labels.map(label => if label.size == 1 and label[0].is_digit() {
    "Notch {label}"
  } else {
    label
  })

  for i, name in names {
    if given.any(it => it.equals_no_case_ascii(name)) { expect given[i].equals_no_case_ascii(name) }
  }

  // Unless they're all alike, and so are counted, each number is in use, and only by its own.
  if labels.all(label => label == labels[0]) { return }
  for i, label in labels {
    if given[i] != label {
      expect names[i].starts_with(given[i]) and names.has(given[i])
    }
  }
}
