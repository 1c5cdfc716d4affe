// Names the marks. Each goes by the technician's label if that's a name, and the page makes up the
// rest. `labels` has one line's label for each of its marks, from its start to its end.
import ./names { has_one_like }

// A `name` such as Apex is used as it is, and a `number` becomes "Notch 3". A `tick`, such as an x
// or a blank, doesn't tell its mark from the others.
type LabelKind = name | number | tick

fn label_kind(labels: [Text], mark: Size) -> LabelKind {
  require mark < labels.size
  claim never panics

  label = labels[mark]
  if label.to_int() is none {
    if label.lower_ascii() is "" | "x" | "y" | "yes" | "true" { return :tick }
    is_repeated = labels.size.any_below(other => other != mark and labels[other] == label)
    return if is_repeated { :tick } else { :name }
  }

  // An end's number isn't used, and nor is one that's on every notch, as in a column of ones and
  // zeros.
  if not is_notch(labels, mark) { return :tick }
  notches = labels[1..labels.size - 1]
  if notches.size == 1 or notches.any(other => other != label) { :number } else { :tick }
}

fn is_notch(labels: [Text], mark: Size) -> Bool { 0 < mark < labels.size - 1 }

// Whether a tech pack that says `name` would mean a notch with this label.
fn name_means_label(name: Str, label: Str) -> Bool {
  name.equals_no_case_ascii(label)
    or (label.to_int() is some(number) and (name == "Notch {label}" or name == "Notch {number}"))
}

// Whether a tech pack that says `name` would mean another notch, and not this one.
fn name_means_another(name: Str, labels: [Text], notch: Size) -> Bool {
  not name_means_label(name, labels[notch])
    and labels[1..labels.size - 1].any(label => name_means_label(name, label))
}

pub fn mark_names(labels: [Text]) -> List<Text> {
  claim result.size == labels.size
  claim every mark, label in labels {
    if label_kind(labels, mark) == :name { result[mark] == label }
  }

  // An export says which mark to move by its name, so no two may share one.
  claim every i in 0..result.size {
    every j in 0..i { result[j] != result[i] }
  }

  claim every notch in 1..labels.size - 1 { not name_means_another(result[notch], labels, notch) }

  kinds = List.filled_by(labels.size, mark => label_kind(labels, mark))
  var names: List<Text> =
    List.filled_by(labels.size, mark => if kinds[mark] == :name { labels[mark] } else { "" })

  // The numbered notches go first, so that a double notch's second half is always its "(2)".
  for mark, kind in kinds {
    if kind == :number { names[mark] = made_up_name(labels, mark, kind, names) }
  }

  for mark, kind in kinds {
    invariant are_fair_so_far(labels, names) and every i in 0..mark { names[i] != "" }

    if names[mark].is_empty() { names[mark] = made_up_name(labels, mark, kind, names) }
  }

  names
}

// What `mark_names` claims, of the marks that aren't still blank.
spec fn are_fair_so_far(labels: [Text], names: [Text]) -> Bool {
  names.size == labels.size and every i, name in names {
    (if label_kind(labels, i) == :name { name == labels[i] })
      and if name != "" {
        (every j in 0..i { names[j] != name })
          and if 0 < i < labels.size - 1 { not name_means_another(name, labels, i) }
      }
  }
}

fn made_up_name(labels: [Text], mark: Size, kind: LabelKind, taken: [Text]) -> Text {
  claim result != "" and not taken.has(result)
  claim if 0 < mark < labels.size - 1 { not name_means_another(result, labels, mark) }

  plain: Text = if kind == :number {
    "Notch {labels[mark]}"
  } else if is_notch(labels, mark) {
    "Notch {mark}"
  } else if mark == 0 {
    "Start"
  } else {
    "End"
  }

  var name = plain, uses = 1
  while taken.has(name) or (is_notch(labels, mark) and name_means_another(name, labels, mark)) {
    uses += 1
    name = "{plain} ({uses})"
  }

  name
}

// Names a line's marks as its own table would. If it has been turned round, any that are made up
// still count from the point that's listed first.
pub fn names_as_listed(labels: [Text], is_turned: Bool) -> List<Text> {
  claim result.size == labels.size
  claim every mark, label in labels {
    if label_kind(labels, mark) == :name { result[mark] == label }
  }

  claim every i in 0..result.size {
    every j in 0..i { result[j] != result[i] }
  }

  if is_turned { mark_names(labels.reversed()).reversed() } else { mark_names(labels) }
}

// Returns the first of "Mid 1", "Mid 2" and so on that isn't taken, in any case.
pub fn unused_mid_name(taken: [Text]) -> Text {
  claim not has_one_like(taken, result)
  claim any first: Int {
    first >= 1
      and result == "Mid {first}"
      and every earlier in 1..first { has_one_like(taken, "Mid {earlier}") }
  }

  var number = 1
  while taken.any(name => name.lower_ascii() == "Mid {number}".lower_ascii()) { number += 1 }
  "Mid {number}"
}

expect unused_mid_name(["Start", "Mid", "Mid 10", "End"]) == "Mid 1"
expect unused_mid_name(["MID 2", "mid 1", "Mid 4"]) == "Mid 3"
