// What the technician's table called each mark. A name that the page makes up, such as "Start" or
// "Notch 1", is the same from either end, so it takes her labels to tell which mark is which.
import json { Json }
import ./allowance { Side }

// Says that some size of the piece on `side` had this label on this mark. `text` is in lower case.
pub data Label { side: Side, mark: Size, text: Text }
Label is Json

pub fn labels_on(side: Side, written: [Text]) -> List<Label> {
  List
    .filled_by(written.size, mark => Label { side, mark, text: written[mark].lower_ascii() })
    .filter(label => not label.text.is_empty())
}

// Whose labels to go by, in order. Ends are often labeled for how each line was drawn, so they only
// count if the notches don't tell. Spans go by the first piece, so it comes before the second.
table Witness  | side: Side {
  notches      | :first
  first_piece  | :first
  second_piece | :second
  either_piece | :second
}

fn Witness.places(self, labels: [Label], last: Size) -> List<(Int, Text)> {
  labels
    .filter(label => match self {
      :notches => label.side == :first and 0 < label.mark < last
      :first_piece | :second_piece => label.side == @side
      :either_piece => true
    })
    .map(label => (Int(label.mark), label.text))
}

// Whether a label has left one mark and come to another.
fn has_moved(now: [(Int, Text)], before: [(Int, Text)]) -> Bool {
  (present, past) = (Set.of(now), Set.of(before))
  left = Set.of(before.filter(place => not present.has(place)).map(place => place.1))
  now.any(place => left.has(place.1) and not past.has(place))
}

// Returns the piece whose labels show that the marks from 0 to `last` aren't the same ones as
// before, as when they run the other way. It's none if they are, or if the labels don't tell.
pub fn relabeled_side(now: [Label], before: [Label], last: Size) -> Side? {
  for witness in Witness.all {
    (present, past) = (witness.places(now, last), witness.places(before, last))
    if has_moved(present, past) { return witness.side }

    // They run the same way if turning them round would move one.
    if has_moved(present.map(((mark, text)) => (last - mark, text)), past) { return none }
  }

  none
}

// A label that a revision doesn't use is remembered, since the next one may.
pub fn with_earlier(labels: [Label], earlier: [Label]) -> List<Label> {
  used = Set.of(labels.map(label => (label.side, label.text)))
  labels + earlier.filter(label => not used.has((label.side, label.text)))
}

pub fn with_notch_in(labels: [Label], span: Size) -> List<Label> {
  labels.map(label => if label.mark > span {
    Label { ..label, mark: label.mark + 1 }
  } else {
    label
  })
}
