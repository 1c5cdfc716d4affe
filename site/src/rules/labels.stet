// What the technician's table called each mark. A name that the page makes up, such as "Start" or
// "Notch 1", is the same from either end, so it takes her labels to tell which mark is which.
import json { Json }
import ./allowance { Side }

// Says that some size of the piece on `side` had this label on this mark. `text` is in lower case.
pub data Label { side: Side, mark: Size, text: Text }
Label is Json

pub fn labels_on(side: Side, written: [Text]) -> List<Label> {
  List
    .filled_by(written.size, mark => Label { side, mark, text: written[mark].lower_ascii() })
    .filter(label => not label.text.is_empty())
}

// Returns a revision's labels, and the earlier ones that it doesn't use, since the next one may.
pub fn merge_labels(labels: [Label], earlier: [Label]) -> List<Label> {
  used = Set.of(labels.map(label => (label.side, label.text)))
  labels + earlier.filter(label => not used.has((label.side, label.text)))
}

// The marks past a new notch in `span` are each one further on.
pub fn labels_after_notch(labels: [Label], span: Size) -> List<Label> {
  labels.map(label => if label.mark > span {
    Label { ..label, mark: label.mark + 1 }
  } else {
    label
  })
}
