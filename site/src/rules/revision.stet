// What counts as a revision, and what a loaded seam keeps or loses of the earlier one that it
// replaces.
import ./allowance { Side }
import ./labels { Label, labels_on, merge_labels }
import ./names { find_name, is_only_one_like }
import ./seam { Seam, Settings }

// A revision has the same pieces and the same marks. With only the `same_spans`, the second piece's
// labels have moved, as when it wasn't turned round again.
pub type Likeness = revision | same_spans | unlike

pub fn likeness(loaded: Seam, earlier: Seam) -> Likeness {
  has_same_names = is_same_piece(loaded, :first, earlier, :first)
    and is_same_piece(loaded, :second, earlier, :second)
    and loaded.mark_names == earlier.mark_names
  if has_same_names { likeness_by_labels(loaded, earlier) } else { :unlike }
}

pub fn is_revision(loaded: Seam, earlier: Seam) -> Bool { likeness(loaded, earlier) == :revision }

// Whether the loaded piece on `side` is the one that the earlier seam had on `from`. The case of A
// to Z only counts where it's all that tells a seam's two pieces apart.
fn is_same_piece(loaded: Seam, side: Side, earlier: Seam, from: Side) -> Bool {
  claim if loaded.piece(side).name == earlier.piece(from).name { result }
  claim if result {
    loaded.piece(side).name.lower_ascii() == earlier.piece(from).name.lower_ascii()
  }

  (name, earlier_name) = (loaded.piece(side).name, earlier.piece(from).name)
  if name == earlier_name { return true }
  name.lower_ascii() == earlier_name.lower_ascii()
    and loaded.piece(side.other()).name != earlier_name
    and earlier.piece(from.other()).name != name
}

// Whose labels to go by, in order. Ends are often labeled for how each line was drawn, so they only
// count if the notches don't tell. Spans go by the first piece, so it comes before the second.
table Witness  | if_moved: Likeness {
  notches      | :unlike
  first_piece  | :unlike
  second_piece | :same_spans
  either_piece | :same_spans
}

fn Witness.places(self, labels: [Label], last: Size) -> List<(Int, Text)> {
  labels
    .filter(label => match self {
      :notches => label.side == :first and 0 < label.mark < last
      :first_piece => label.side == :first
      :second_piece => label.side == :second
      :either_piece => true
    })
    .map(label => (Int(label.mark), label.text))
}

// Whether a label has left one mark and come to another.
fn has_moved(now: [(Int, Text)], before: [(Int, Text)]) -> Bool {
  (present, past) = (Set.of(now), Set.of(before))
  left = Set.of(before.filter(place => not present.has(place)).map(place => place.1))
  now.any(place => left.has(place.1) and not past.has(place))
}

// If none of her labels are known, as when an older page saved the seam, its names stand in.
fn labels_or_names(seam: Seam) -> List<Label> {
  if not seam.labels.is_empty() { return seam.labels }
  Side.all.flat_map(side => labels_on(side, seam.mark_names))
}

// Marks of the same names are the same marks, unless her labels show that they aren't.
fn likeness_by_labels(loaded: Seam, earlier: Seam) -> Likeness {
  (before, last) = (labels_or_names(earlier), loaded.span_count())
  for witness in Witness.all {
    (present, past) = (witness.places(loaded.labels, last), witness.places(before, last))
    if has_moved(present, past) { return witness.if_moved }

    // They run the same way if turning them round would move one.
    if has_moved(present.map(((mark, text)) => (last - mark, text)), past) { return :revision }
  }

  :revision
}

// Finds one of `names` among `earlier`. Either list may have two that only their case tells apart.
fn find_namesake(names: [Text], at: Size, earlier: [Text]) -> Size? {
  require at < names.size

  found = try find_name(earlier, names[at])
  if earlier[found] == names[at] or find_name(names, earlier[found]) == at { found } else { none }
}

expect find_namesake(["l", "S"], 0, ["S", "L"]) == 1
expect find_namesake(["l", "L"], 0, ["L"]) is none and find_namesake(["l", "L"], 1, ["L"]) == 0

// Returns the earlier seam's size of the same name, or none if the size is new.
pub fn earlier_size(loaded: Seam, size: Size, earlier: Seam) -> Size? {
  find_namesake(loaded.sizes, size, earlier.sizes)
}

fn earlier_sizes(loaded: Seam, earlier: Seam) -> List<Size?> {
  List.filled_by(loaded.sizes.size, size => earlier_size(loaded, size, earlier))
}

// Returns the loaded pieces that were locked in the earlier seam.
pub fn locks_kept(loaded: Seam, earlier: Seam) -> List<Side> {
  Side.all.filter(side => {
    Side.all.any(
      from => earlier.piece(from).is_locked and is_same_piece(loaded, side, earlier, from)
    )
  })
}

// Whether the earlier piece on `from` has a lock that neither loaded piece can take over.
pub fn loses_lock(loaded: Seam, earlier: Seam, from: Side) -> Bool {
  earlier.piece(from).is_locked
    and not is_same_piece(loaded, :first, earlier, from)
    and not is_same_piece(loaded, :second, earlier, from)
}

// The amounts that are by size follow the sizes' names.
fn settings_kept(loaded: Seam, earlier: Seam) -> Settings {
  sources = earlier_sizes(loaded, earlier)
  Settings {
    allowances: earlier.allowances.map(allowance => allowance.for_sizes(sources)),
    tolerance: earlier.tolerance,
    whole_tolerance: earlier.whole_tolerance,
    labels: merge_labels(loaded.labels, earlier.labels),
  }
}

// Returns the loaded seam with the earlier one's locks, and if it's a revision of that, with the
// allowances and the tolerances too.
pub fn inherited(loaded: Seam, earlier: Seam) -> Seam {
  // A lock follows its piece's name, even if the pieces come in the other order or have new
  // notches.
  claim every side: Side {
    result.piece(side).is_locked
      == (loaded.piece(side).is_locked or any from: Side {
        earlier.piece(from).is_locked and is_same_piece(loaded, side, earlier, from)
      })
  }

  // A lock is never dropped unless the dialog can say so.
  claim every from: Side {
    if earlier.piece(from).is_locked and not loses_lock(loaded, earlier, from) {
      any side: Side {
        result.piece(side).is_locked
          and result.piece(side).name.lower_ascii() == earlier.piece(from).name.lower_ascii()
      }
    }
  }

  // An allowance only goes to a span between the same marks of the same pieces.
  spec is_kept = is_same_piece(loaded, :first, earlier, :first)
    and is_same_piece(loaded, :second, earlier, :second)
    and loaded.mark_names == earlier.mark_names
    and likeness_by_labels(loaded, earlier) == :revision
  claim result.allowances
    == if is_kept { settings_kept(loaded, earlier).allowances } else { loaded.allowances }
  claim result.tolerance == if is_kept { earlier.tolerance } else { loaded.tolerance }
  claim result.whole_tolerance
    == if is_kept { earlier.whole_tolerance } else { loaded.whole_tolerance }

  var seam = loaded
  seam.inherit(
    locks_kept(loaded, earlier),
    if is_revision(loaded, earlier) { settings_kept(loaded, earlier) } else { none },
  )
  seam
}

// Whether the two pieces' names differ in more than the case of A to Z.
spec fn has_distinct_names(seam: Seam) -> Bool {
  seam.first.name.lower_ascii() != seam.second.name.lower_ascii()
}

// However a revision writes its pieces' names, each piece gets its own lock and no other's, and the
// gathering isn't lost.
pub proof fn case_is_ignored(earlier: Seam, loaded: Seam, side: Side) {
  require has_distinct_names(earlier) and has_distinct_names(loaded)

  spec name = loaded.piece(side).name.lower_ascii()
  spec after = inherited(loaded, earlier)
  claim after.piece(side).is_locked
    == (loaded.piece(side).is_locked or any piece in [earlier.first, earlier.second] {
      piece.is_locked and piece.name.lower_ascii() == name
    })

  spec is_kept = loaded.first.name.lower_ascii() == earlier.first.name.lower_ascii()
    and loaded.second.name.lower_ascii() == earlier.second.name.lower_ascii()
    and loaded.mark_names == earlier.mark_names
    and likeness_by_labels(loaded, earlier) == :revision
  claim after.allowances
    == if is_kept { settings_kept(loaded, earlier).allowances } else { loaded.allowances }
  claim after.tolerance == if is_kept { earlier.tolerance } else { loaded.tolerance }
  claim after.whole_tolerance
    == if is_kept { earlier.whole_tolerance } else { loaded.whole_tolerance }
}

// In a revision, a size only gets an amount that was given for every size, or for one of its name.
pub proof fn amounts_follow_names(earlier: Seam, loaded: Seam, span: Size, size: Size) {
  require is_revision(loaded, earlier) and span < earlier.span_count() and size < loaded.sizes.size

  spec name = loaded.sizes[size]
  spec was = earlier.allowances[span]
  spec now = inherited(loaded, earlier).allowances[span]
  claim now.handling == was.handling and now.side == was.side and now.unit == was.unit
  claim if was.amounts is :shared(_) { now == was }
  claim if was.amounts is :by_size(amounts) and now.amount_in(size) is not none {
    any from, other in earlier.sizes {
      other.lower_ascii() == name.lower_ascii() and amounts[from] == now.amount_in(size)
    }
  }

  // It does get that, unless two sizes' names differ only in case.
  claim every from in 0..earlier.sizes.size {
    if is_only_one_like(earlier.sizes, from, name) and is_only_one_like(loaded.sizes, size, name) {
      now.amount_in(size) == was.amount_in(from)
    }
  }
}

// Whether a size has an amount of its own in any span, even in one that's flat for now.
fn has_own_amount(seam: Seam, size: Size) -> Bool {
  seam.allowances.any(it => it.amounts is :by_size(amounts) and amounts[size] is not none)
}

// Returns the earlier seam's sizes whose own amounts the revision has no size for.
pub fn sizes_left_out(loaded: Seam, earlier: Seam) -> List<Size> {
  claim every from in 0..earlier.sizes.size {
    result.has(from)
      == (is_revision(loaded, earlier)
        and has_own_amount(earlier, from)
        and every size in 0..loaded.sizes.size { earlier_size(loaded, size, earlier) != from })
  }

  if not is_revision(loaded, earlier) { return [] }

  sources = earlier_sizes(loaded, earlier)
  earlier.size_indexes().filter(from => has_own_amount(earlier, from) and not sources.has(from))
}
