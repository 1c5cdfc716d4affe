import test_tabs { BrowserTab, css, open_tab }
import ../page_steps {
  choose_size, enter, figures, graded_seam, graded_table, summary, walking, walking_table,
}

with test_tabs

const at_first = "8 spans and 3 whole seams are off, in 5 of 6 sizes"
const settled = "Every span meets, in every size"

test "a preview shows the moves and every size's recheck, and changes nothing" {
  tab = open_tab("/")
  tab.click("Let Lower cup yield")
  choose_size(tab, "36B")
  expect tab.texts(css(".direction"))
    == ["kept in place", "stays", "toward Inner", "stays", "trims the edge"]
  expect tab.texts(css(".worst"))
    == ["0.2 → 0.2", "2.4 → 0.6", "3.2 → 0.1", "2.4 → 0.2", "3.1 → 0.3", "3.9 → 0.4"]
  expect tab.texts(css(".in-all"))
    == ["0.3 → 0.3", "0.8 → 0.8", "1.9 → 0.1", "2.3 → 0.1", "3.0 → 0.1", "3.7 → 0.2"]
  expect tab.is_visible("Preview, not applied") and summary(tab) == settled

  tab.click("Cancel")
  expect not tab.is_visible("Preview, not applied") and summary(tab) == at_first
  expect tab.is_disabled("Undo")
}

test "an applied correction moves only the piece that yields, and is one step to undo" {
  tab = open_tab("/")
  tab.click("Let Lower cup yield")
  tab.click("Apply correction")
  expect summary(tab) == settled and not tab.is_visible("Preview, not applied")
  expect tab.texts(css(".first-length")) == ["47.0", "42.5", "42.5", "56.0"]
  expect tab.texts(css(".second-length")) == ["47.1", "45.9", "46.0", "56.6"]

  tab.click("Let Lower cup yield")
  expect tab.is_visible("Every size already meets.") and tab.is_disabled("Apply correction")

  tab.click("Undo")
  expect summary(tab) == at_first and tab.is_disabled("Undo")
}

test "one size's moves are rechecked in the others, and spoiling them takes a second yes" {
  tab = open_tab("/")
  tab.click("Let Lower cup yield")
  tab.type("Sizes", "All by 34B’s moves")
  expect tab.texts(css(".recheck .state"))
    == ["Newly off", "Meets", "Still off", "Newly off", "Newly off", "Newly off"]

  tab.click("Apply correction")
  expect tab.is_visible(
    "In 4 sizes, it puts a span or the whole seam out of tolerance that meets now."
  )
  tab.press("escape")
  expect tab.is_disabled("Undo")

  tab.click("Apply correction")
  tab.click("Apply anyway")
  expect summary(tab) == "12 spans and 3 whole seams are off, in 5 of 6 sizes"
    and tab.is_enabled("Undo")
}

test "when one size's moves fall short in the others, the advice is to correct each by its own walk" {
  tab = walking_table(graded_table())
  tab.click("Let Band yield")
  tab.type("Sizes", "All by S’s moves")
  expect tab.texts(css(".recheck .state")) == ["Meets", "Still off", "Still off"]
  expect figures(tab) == ["0.0", "+3.0", "+6.0"]
  expect tab.texts(css("#advice"))
    == ["2 sizes would be off. Try correcting each size by its own walk."]
}

test "with both ends held, the page says when notches alone aren't enough" {
  tab = open_tab("/")
  tab.click("Let Lower cup yield")
  tab.type("Keep in place", "Both ends (move only notches)")
  enter(tab, "Whole-seam tolerance", "4")
  expect tab.is_visible("Every size would meet.")

  // 40B and 42B are 3.0 and 3.7 mm long, which is over 0.7 mm for each of their four spans.
  enter(tab, "Tolerance", "0.7")
  expect tab.texts(css("#advice")) == [
    "2 sizes would be off. With both ends kept, the spans can only share the difference. Let an end move.",
  ]
}

test "locking a piece ends its preview, and it can't be chosen until it's unlocked" {
  tab = open_tab("/")
  tab.click("Let Lower cup yield")
  tab.click("Lock Lower cup")
  expect summary(tab) == at_first and tab.is_disabled("Let Lower cup yield")

  tab.click("Lock Upper cup")
  expect tab.is_visible("Both pieces are locked. Unlock one to correct this seam.")

  tab.click("Lock Lower cup")
  expect summary(tab) == at_first and tab.is_enabled("Let Lower cup yield")
}

test "a piece that another tab locks while the question is open isn't moved" {
  tab = open_tab("/")
  tab.click("Let Lower cup yield")
  tab.type("Sizes", "All by 34B’s moves")
  tab.click("Apply correction")
  open_tab("/").click("Lock Lower cup")
  tab.click("Apply anyway")
  expect tab.is_visible("The seam has changed, so nothing was applied.")
  expect summary(tab) == at_first
}

test "an allowance that would use up a whole span is refused, and says where" {
  tab = open_tab("/")
  tab.type("Unit for Inner → Apex", "mm")
  enter(tab, "Amount for Inner → Apex", "60")
  tab.click("Let Upper cup yield")
  expect tab.texts(css(".panel .alert"))
    == ["In 32B, Inner and Apex would cross or come within 1 mm. Notches have to stay in order."]
  expect tab.is_disabled("Apply correction")
}

test "nothing is applied while a figure that the correction rests on can't be read" {
  set_time_limit(120s)
  field = each("Move Apex", "Amount for Inner → Apex", "Tolerance", "Whole-seam tolerance")
  tab = open_tab("/")
  tab.click("Let Lower cup yield")
  for mistake in ["0.25", "1.50", "", "1e"] {
    tab.type(field, mistake)
    tab.click("Apply correction")
    expect tab.is_disabled("Undo")
  }

  // Enter only takes the figure, and leaves the preview to be looked at.
  enter(tab, field, if field == "Move Apex" { "-2" } else { "2" })
  expect tab.is_visible("Preview, not applied") and not tab.is_visible("Export points")
  tab.click("Apply correction")
  expect tab.is_visible("Export points")
}

test "Apply asks before an error grows, but not when it only falls short" {
  tab = walking("0 100", "0 103")
  tab.click("Let Band yield")
  enter(tab, "Move End", "30")
  expect figures(tab) == ["−33.0"] and tab.texts(css(".recheck .state")) == ["Worse"]
  before = tab.stored(:local, "seam")
  tab.click("Apply correction")
  expect tab.is_visible("In 1 size, it makes an error larger.")
  tab.press("escape")
  expect tab.stored(:local, "seam") == before

  enter(tab, "Move End", "-1")
  expect figures(tab) == ["−2.0"] and tab.texts(css(".recheck .state")) == ["Still off"]
  tab.click("Apply correction")
  expect tab.texts(css(".changes p")) == ["Band End: 1.0 mm, trims the edge", "1 span off"]

  // Putting it back makes the error larger again, and doesn't ask.
  tab.click("Put Band back as it was loaded")
  expect figures(tab) == ["−3.0"]
}

test "moves that spoil only the whole seam take a yes, and aren't exported as meeting" {
  tab = walking("0 40:a 80:b 120", "0 40:a 80:b 120")
  tab.click("Let Band yield")
  for (mark, move) in [("a", "1"), ("b", "2"), ("End", "3")] { enter(tab, "Move {mark}", move) }
  expect figures(tab) == ["−1.0", "−1.0", "−1.0"] and tab.count(css("#grid button.off")) == 0
  expect tab.texts(css("#grid .off .whole")) == ["−3.0"]
  expect tab.texts(css(".recheck .state")) == ["Newly off"]

  tab.click("Apply correction")
  expect not tab.is_visible("Export all sizes")
  tab.click("Apply anyway")
  expect tab.texts(css(".changes .off")) == ["whole seam off"]
  tab.click("Export all sizes")
  rows = tab.downloads()[0].text().lines()[1..]
  expect rows.size == 3 and rows.all(row => row.ends_with(",whole seam off"))
}

fn moves_of(tab: BrowserTab) -> List<Text> {
  ["a", "b", "c", "End"].map(mark => tab.value("Move {mark}"))
}

const even_cup = "0 40:a 80:b 120:c 160"

test "a whole seam that's off is mended in every span, unless both ends are kept" {
  tab = walking(even_cup, "0 41:a 82:b 123:c 164")
  tab.click("Let Band yield")
  expect moves_of(tab) == ["-1.0", "-2.0", "-3.0", "-4.0"]
  expect tab.texts(css(".recheck .state")) == ["Meets"]

  tab.type("Keep in place", "Both ends (move only notches)")
  expect moves_of(tab) == ["0.0", "0.0", "0.0", "0.0"] and tab.is_disabled("Apply correction")
  expect tab.is_visible("1 size would be off. For the whole seam, an end has to move.")

  tab.type("Keep in place", "Start")
  enter(tab, "Whole-seam tolerance", "4.0")
  expect moves_of(tab) == ["0.0", "0.0", "0.0", "0.0"]
    and tab.is_visible("Every size already meets.")
}

test "the fewest moves stand only if they leave the whole seam meeting" {
  (band, moves, whole) = each(
    ("0 41:a 82:b 123:c 166", "-1.0 -2.0 -3.0 -6.0", "0.0"),
    ("0 43:a 80:b 120:c 160.5", "-3.0 0.0 0.0 0.0", "−0.5"),
  )
  tab = walking(even_cup, band)
  tab.click("Let Band yield")
  expect moves_of(tab).join(" ") == moves and tab.texts(css("#grid .whole")) == [whole]
}

test "the recheck says so when rounding leaves the whole seam off" {
  // Each of 15 spans is 0.04 mm long, which no move of a tenth can mend.
  (cup, band) = (
    List.filled_by(16, i => "{i * 10}:x"),
    List.filled_by(16, i => "{(F64(i) * 10.04).to_fixed(2)}:x"),
  )
  tab = walking(cup.join(" "), band.join(" "))
  enter(tab, "Whole-seam tolerance", "0.5")
  tab.click("Let Band yield")
  expect tab.texts(css(".recheck .state")) == ["Still off"]
  expect tab.texts(css("#advice"))
    == ["1 size would be off. Rounding each span to 0.1 mm still leaves the whole seam off."]
}

test "Apply stays under the pointer when leaving a field changes the rechecks" {
  hold = each("Start", "Both ends (move only notches)")
  tab = walking("0 100:a 200", "0 110:a 222")
  tab.resize(1280, 1000)
  tab.click("Let Band yield")
  tab.type("Keep in place", hold)
  before = tab.bounding_box("Apply correction")
  enter(tab, "Move a", "30")
  expect tab.texts(css(".recheck .state")) == ["Worse"]
  expect tab.bounding_box("Apply correction") == before
}

fn end_moves(tab: BrowserTab) -> List<Text> {
  ["S", "M", "L"].map(size => {
    choose_size(tab, size)
    tab.value("Move End")
  })
}

test "each size is corrected by its own amount" {
  tab = graded_seam(["4", "7", "8"])
  tab.click("Let Cup yield")
  expect end_moves(tab) == ["0.0", "0.0", "-2.0"]

  tab.type("Sizes", "All by L’s moves")
  expect figures(tab) == ["−2.0", "−2.0", "0.0"]
  expect tab.texts(css(".recheck .state")) == ["Newly off", "Newly off", "Meets"]
  tab.click("Apply correction")
  expect tab.is_visible("Apply this anyway?")
}

test "a size that's not set can't be moved, and the others are corrected without it" {
  refusal = "In M, Start → End is not set. Give it an amount before moving that size’s marks."
  tab = graded_seam(["4", "", "8"])
  tab.click("Let Cup yield")
  tab.type("Sizes", "All by L’s moves")
  expect tab.texts(css(".panel .alert")) == [refusal] and tab.is_disabled("Apply correction")

  tab.type("Sizes", "Each by its own walk")
  choose_size(tab, "M")
  enter(tab, "Move End", "-1")
  expect tab.texts(css(".panel .alert")) == [refusal] and tab.is_disabled("Apply correction")

  tab.click("Reset to the suggested moves")
  expect end_moves(tab) == ["0.0", "0.0", "-2.0"]
  expect tab.texts(css(".recheck .state")) == ["Meets", "Not set", "Meets"]
  expect tab.texts(css(".recheck.unset small")) == ["Span not set", "Seam not set"]
  expect tab.texts(css("#advice")) == ["1 size is not set, so no move is suggested there."]

  tab.click("Apply correction")
  expect summary(tab) == "M is not set"
  expect tab.texts(css(".changes p"))
    == ["No change", "No change", "not set", "Cup End: 2.0 mm, trims the edge"]
  tab.click("Export all sizes")
  expect tab.downloads()[0].text().lines()[2] == "M,,,,no change,,,,,not set"
}
