import test_tabs { css, open_tab }
import ../page_steps { choose_size, enter, summary }

with test_tabs

const at_first = "8 spans and 3 whole seams are off, in 5 of 6 sizes"
const settled = "Every span meets, in every size"

test "a preview shows the moves and every size's recheck, and changes nothing" {
  tab = open_tab("/")
  tab.click("Let Lower cup yield")
  choose_size(tab, "36B")
  expect tab.texts(css(".direction"))
    == ["kept in place", "stays", "toward Inner", "stays", "trims the edge"]
  expect tab.texts(css(".worst"))
    == ["0.2 → 0.2", "2.4 → 0.6", "3.2 → 0.1", "2.4 → 0.2", "3.1 → 0.3", "3.9 → 0.4"]
  expect tab.is_visible("Preview, not applied") and summary(tab) == settled

  tab.click("Cancel")
  expect not tab.is_visible("Preview, not applied") and summary(tab) == at_first
  expect tab.is_disabled("Undo")
}

test "an applied correction moves only the piece that yields, and is one step to undo" {
  tab = open_tab("/")
  tab.click("Let Lower cup yield")
  tab.click("Apply correction")
  expect summary(tab) == settled and not tab.is_visible("Preview, not applied")
  expect tab.texts(css(".first-length")) == ["47.0", "42.5", "42.5", "56.0"]
  expect tab.texts(css(".second-length")) == ["47.1", "45.9", "46.0", "56.6"]

  tab.click("Let Lower cup yield")
  expect tab.is_visible("Every size already meets.") and tab.is_disabled("Apply correction")

  tab.click("Undo")
  expect summary(tab) == at_first and tab.is_disabled("Undo")
}

test "one size's moves are rechecked in the others, and spoiling them takes a second yes" {
  tab = open_tab("/")
  tab.click("Let Lower cup yield")
  tab.type("Sizes", "All by 34B’s moves")
  expect tab.texts(css(".recheck .state"))
    == ["Newly off", "Meets", "Still off", "Newly off", "Newly off", "Newly off"]

  tab.click("Apply correction")
  expect tab.is_visible("In 4 sizes, it puts a span out of tolerance that meets now.")
  tab.press("escape")
  expect tab.is_disabled("Undo")

  tab.click("Apply correction")
  tab.click("Apply anyway")
  expect summary(tab) == "12 spans and 3 whole seams are off, in 5 of 6 sizes"
    and tab.is_enabled("Undo")
}

test "with both ends held, the page says when notches alone aren't enough" {
  tab = open_tab("/")
  tab.click("Let Lower cup yield")
  tab.type("Keep in place", "Both ends (move only notches)")
  expect tab.is_visible("Every size would meet.")

  // 40B and 42B are 3.0 and 3.7 mm long, which is over 0.7 mm for each of their four spans.
  enter(tab, "Tolerance", "0.7")
  expect tab.texts(css("#advice")) == [
    "2 sizes would be off. With both ends kept, the spans can only share the difference. Let an end move.",
  ]
}

test "locking a piece ends its preview, and it can't be chosen until it's unlocked" {
  tab = open_tab("/")
  tab.click("Let Lower cup yield")
  tab.click("Lock Lower cup")
  expect summary(tab) == at_first and tab.is_disabled("Let Lower cup yield")

  tab.click("Lock Upper cup")
  expect tab.is_visible("Both pieces are locked. Unlock one to correct this seam.")

  tab.click("Lock Lower cup")
  expect summary(tab) == at_first and tab.is_enabled("Let Lower cup yield")
}

test "a piece that another tab locks while the question is open isn't moved" {
  tab = open_tab("/")
  tab.click("Let Lower cup yield")
  tab.type("Sizes", "All by 34B’s moves")
  tab.click("Apply correction")
  open_tab("/").click("Lock Lower cup")
  tab.click("Apply anyway")
  expect tab.is_visible("The seam has changed, so nothing was applied.")
  expect summary(tab) == at_first
}

test "an allowance that would use up a whole span is refused, and says where" {
  tab = open_tab("/")
  tab.type("Unit for Inner → Apex", "mm")
  enter(tab, "Amount for Inner → Apex", "60")
  tab.click("Let Upper cup yield")
  expect tab.texts(css(".panel .alert"))
    == ["In 32B, Inner and Apex would cross or come within 1 mm. Notches have to stay in order."]
  expect tab.is_disabled("Apply correction")
}

test "nothing is applied while a figure that the correction rests on can't be read" {
  set_time_limit(120s)
  field = each("Move Apex", "Amount for Inner → Apex", "Tolerance", "Whole-seam tolerance")
  tab = open_tab("/")
  tab.click("Let Lower cup yield")
  for mistake in ["0.25", "1.50", "", "1e"] {
    tab.type(field, mistake)
    tab.click("Apply correction")
    expect tab.is_disabled("Undo")
  }

  // Enter only takes the figure, and leaves the preview to be looked at.
  enter(tab, field, "2")
  expect tab.is_visible("Preview, not applied") and not tab.is_visible("Export points")
  tab.click("Apply correction")
  expect tab.is_visible("Export points")
}
