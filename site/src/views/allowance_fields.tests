import test_tabs { BrowserTab, css }
import ../page_steps { enter, figures, straight_lines, walking_table }

with test_tabs

const amount = "Amount for Start → End"
const unit = "Unit for Start → End"

fn pulled_by_15(elastic: Str) -> BrowserTab {
  tab = walking_table(straight_lines([("Elastic", "M", elastic), ("Opening", "M", "0 500")]))
  tab.type("Intent for Start → End", "Pull Elastic")
  enter(tab, amount, "15")
  tab
}

test "elastic that's cut to a 15% reduction meets as % of longer" {
  tab = pulled_by_15("0 425")
  expect figures(tab) == ["−11.3"]
  tab.type(unit, "% of longer")
  expect tab.texts(css(".allowed")) == ["75.0"] and figures(tab) == ["0.0"]
  expect tab.texts(css("figcaption > *")).last() == "Elastic pulled 15% of longer"
}

test "either piece can yield to a reduction" {
  (piece, move) = each(("Elastic", "-3.0"), ("Opening", "3.5"))
  tab = pulled_by_15("0 428")
  tab.type(unit, "% of longer")
  expect figures(tab) == ["+3.0"]
  tab.click("Let {piece} yield")
  expect tab.value("Move End") == move and figures(tab) == ["0.0"]
}

test "a reduction goes up to 70, and one past that stops Apply" {
  tab = pulled_by_15("0 425")
  tab.type(unit, "% of longer")
  enter(tab, amount, "70")
  expect figures(tab) == ["+275.0"]
  enter(tab, amount, "70.1")
  expect figures(tab) == ["+275.0"]

  tab.click("Let Elastic yield")
  tab.type(amount, "70.1")
  tab.click("Apply correction")
  expect not tab.is_visible("Export points")
  enter(tab, amount, "69")
  tab.click("Apply correction")
  expect tab.is_visible("Export points")
}

test "a unit that would put the amount out of range is refused, with the reason" {
  tab = pulled_by_15("0 425")
  enter(tab, amount, "80")
  before = tab.stored(:local, "seam")
  tab.type(unit, "% of longer")
  expect tab.is_visible("The unit wasn’t changed, since 80.0 is over the limit of 70% of longer.")
  expect tab.value(unit) == "percent" and tab.stored(:local, "seam") == before
}
