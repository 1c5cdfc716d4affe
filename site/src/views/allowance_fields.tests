import test_tabs { BrowserTab, css }
import ../files/point_tables { straight_lines }
import ../page_steps {
  amounts_in, choose_size, enter, figures, graded_seam, graded_seam_gathered_by_7, summary,
  verdicts, walking_table,
}

with test_tabs

const amount = "Amount for Start → End"
const by_size = "By size for Start → End"
const unit = "Unit for Start → End"

fn pulled_by_15(elastic: Str) -> BrowserTab {
  tab = walking_table(straight_lines([("Elastic", "M", elastic), ("Opening", "M", "0 500")]))
  tab.type("Intent for Start → End", "Pull Elastic")
  enter(tab, amount, "15")
  tab
}

test "elastic that's cut to a 15% reduction meets as % of longer" {
  tab = pulled_by_15("0 425")
  expect figures(tab) == ["−11.3"]
  tab.type(unit, "% of longer")
  expect tab.texts(css(".allowed")) == ["75.0"] and figures(tab) == ["0.0"]
  expect tab.texts(css("figcaption > *")).last() == "Elastic pulled 15% of longer"
}

test "either piece can yield to a reduction" {
  (piece, move) = each(("Elastic", "-3.0"), ("Opening", "3.5"))
  tab = pulled_by_15("0 428")
  tab.type(unit, "% of longer")
  expect figures(tab) == ["+3.0"]
  tab.click("Let {piece} yield")
  expect tab.value("Move End") == move and figures(tab) == ["0.0"]
}

test "a reduction goes up to 70, and one past that stops Apply" {
  tab = pulled_by_15("0 425")
  tab.type(unit, "% of longer")
  enter(tab, amount, "70")
  expect figures(tab) == ["+275.0"]
  enter(tab, amount, "70.1")
  expect figures(tab) == ["+275.0"]

  tab.click("Let Elastic yield")
  tab.type(amount, "70.1")
  tab.click("Apply correction")
  expect not tab.is_visible("Export points")
  enter(tab, amount, "69")
  tab.click("Apply correction")
  expect tab.is_visible("Export points")
}

test "a unit that would put the amount out of range is refused, with the reason" {
  tab = pulled_by_15("0 425")
  enter(tab, amount, "80")
  before = tab.stored(:local, "seam")
  tab.type(unit, "% of longer")
  expect tab.is_visible("The unit wasn’t changed, since 80.0 is over the limit of 70% of longer.")
  expect tab.value(unit) == "percent" and tab.stored(:local, "seam") == before
}

test "a cup that's gathered by size meets in each, and the switch is undone and saved" {
  tab = graded_seam_gathered_by_7()
  expect figures(tab) == ["−3.0", "0.0", "+3.0"]
  tab.click(by_size)
  expect figures(tab) == ["−3.0", "0.0", "+3.0"]
  expect amounts_in(tab, ["S", "M", "L"]) == ["7.0", "7.0", "7.0"]

  enter(tab, "{amount} in S", "4")
  enter(tab, "{amount} in L", "10")
  expect figures(tab) == ["0.0", "0.0", "0.0"] and summary(tab) == "Every span meets, in every size"
  tab.click("Let Cup yield")
  expect tab.is_visible("Every size already meets.") and tab.is_disabled("Apply correction")
  tab.click("Cancel")

  choose_size(tab, "L")
  tab.click(by_size)
  expect figures(tab) == ["−6.0", "−3.0", "0.0"] and tab.value(amount) == "10.0"
  tab.click("Undo")
  expect amounts_in(tab, ["S", "M", "L"]) == ["4.0", "7.0", "10.0"]
  tab.reload()
  expect amounts_in(tab, ["S", "M", "L"]) == ["4.0", "7.0", "10.0"] and tab.is_checked(by_size)
}

test "a blank has no figure and no tick, and can't be given to every size" {
  tab = graded_seam(["4", "", "8"])
  choose_size(tab, "M")
  expect figures(tab) == ["0.0", "Not set", "+2.0"] and verdicts(tab) == ["Not set"]
  expect tab.texts(css("#grid .whole")) == ["0.0", "Not set", "+2.0"]
  expect tab.texts(css(".allowed")) == [""]
  expect tab.texts(css(".tally")) == ["", "not set", "1 off"]
  expect tab.texts(css("figcaption > *"))[1..] == ["Not set", "No amount for this size"]
  expect summary(tab) == "1 span is off, in 1 of 3 sizes, and M is not set"

  tab.click(by_size)
  expect tab.is_visible("By size stays on, since M has no amount to give the other sizes.")
  expect tab.is_checked(by_size) and figures(tab) == ["0.0", "Not set", "+2.0"]

  enter(tab, "{amount} in M", "0")
  expect figures(tab) == ["0.0", "+7.0", "+2.0"]
}

test "a mistyped amount by size isn't taken as a blank, and stops Apply" {
  set_time_limit(120s)
  (chosen, too_much) = each(("mm", "200.1"), ("% of longer", "70.1"))

  // L is off in either unit, so there's something to apply.
  tab = graded_seam(["4", "7", "5"])
  tab.type(unit, chosen)
  tab.click("Let Cup yield")
  before = tab.stored(:local, "seam")
  for mistake in [too_much, "-1", "0.25", "1e"] {
    tab.type("{amount} in M", mistake)
    tab.click("Apply correction")
    expect tab.stored(:local, "seam") == before
  }

  enter(tab, "{amount} in M", "")
  tab.click("Apply correction")
  expect tab.is_visible("Export points")
}

test "a unit is refused for any size's amount, and otherwise keeps them, even with pieces locked" {
  tab = graded_seam(["", "7", "80"])
  tab.click("Lock Cup")
  tab.click("Lock Band")
  tab.type(unit, "% of longer")
  expect tab.is_visible(
    "The unit wasn’t changed, since 80.0 in L is over the limit of 70% of longer."
  )
  expect tab.value(unit) == "mm"

  enter(tab, "{amount} in L", "10")
  tab.type(unit, "% of longer")
  expect amounts_in(tab, ["S", "M", "L"]) == ["", "7.0", "10.0"]
  expect figures(tab) == ["Not set", "−1.2", "−3.0"]
}

test "an amount isn't saved over sizes or amounts that another tab has just changed" {
  (mine, changed) = each((`["S","M","L"]`, `["L","M","S"]`), ("[4.0,7.0,8.0]", "[4.0,9.0,8.0]"))
  tab = graded_seam(["4", "7", "8"])
  theirs = (tab.stored(:local, "seam") else panic("it was just saved")).replace(mine, changed)
  tab.store(:local, "seam", theirs, is_heard: false)
  enter(tab, "{amount} in S", "5")
  expect tab.stored(:local, "seam") == theirs
  expect tab.is_visible("The seam has changed, so that wasn’t taken.")
}
