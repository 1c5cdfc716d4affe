import random
import test_tabs { BrowserTab, css, open_blank_tab, open_tab, wait }
import ../rules/units { Mm }
import ../files/point_tables { cup_and_band }
import ../page_steps { choose_size, enter, figures, paste_table, summary, verdicts, walking }

with test_tabs

fn moves(tab: BrowserTab) -> List<Text> {
  ["Center front", "Inner", "Apex", "Outer", "Underarm"].map(mark => tab.value("Move {mark}"))
}

fn previewing(piece: Str) -> BrowserTab {
  tab = open_tab("/")
  tab.click("Let {piece} yield")
  tab
}

test "a preview draws where a notch was, and keeps the old figures beside the new" {
  tab = previewing("Lower cup")
  expect moves(tab) == ["0.0", "0.0", "-2.4", "0.0", "0.0"]
  expect tab.count(css(".piece.second .ghost")) == 1 and tab.count(css(".piece.first .ghost")) == 0
  expect tab.attribute(css(".close-up .second .notch"), "transform") is "translate(0.0)"
    | "translate(-0.0)"
  expect tab.attribute(css(".close-up .ghost"), "transform") == "translate(28.5)"
  expect tab.texts(css("#spans .was")) == ["48.3", "43.6"]
  expect tab.texts(css("#grid button .was"))
    == ["−2.4", "+2.3", "−3.2", "+3.1", "−1.8", "−2.4", "−3.1", "−3.9"]
  expect tab.texts(css("#grid .was:has(+ .whole)")) == ["−1.9", "−2.3", "−3.0", "−3.7"]
}

test "the other piece yields the other way, by less where its partner is gathered" {
  tab = previewing("Upper cup")
  choose_size(tab, "36B")

  // 51.8 mm is gathered onto 48.0, which is 3.0 more than the upper cup has.
  expect moves(tab) == ["0.0", "0.0", "3.0", "0.0", "1.8"]
  tab.type("Keep in place", "Apex")
  expect moves(tab) == ["-3.0", "-3.0", "0.0", "-2.9", "-1.1"]
  expect tab.texts(css(".direction"))
    == ["extends the edge", "toward Center front", "kept in place", "toward Apex", "trims the edge"]
  expect tab.is_disabled("Move Apex")
}

test "a move that's typed by hand is rechecked, and stays with its own size" {
  tab = previewing("Lower cup")
  enter(tab, "Move Apex", "-1")
  expect verdicts(tab)[1] == "1.4 mm extra on Lower cup"
  expect tab.is_visible("1 size would be off. Check the moves that you typed.")

  choose_size(tab, "36B")
  expect tab.value("Move Apex") == "-3.2"

  tab.click("Reset to the suggested moves")
  expect summary(tab) == "Every span meets, in every size"
}

test "a move that's still being typed stays with its size when another is chosen" {
  tab = previewing("Lower cup")
  tab.type("Move Apex", "-2")
  choose_size(tab, "36B")
  expect tab.value("Move Apex") == "-3.2"
  choose_size(tab, "34B")
  expect tab.value("Move Apex") == "-2.0"
}

test "a notch can't be typed past its neighbor, however large the number" {
  tab = previewing("Lower cup")
  enter(tab, "Move Apex", "50")
  expect tab.has_text(css(".panel .alert"), "In 34B, Apex and Outer would cross")
  expect tab.is_disabled("Apply correction")

  enter(tab, "Move Apex", "-900000000000000000")
  expect tab.has_text(css(".panel .alert"), "In 34B, Apex would be over a meter")

  enter(tab, "Move Apex", "-2")
  expect tab.is_enabled("Apply correction")
}

test "a correction for one size leaves the others' fields shut" {
  tab = previewing("Lower cup")
  tab.type("Sizes", "Only 36B")
  expect tab.is_disabled("Move Apex") and tab.value("Move Apex") == "0.0"
  tab.click("Apply correction")
  expect summary(tab) == "5 spans and 3 whole seams are off, in 4 of 6 sizes"
}

test "under one set of moves, a move typed in any size goes to all, until a new choice drops it" {
  tab = previewing("Lower cup")
  tab.type("Sizes", "All by 34B’s moves")
  choose_size(tab, "40B")
  enter(tab, "Move Underarm", "-0.5")
  choose_size(tab, "32B")
  expect moves(tab) == ["0.0", "0.0", "-2.4", "0.0", "-0.5"]

  // From this end, the apex is placed by the span after it, which is 2.3 mm short in 34B.
  tab.type("Keep in place", "Underarm")
  expect moves(tab) == ["0.0", "0.0", "-2.3", "0.0", "0.0"]
}

test "the size tabs count what would be off after the preview" {
  tab = previewing("Lower cup")
  tab.type("Sizes", "Only 36B")
  expect tab.texts(css(".tally.off")) == ["2 off", "1 off", "1 off", "1 off"]
}

test "a move that can't be read isn't applied as the suggested one" {
  tab = previewing("Lower cup")
  tab.type("Move Apex", "-1.25")
  tab.click("Apply correction")
  expect tab.texts(css(".changes p")) == []

  tab.type("Move Apex", "-1.2")
  tab.click("Apply correction")
  expect tab.texts(css(".changes p"))[1] == "Lower cup Apex: 1.2 mm, toward Inner"
}

test "a move that can't be read isn't dropped without a word when another size is chosen" {
  tab = previewing("Lower cup")
  enter(tab, "Move Apex", "-1.2")
  choose_size(tab, "36B")
  expect tab.count(css(".toast")) == 0

  tab.type("Move Apex", "-1.25")
  choose_size(tab, "38B")
  expect tab.has_text(css(".toast"), "The move for Apex in 36B wasn’t taken.")

  // Apply turns back to it, and Reset clears it.
  tab.click("Apply correction")
  expect tab.is_disabled("Undo")
  expect tab.value("Move Apex") == "-1.25" and tab.is_focused("Move Apex")
  tab.click("Reset to the suggested moves")
  expect tab.value("Move Apex") == "-3.2"
}

test "the arrow keys step a move by a tenth" {
  tab = previewing("Lower cup")
  tab.press_in("Move Apex", "up")
  expect tab.value("Move Apex") == "-2.3"
  tab.type("Move Apex", "-1")
  tab.press_in("Move Apex", "down")
  expect tab.value("Move Apex") == "-1.1" and verdicts(tab)[1] == "1.3 mm extra on Lower cup"
}

fn put_in(tab: BrowserTab, field: Str, text: Str, is_pasted: Bool) {
  // Asking for layout moves the test to Chromium, whose fields have their own ways with text.
  _ = tab.bounding_box(field)
  if is_pasted {
    tab.press_in(field, "control+a")
    tab.paste(field, text)
  } else {
    tab.type(field, text)
  }
}

test "a move can have the minus that the page prints" {
  is_pasted = each(false, true)
  tab = walking("0 100:a 200", "0 103:a 200")
  tab.click("Let Band yield")
  put_in(tab, "Move a", "−2.5", is_pasted)
  tab.press_in("Move a", "enter")
  expect figures(tab) == ["−0.5", "+0.5"]
}

test "a move with a decimal comma is left as written, and stops Apply" {
  is_pasted = each(false, true)
  tab = walking("0 100:a 200", "0 103:a 200")
  tab.click("Let Band yield")
  put_in(tab, "Move a", "-2,5", is_pasted)
  tab.click("Apply correction")
  expect tab.value("Move a") == "-2,5" and tab.texts(css(".changes p")) == []
}

// Wherever one of these is put before a number's last digit, it's no longer a plain number.
const strays: List<Text> = [",", "e", "1 ", "_", "'", "–", "mm", "..", "+-", "−−", "½"]

test "any move is either taken as it reads, or left as written and not applied" {
  set_time_limit(120s)
  (seed, language) = each((1, "en"), (2, "de"))
  var rng = random.new(seed)
  tab = open_blank_tab()
  tab.set_language(language)
  tab.visit("/")
  paste_table(tab, cup_and_band("0 100:a 200", "0 103:a 200"))
  tab.click("Walk these pieces")
  tab.click("Let Band yield")
  for stray in strays {
    (sign, way) = [("", 1), ("+", 1), ("-", -1), ("−", -1)][rng.below(4)]
    (whole, tenth) = (1 + rng.below(20), rng.below(10))
    put_in(tab, "Move a", "{sign}{whole}.{tenth}", is_pasted: rng.below(2) == 0)
    tab.press_in("Move a", "enter")
    taken = Mm.units(way * (whole * 10 + tenth))
    expect figures(tab) == [words.signed(-3 - taken), words.signed(3 + taken)]

    // The text has to outlast whatever she does before Apply.
    mistake = if rng.below(2) == 0 { "{sign}{whole}{stray}1" } else { "{sign}{stray}{whole}.1" }
    put_in(tab, "Move a", mistake, is_pasted: rng.below(2) == 0)
    if rng.below(2) == 0 { tab.click(["Next notch", "Previous notch"][rng.below(2)]) }
    tab.click("Apply correction")
    expect not tab.is_visible("Apply anyway") and not tab.is_visible("Export points")
    expect tab.value("Move a") == mistake

    // The clock stands still unless it's told to run, and the warnings would pile up.
    wait(10s)
  }
}
