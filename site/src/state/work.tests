import json
import random
import test_tabs { BrowserTab, css, open_tab }
import ../page_steps { enter, figures, paste_table, summary }

with test_tabs

fn saved(tab: BrowserTab) -> Seam {
  text = tab.stored(:local, "seam") else return Sample.cup_seam.seam()
  json.try_decode<Seam>(text) else panic("the saved seam can't be read")
}

// Another tab corrects the lower cup and may lock it, and this one hasn't yet heard.
fn change_elsewhere(tab: BrowserTab, locks: Bool) -> Seam {
  var theirs = saved(tab)
  theirs.correct(Correction { side: :second, moves: List.filled(6, [0, 0, 0, 0, 0.5]) })
  theirs.set_locked(:second, locks)
  tab.store(:local, "seam", json.encode(theirs), is_heard: false)
  theirs
}

test "a piece that another tab has just locked isn't altered by any control" {
  set_time_limit(120s)
  control = each("Apply correction", "Put Lower cup back as it was loaded", "Undo", "Redo")
  tab = open_tab("/")
  tab.click("Let Lower cup yield")
  tab.type("Sizes", "Only 36B")
  tab.click("Apply correction")
  enter(tab, "Tolerance", "0.9")
  tab.click("Undo")
  tab.click("Let Lower cup yield")

  locked = change_elsewhere(tab, locks: true)
  tab.click(control)
  expect saved(tab) == locked
}

test "undoing a change keeps what another tab had done just before it" {
  tab = open_tab("/")
  enter(tab, "Tolerance", "0.9")
  locked = change_elsewhere(tab, locks: true)
  enter(tab, "Tolerance", "0.8")
  expect saved(tab).tolerance == 0.8
  tab.click("Undo")
  expect saved(tab) == locked and tab.is_disabled("Undo")
}

test "a correction isn't made on top of one that it wasn't rechecked against" {
  tab = open_tab("/")
  tab.click("Let Lower cup yield")
  theirs = change_elsewhere(tab, locks: false)
  tab.click("Apply correction")
  expect saved(tab) == theirs and tab.is_visible("The seam has changed, so nothing was applied.")
}

test "a revision keeps a lock that another tab has just set" {
  tab = open_tab("/")
  paste_table(tab, Sample.cup_seam.table())
  _ = change_elsewhere(tab, locks: true)
  tab.click("Walk these pieces")
  expect saved(tab).second.is_locked and not saved(tab).has_moved_or_added_marks()
}

fn click_if_offered(tab: BrowserTab, control: Str) {
  if tab.is_visible(control) and tab.is_enabled(control) { tab.click(control) }
}

fn use_a_control(tab: BrowserTab, edit rng: random.Rng) {
  piece = ["Upper cup", "Lower cup"][rng.below(2)]
  match rng.below(4) {
    0 => tab.click("Lock {piece}")
    1 => click_if_offered(tab, "Put {piece} back as it was loaded")
    else => {
      click_if_offered(tab, "Let {piece} yield")
      if tab.is_visible("Move Outer") { enter(tab, "Move Outer", "{rng.between(1, 3)}") }
      click_if_offered(tab, "Apply correction")
      click_if_offered(tab, "Apply anyway")
    }
  }
}

test "Undo and Redo retrace the saved seams, and no step moves a piece that's locked" {
  set_time_limit(120s)
  var rng = random.new(each(1, 2)), steps_beside_a_lock = 0
  tab = open_tab("/")
  unlocked = saved(tab)
  tab.click("Lock Upper cup")
  var versions: List<Seam> = [unlocked, saved(tab)], at = 1
  for _ in 0..40 {
    before = saved(tab)
    match rng.below(8) {
      0 | 1 => if at > 0 {
        tab.click("Undo")
        at -= 1
      }
      2 => if at + 1 < versions.size {
        tab.click("Redo")
        at += 1
      }
      else => {
        use_a_control(tab, edit rng)
        if saved(tab) != before {
          at += 1
          versions.truncate(at)
          versions.push(saved(tab))
        }
      }
    }

    after = saved(tab)
    expect after == versions[at]
    expect tab.is_enabled("Undo") == (at > 0) and tab.is_enabled("Redo") == (at + 1 < versions.size)
    for side in Side.all {
      if not before.piece(side).is_locked { continue }
      expect after.piece(side).edges == before.piece(side).edges
      if after.piece(side.other()).edges != before.piece(side.other()).edges {
        steps_beside_a_lock += 1
      }
    }
  }

  expect steps_beside_a_lock > 0
}

test "changes can be undone and redone, and outlast a reload" {
  tab = open_tab("/")
  expect tab.is_disabled("Undo")
  enter(tab, "Tolerance", "4")
  tab.click("Undo")
  expect tab.value("Tolerance") == "1.0" and tab.is_disabled("Undo")
  tab.press("control+shift+z")
  expect tab.value("Tolerance") == "4.0"
  tab.reload()
  expect summary(tab) == "The whole seam is off, in 3 of 6 sizes"
}

test "another tab's change shows here, and can't be erased by Undo" {
  tab = open_tab("/")
  enter(tab, "Tolerance", "2")
  enter(open_tab("/"), "Tolerance", "4")
  expect tab.value("Tolerance") == "4.0" and tab.is_disabled("Undo")
}

test "a seam that was saved before the whole seam had a tolerance gets 2.0" {
  tab = open_tab("/")
  enter(tab, "Tolerance", "4")
  saved = tab.stored(:local, "seam") else panic("it was just saved")
  older = saved.replace(`,"whole_tolerance":2.0`, "")
  expect not older.contains("whole")
  tab.store(:local, "seam", older)
  tab.reload()
  expect tab.value("Tolerance") == "4.0" and tab.value("Whole-seam tolerance") == "2.0"

  // No span is off, so it opens at the first size whose whole seam is.
  expect tab.texts(css("[aria-selected=true] .size-name")) == ["38B"]
}

// This is what the page saved before amounts could be by size.
const older_seam = """
  \{"sizes":["M"],"mark_names":["Start","a","b","End"],
  "first":\{"name":"Cup","is_locked":false,"edges":[\{
    "points":[\{"x":0,"y":0},\{"x":155000,"y":0}],
    "marks":[\{"drafted":0,"moved":0.0},\{"drafted":55000,"moved":0.0},
      \{"drafted":103000,"moved":0.0},\{"drafted":155000,"moved":0.0}]}]},
  "second":\{"name":"Band","is_locked":false,"edges":[\{
    "points":[\{"x":0,"y":0},\{"x":155000,"y":0}],
    "marks":[\{"drafted":0,"moved":0.0},\{"drafted":50000,"moved":0.0},
      \{"drafted":100000,"moved":0.0},\{"drafted":155000,"moved":0.0}]}]},
  "allowances":[\{"handling":"gathered","side":"first","amount":10.0,"unit":"percent"},
    \{"handling":"pulled","side":"first","amount":3.0,"unit":"mm"},
    \{"handling":"flat","side":"first","amount":150.0,"unit":"percent"}],
  "tolerance":1.0,"whole_tolerance":2.0}
  """

test "a seam that was saved with one amount for each span opens with the same figures" {
  tab = open_tab("/")
  tab.store(:local, "seam", older_seam)
  tab.reload()
  expect figures(tab) == ["0.0", "+1.0", "−3.0"]
  enter(tab, "Tolerance", "2")
  tab.reload()
  expect figures(tab) == ["0.0", "+1.0", "−3.0"] and tab.value("Unit for Start → a") == "percent"
}

test "a saved seam whose notches are out of order isn't opened" {
  tab = open_tab("/")
  enter(tab, "Tolerance", "4")
  saved = tab.stored(:local, "seam") else panic("it was just saved")
  tab.store(
    :local,
    "seam",
    saved.replace(`"moved":0.0},{"drafted":4`, `"moved":90.0},{"drafted":4`),
  )
  tab.reload()
  expect tab.is_visible("The saved seam couldn’t be read, so this is a sample.")
  expect tab.value("Tolerance") == "1.0"
}
