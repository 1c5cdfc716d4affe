import json
import test_tabs { BrowserTab, open_tab }
import ../page_steps { enter, paste_table }

with test_tabs

fn saved(tab: BrowserTab) -> Seam {
  text = tab.stored(:local, "seam") else return Sample.cup_seam.seam()
  json.try_decode<Seam>(text) else panic("the saved seam can't be read")
}

// Another tab corrects the lower cup and may lock it, and this one hasn't yet heard.
fn change_elsewhere(tab: BrowserTab, locks: Bool) -> Seam {
  var theirs = saved(tab)
  theirs.correct(Correction { side: :second, moves: List.filled(6, [0, 0, 0, 0, 0.5]) })
  theirs.set_locked(:second, locks)
  tab.store(:local, "seam", json.encode(theirs), is_heard: false)
  theirs
}

test "a piece that another tab has just locked isn't altered by any control" {
  control = each("Apply correction", "Put Lower cup back as it was loaded", "Undo", "Redo")
  tab = open_tab("/")
  tab.click("Let Lower cup yield")
  tab.type("Sizes", "Only 36B")
  tab.click("Apply correction")
  enter(tab, "Tolerance", "0.9")
  tab.click("Undo")
  tab.click("Let Lower cup yield")

  locked = change_elsewhere(tab, locks: true)
  tab.click(control)
  expect saved(tab) == locked
}

test "undoing a change keeps what another tab had done just before it" {
  tab = open_tab("/")
  enter(tab, "Tolerance", "0.9")
  locked = change_elsewhere(tab, locks: true)
  enter(tab, "Tolerance", "0.8")
  expect saved(tab).tolerance == 0.8
  tab.click("Undo")
  expect saved(tab) == locked and tab.is_disabled("Undo")
}

test "a correction isn't made on top of one that it wasn't rechecked against" {
  tab = open_tab("/")
  tab.click("Let Lower cup yield")
  theirs = change_elsewhere(tab, locks: false)
  tab.click("Apply correction")
  expect saved(tab) == theirs and tab.is_visible("The seam has changed, so nothing was applied.")
}

test "a revision keeps a lock that another tab has just set" {
  tab = open_tab("/")
  paste_table(tab, Sample.cup_seam.table())
  _ = change_elsewhere(tab, locks: true)
  tab.click("Walk these pieces")
  expect saved(tab).second.is_locked and not saved(tab).is_corrected()
}
