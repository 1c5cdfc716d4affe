import test_tabs { css, open_tab, role }
import ../files/fixtures { cup_and_band, straight_lines }
import ../page_steps {
  amounts_in, enter, figures, graded_seam, graded_seam_gathered_by_7, open_sample, paste_table,
  summary, verdicts, walking,
}

with test_tabs

// The wing goes round a corner in steps of 50 mm, so it's 100 mm long and only 60 mm across.
const wing = "piece,size,x,y,notch\nWing,M,0,0,\nWing,M,30,40,x\nWing,M,60,0,\n"
const band = "piece,size,x,y,notch\nBand,M,0,0,\nBand,M,47,0,x\nBand,M,97,0,\n"

const overrule = "Turn Band round, and pair the marks by their order"

test "two files are loaded, and measured along their stitching lines" {
  tab = open_tab("/")
  tab.click("Let Lower cup yield")
  tab.add_file("wing.csv", "text/csv", wing.bytes)
  tab.add_file("band.csv", "text/csv", band.bytes)
  tab.click("Load pieces")
  tab.drop_files(css(".drop-zone"), ["wing.csv"])
  expect tab.is_visible("A seam needs two pieces, and this has 1: Wing.")
  expect tab.is_disabled("Walk these pieces")

  tab.drop_files(css(".drop-zone"), ["band.csv", "wing.csv"])
  expect tab.texts(css(".found p"))
    == ["Wing along Band, in M", "Start → Notch 1 → End", "Wing is 100.0 mm long in M."]

  tab.click("Walk these pieces")
  expect verdicts(tab) == ["3.0 mm extra on Wing", "Meets exactly"]
  expect summary(tab) == "1 span and 1 whole seam are off, in 1 of 1 size"
  expect not tab.is_visible("Apply correction")

  tab.click("Undo")
  expect tab.texts(css("h1")) == ["Upper cup along Lower cup"]
}

test "the unit and the second piece's direction can be chosen" {
  tab = open_tab("/")
  paste_table(tab, wing + band.replace("piece,size,x,y,notch\n", ""))
  tab.type("The points are in", "Centimeters")
  expect not tab.is_visible(overrule)
  tab.click("Band is listed from the other end")
  tab.click("Walk these pieces")
  expect verdicts(tab) == ["Meets exactly", "30.0 mm extra on Wing"]
}

test "a table or a file that can't be used is explained, and leaves the seam alone" {
  tab = open_tab("/")
  paste_table(tab, "{wing}Band,M,0,0,\nBand,M,97,0,\n")
  expect tab.has_text(role(:alert), "Wing in size M has 1 (x), but Band in size M has none.")

  tab.add_file("photo.csv", "text/csv", [0xff, 0xd8, 0xff])
  tab.drop_files(css(".drop-zone"), ["photo.csv"])
  expect tab.is_visible("photo.csv isn’t UTF-8 text. Save it as “CSV UTF-8”, and try again.")

  tab.click("Cancel")
  expect tab.is_disabled("Undo")
  tab.click("Load pieces")
  expect tab.value("Or paste the table") == ""
}

test "the example loads, and a revision keeps its settings unless that's turned off" {
  keeps = each(true, false)
  tab = open_tab("/")
  enter(tab, "Tolerance", "4.0")
  enter(tab, "Whole-seam tolerance", "6.0")
  tab.click("Lock Upper cup")
  tab.click("Load pieces")
  tab.click("Download an example")
  tab.paste("Or paste the table", tab.downloads()[0].text())
  if not keeps { tab.click("Keep the allowances, tolerances and locks") }
  tab.click("Walk these pieces")

  expect tab.is_disabled("Let Upper cup yield") == keeps
  expect tab.value("Tolerance") == if keeps { "4.0" } else { "1.0" }
  expect tab.value("Whole-seam tolerance") == if keeps { "6.0" } else { "2.0" }
  expect tab.value("Intent for Inner → Apex") == if keeps { "gather_second" } else { "flat" }
}

test "a locked piece stays locked when it's loaded again in the other order, unless that's turned off" {
  keeps = each(true, false)
  tab = open_tab("/")
  paste_table(tab, wing + band.replace("piece,size,x,y,notch\n", ""))
  expect not tab.is_visible("Keep the locks")
  tab.click("Walk these pieces")
  tab.click("Lock Band")

  paste_table(tab, band + wing.replace("piece,size,x,y,notch\n", ""))
  if not keeps { tab.click("Keep the locks") }
  tab.click("Walk these pieces")
  expect tab.texts(css("h1")) == ["Band along Wing"]
  expect tab.is_disabled("Let Band yield") == keeps and tab.is_enabled("Let Wing yield")
}

test "a sample opens at its first error, and asks before it replaces corrections" {
  tab = open_tab("/")
  open_sample(tab, "Elastic on a brief’s leg")
  expect tab.texts(css("[aria-selected=true] .size-name")) == ["L"]
  expect tab.texts(css("figcaption > *"))
    == ["At Side back", "4.6 mm extra on Leg opening", "Elastic pulled 15% of shorter"]

  tab.click("Let Elastic yield")
  tab.click("Apply correction")
  open_sample(tab, "Cup into a locked cradle")
  tab.press("escape")
  expect tab.texts(css("h1")) == ["Elastic along Leg opening"]

  open_sample(tab, "Cup into a locked cradle")
  tab.click("Replace")
  expect tab.is_disabled("Let Cradle yield")
}

test "the dialog warns if the notches' names would sew one piece's front to the other's side" {
  tab = open_tab("/")

  // Each piece's notches were numbered from the end that it was drawn from.
  paste_table(tab, """
    piece,size,x,y,notch
    Cup,S,0,0,Front
    Cup,S,30,0,1
    Cup,S,68,0,2
    Cup,S,100,0,Side
    Band,S,0,0,Side
    Band,S,32,0,1
    Band,S,70,0,2
    Band,S,100,0,Front
    """)
  expect tab.texts(css("dialog .warning")) == [
    "Band in size S would have its “Side” at the end of the seam that’s called “Front”. Check the names of its notches and ends.",
  ]

  tab.click(overrule)
  expect tab.texts(css("dialog .warning")) == []
}

test "a sample asks before it replaces her own pieces and their gathering" {
  tab = open_tab("/")
  paste_table(tab, wing + band.replace("piece,size,x,y,notch\n", ""))
  tab.click("Walk these pieces")
  tab.type("Intent for Start → Notch 1", "Gather Wing")
  open_sample(tab, "Cup into a locked cradle")
  tab.reload()
  expect tab.texts(css("h1")) == ["Wing along Band"]
}

test "the dialog says so if pieces in the other order would lose their gathering" {
  tab = open_tab("/")
  paste_table(tab, wing + band.replace("piece,size,x,y,notch\n", ""))
  tab.click("Walk these pieces")
  tab.type("Intent for Start → Notch 1", "Gather Wing")
  paste_table(tab, band + wing.replace("piece,size,x,y,notch\n", ""))
  expect tab.texts(css("dialog .warning")) == [
    "The allowances and tolerances won’t be kept, since the pieces or marks aren’t the same ones in the same order.",
  ]
}

type Work = nothing | allowance | tolerance | whole_tolerance | lock | correction

test "whatever she has done to a seam, the page speaks up before it's lost" {
  set_time_limit(120s)
  done = each(Work.nothing, :allowance, :tolerance, :whole_tolerance, :lock, :correction)
  tab = open_tab("/")
  match done {
    :nothing => {}
    :allowance => enter(tab, "Amount for Inner → Apex", "9")
    :tolerance => enter(tab, "Tolerance", "0.5")
    :whole_tolerance => enter(tab, "Whole-seam tolerance", "0.5")
    :lock => tab.click("Lock Upper cup")
    :correction => {
      tab.click("Let Lower cup yield")
      tab.click("Apply correction")
    }
  }

  // The same pieces come back with a notch renamed.
  paste_table(tab, Sample.cup_seam.table().replace("Apex", "Peak"))
  warnings = tab.texts(css("dialog .warning")).join(" ")
  expect warnings.contains("allowances and tolerances won’t be kept") == (done != :nothing)
  expect warnings.contains("has corrections") == (done == :correction)
  expect tab.is_visible("Keep the locks") == (done == :lock)
  tab.click("Cancel")

  open_sample(tab, "Cup into a locked cradle")
  expect tab.is_visible("Replace this seam with a sample?") == (done != :nothing)
}

test "a lock and an allowance follow Band to BAND, and the dialog says when a lock can't follow" {
  table = cup_and_band("0 100:a 200", "0 103:a 200")
  tab = walking("0 100:a 200", "0 103:a 200")
  tab.click("Lock Band")
  tab.type("Intent for Start → a", "Gather Cup")
  enter(tab, "Amount for Start → a", "5")

  paste_table(tab, table.replace("Band", "BAND"))
  warnings = tab.texts(css("dialog .warning"))
  tab.click("Walk these pieces")
  expect tab.is_disabled("Let BAND yield") and warnings == []
  expect tab.texts(css("figcaption > *")).last() == "Cup gathered 5% of shorter"

  paste_table(tab, table.replace("Band", "Wing"))
  expect tab.is_visible("BAND’s lock won’t be kept, since neither piece has its name.")
}

test "whatever a revision calls the pieces, each lock is either kept or said to be lost" {
  set_time_limit(120s)
  tab = walking("0 100", "0 103")
  tab.click("Lock Cup")
  tab.click("Lock Band")
  for (first, second) in [("cup", "bAND"), ("BAND", "Wing"), ("Wing", "CUP"), ("Cups", "Bänd")] {
    paste_table(tab, straight_lines([(first, "M", "0 9"), (second, "M", "0 9")]))
    warnings = tab.texts(css("dialog .warning")).join(" ")
    tab.click("Walk these pieces")
    locked = [first, second].filter(name => tab.is_disabled("Let {name} yield"))
    for name in ["Cup", "Band"] {
      is_kept = locked.any(it => it.equals_no_case_ascii(name))
      expect is_kept == [first, second].any(it => it.equals_no_case_ascii(name))
      expect warnings.contains("{name}’s lock won’t be kept") == not is_kept
    }

    tab.click("Undo")
  }
}

test "she can overrule the names, and the correction then names Band's own notch" {
  (cup, turned_band) = ("0 30:1 80:2 150", "0 70:1 117:2 150")
  tab = walking(cup, turned_band)
  expect figures(tab) == ["−40.0", "+3.0", "+37.0"]

  paste_table(tab, cup_and_band(cup, turned_band))
  expect not tab.is_checked(overrule) and tab.texts(css(".meetings li")) == []
  tab.click(overrule)
  expect tab.texts(css(".meetings li")) == [
    "Cup’s Start meets Band’s End",
    "Cup’s Notch 1 meets Band’s Notch 2",
    "Cup’s Notch 2 meets Band’s Notch 1",
    "Cup’s End meets Band’s Start",
  ]
  tab.click("Walk these pieces")
  expect figures(tab) == ["−3.0", "+3.0", "0.0"]

  tab.click("Let Band yield")
  expect tab.texts(css(".moved .own-name")) == ["Band’s Notch 2"]
  expect tab.texts(css(".moved .direction")) == ["toward Band’s End"]
  expect tab.is_visible("mm, + is toward Band’s Start")
  tab.click("Apply correction")
  tab.reload()
  expect tab.texts(css(".changes p")) == ["Band Notch 2: 3.0 mm, toward Band’s End"]
  tab.click("Export all sizes")
  expect tab.downloads()[0].text().lines()[1..]
    == ["M,Band,Notch 2,3.0,toward End,117.000,0.000,120.000,0.000,meets"]

  tab.click("Export points")
  paste_table(tab, tab.downloads()[1].text())
  expect not tab.is_checked(overrule)
  tab.click("Walk these pieces")
  expect figures(tab) == ["0.0", "0.0", "0.0"]
}

test "with the names overruled, the first piece's moves say whose mark they're toward too" {
  tab = open_tab("/")
  paste_table(tab, cup_and_band("0 30:1 80:2 150", "0 70:1 123:2 150"))
  tab.click(overrule)
  tab.click("Walk these pieces")
  tab.click("Let Cup yield")
  expect tab.texts(css(".moved .direction")) == ["toward Cup’s Start"]
  tab.click("Apply correction")
  expect tab.texts(css(".changes p")) == ["Cup Notch 1: 3.0 mm, toward Cup’s Start"]
}

fn regraded() -> Text {
  straight_lines([
    ("Cup", "l", "0 130"), ("Cup", "XL", "0 143"), ("Cup", "S", "0 104"),
    ("Band", "l", "0 120"), ("Band", "XL", "0 130"), ("Band", "S", "0 100"),
  ])
}

test "in a revision, amounts follow the sizes' names, and the dialog says that a new size has none" {
  tab = graded_seam(["4.0", "7.0", "10.0"])
  paste_table(tab, regraded())
  expect tab.texts(css("dialog .warning")) == [
    "XL will have no amount where a span is by size, and will be “Not set” until you give one.",
    "M’s amounts by size won’t be kept, since the revision leaves it out.",
  ]
  tab.click("Keep the allowances, tolerances and locks")
  expect tab.texts(css("dialog .warning")) == []
  tab.click("Keep the allowances, tolerances and locks")

  tab.click("Walk these pieces")
  expect amounts_in(tab, ["l", "XL", "S"]) == ["10.0", "", "4.0"]
  expect figures(tab) == ["0.0", "Not set", "0.0"] and verdicts(tab) == ["Not set"]
  enter(tab, "Amount for Start → End in XL", "13")
  expect summary(tab) == "Every span meets, in every size"

  paste_table(tab, straight_lines([("Cup", "xl", "0 143"), ("Band", "xl", "0 130")]))
  tab.click("Walk these pieces")
  expect amounts_in(tab, ["xl"]) == ["13.0"]
}

test "an amount that isn't by size goes to a revision's new size" {
  tab = graded_seam_gathered_by_7()
  paste_table(tab, regraded())
  expect tab.texts(css("dialog .warning")) == []
  tab.click("Walk these pieces")
  expect figures(tab) == ["+3.0", "+6.0", "−3.0"]
}
