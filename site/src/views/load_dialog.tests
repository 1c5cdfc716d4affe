import test_tabs { css, open_tab, role }
import ../files/point_tables { band_rows, cup_and_band, point_table, straight_rows, wing_rows }
import ../page_steps {
  figures, open_sample, paste_allowances, paste_table, summary, verdicts, walking,
}

with test_tabs

const overrule = "Turn Band round, and pair the marks by their order"

test "two files are loaded, and measured along their stitching lines" {
  tab = open_tab("/")
  tab.click("Let Lower cup yield")
  tab.add_file("wing.csv", "text/csv", point_table(wing_rows).bytes)
  tab.add_file("band.csv", "text/csv", point_table(band_rows).bytes)
  tab.click("Load pieces")
  tab.drop_files(css(".drop-zone"), ["wing.csv"])
  expect tab.is_visible("A seam needs two pieces, and this has 1: Wing.")
  expect tab.is_disabled("Walk these pieces")

  tab.drop_files(css(".drop-zone"), ["band.csv", "wing.csv"])
  expect tab.texts(css(".found p"))
    == ["Wing along Band, in M", "Start → Notch 1 → End", "Wing is 100.0 mm long in M."]

  tab.click("Walk these pieces")
  expect verdicts(tab) == ["3.0 mm extra on Wing", "Meets exactly"]
  expect summary(tab) == "1 span and 1 whole seam are off, in 1 of 1 size"
  expect not tab.is_visible("Apply correction")

  tab.click("Undo")
  expect tab.texts(css("h1")) == ["Upper cup along Lower cup"]
}

test "the unit and the second piece's direction can be chosen" {
  tab = open_tab("/")
  paste_table(tab, point_table(wing_rows + band_rows))
  tab.type("The points are in", "Centimeters")
  expect not tab.is_visible(overrule)
  tab.click("Band is listed from the other end")
  tab.click("Walk these pieces")
  expect verdicts(tab) == ["Meets exactly", "30.0 mm extra on Wing"]
}

test "a table or a file that can't be used is explained, and leaves the seam alone" {
  tab = open_tab("/")
  paste_table(tab, point_table(wing_rows + straight_rows("Band", "M", "0 97")))
  expect tab.has_text(role(:alert), "Wing in size M has 1 (x), but Band in size M has none.")

  tab.add_file("photo.csv", "text/csv", [0xff, 0xd8, 0xff])
  tab.drop_files(css(".drop-zone"), ["photo.csv"])
  expect tab.is_visible("photo.csv isn’t UTF-8 text. Save it as “CSV UTF-8”, and try again.")

  tab.click("Cancel")
  expect tab.is_disabled("Undo")
  tab.click("Load pieces")
  expect tab.value("Or paste the table") == ""
}

test "two columns of one name or a short row refuse a table of points, but not one of allowances" {
  points = cup_and_band("0 104", "0 100", size: "S")
  tab = open_tab("/")
  paste_table(tab, points.replace(",\n", ",,,\n").replace("notch", "notch,note,note"))
  expect tab.texts(css("dialog .danger"))
    == ["Pasted table: Line 1: two columns have the same name."]
  tab.type("Or paste the table", points.replace("Band,S,100,0,", "Band,S,100,0"))
  expect tab.texts(css("dialog .danger"))
    == ["Pasted table: Line 5: a row has a different number of cells than the header."]
  tab.type("Or paste the table", points)
  tab.click("Walk these pieces")

  paste_allowances(tab, """
    size,from,to,intent,piece,amount,unit,note,note
    S,Start,End,gather,Cup,4,mm
    """)
  tab.click("Use these allowances")
  expect figures(tab) == ["0.0"]
}

test "a sample opens at its first error, and asks before it replaces corrections" {
  tab = open_tab("/")
  open_sample(tab, "Elastic on a brief’s leg")
  expect tab.texts(css("[aria-selected=true] .size-name")) == ["L"]
  expect tab.texts(css("figcaption > *"))
    == ["At Side back", "4.6 mm extra on Leg opening", "Elastic pulled 15% of shorter"]

  tab.click("Let Elastic yield")
  tab.click("Apply correction")
  open_sample(tab, "Cup into a locked cradle")
  tab.press("escape")
  expect tab.texts(css("h1")) == ["Elastic along Leg opening"]

  open_sample(tab, "Cup into a locked cradle")
  tab.click("Replace")
  expect tab.is_disabled("Let Cradle yield")
}

test "the dialog warns if the notches' names would sew one piece's front to the other's side" {
  tab = open_tab("/")

  // Each piece's notches were numbered from the end that it was drawn from.
  paste_table(tab, """
    piece,size,x,y,notch
    Cup,S,0,0,Front
    Cup,S,30,0,1
    Cup,S,68,0,2
    Cup,S,100,0,Side
    Band,S,0,0,Side
    Band,S,32,0,1
    Band,S,70,0,2
    Band,S,100,0,Front
    """)
  expect tab.texts(css("dialog .warning")) == [
    "Band in size S would have its “Side” at the end of the seam that’s called “Front”. Check the names of its notches and ends.",
  ]

  tab.click(overrule)
  expect tab.texts(css("dialog .warning")) == []
}

test "a sample asks before it replaces her own pieces and their gathering" {
  tab = open_tab("/")
  paste_table(tab, point_table(wing_rows + band_rows))
  tab.click("Walk these pieces")
  tab.type("Intent for Start → Notch 1", "Gather Wing")
  open_sample(tab, "Cup into a locked cradle")
  tab.reload()
  expect tab.texts(css("h1")) == ["Wing along Band"]
}

test "she can overrule the names, and the correction then names Band's own notch" {
  (cup, turned_band) = ("0 30:1 80:2 150", "0 70:1 117:2 150")
  tab = walking(cup, turned_band)
  expect figures(tab) == ["−40.0", "+3.0", "+37.0"]

  paste_table(tab, cup_and_band(cup, turned_band))
  expect not tab.is_checked(overrule) and tab.texts(css(".meetings li")) == []
  tab.click(overrule)
  expect tab.texts(css(".meetings li")) == [
    "Cup’s Start meets Band’s End",
    "Cup’s Notch 1 meets Band’s Notch 2",
    "Cup’s Notch 2 meets Band’s Notch 1",
    "Cup’s End meets Band’s Start",
  ]
  tab.click("Walk these pieces")
  expect figures(tab) == ["−3.0", "+3.0", "0.0"]

  tab.click("Let Band yield")
  expect tab.texts(css(".moved .own-name")) == ["Band’s Notch 2"]
  expect tab.texts(css(".moved .direction")) == ["toward Band’s End"]
  expect tab.is_visible("mm, + is toward Band’s Start")
  tab.click("Apply correction")
  tab.reload()
  expect tab.texts(css(".changes p")) == ["Band Notch 2: 3.0 mm, toward Band’s End"]
  tab.click("Export all sizes")
  expect tab.downloads()[0].text().lines()[1..]
    == ["M,Band,Notch 2,3.0,toward End,117.000,0.000,120.000,0.000,meets"]

  tab.click("Export points")
  paste_table(tab, tab.downloads()[1].text())
  expect not tab.is_checked(overrule)
  tab.click("Walk these pieces")
  expect figures(tab) == ["0.0", "0.0", "0.0"]
}

test "with the names overruled, the first piece's moves say whose mark they're toward too" {
  tab = open_tab("/")
  paste_table(tab, cup_and_band("0 30:1 80:2 150", "0 70:1 123:2 150"))
  tab.click(overrule)
  tab.click("Walk these pieces")
  tab.click("Let Cup yield")
  expect tab.texts(css(".moved .direction")) == ["toward Cup’s Start"]
  tab.click("Apply correction")
  expect tab.texts(css(".changes p")) == ["Cup Notch 1: 3.0 mm, toward Cup’s Start"]
}
