import test_tabs { BrowserTab, css, open_tab }
import ../page_steps {
  allowance_table, enter, exported_points, figures, graded_table, paste_allowances, paste_table,
  summary, use_allowances, walking, walking_table,
}

with test_tabs

const two_sizes = """
  size,from,to,intent,piece,amount,unit
  S,Start,End,gather,Cup,4,mm
  l,start,end,gather,cup,10,mm
  """

fn flat_and_locked() -> BrowserTab {
  tab = walking_table(graded_table())
  tab.click("Lock Cup")
  tab.click("Lock Band")
  tab
}

test "a table loads onto locked pieces, leaves out a size, and is saved as one step" {
  tab = flat_and_locked()
  before = tab.stored(:local, "seam")
  paste_allowances(tab, two_sizes)
  expect tab.texts(css(".found p"))
    == ["Start → End: Cup gathered by size, in mm, and not set in M"]
  tab.click("Use these allowances")
  expect figures(tab) == ["0.0", "Not set", "0.0"] and summary(tab) == "M is not set"

  tab.click("Undo")
  expect tab.value("Intent for Start → End") == "flat" and tab.stored(:local, "seam") == before
  tab.click("Redo")
  tab.reload()
  expect figures(tab) == ["0.0", "Not set", "0.0"] and tab.is_disabled("Let Cup yield")
}

test "one bad line refuses the whole table" {
  tab = flat_and_locked()
  before = tab.stored(:local, "seam")
  for line in [
    "M,Start,End,pull,Band,7,mm", "XL,Start,End,gather,Cup,13,mm", "S,Start,End,gather,Cup,4,mm",
  ] {
    paste_allowances(tab, "{two_sizes}\n{line}")
    expect tab.texts(css("dialog .danger"))[0].starts_with("Line 4: ")
    expect tab.is_disabled("Use these allowances")
    tab.click("Cancel")
    expect tab.stored(:local, "seam") == before
  }
}

test "an exported sheet is loaded from its file, and brings the gathering back" {
  tab = walking("0 55:a 105", "0 50:a 103", size: "S")
  tab.type("Intent for Start → a", "Gather Cup")
  enter(tab, "Amount for Start → a", "10")
  tab.click("Export sheet")
  tab.add_file("sheet.csv", "text/csv", tab.downloads()[0].text().bytes)
  tab.add_file("photo.csv", "text/csv", [0xff, 0xd8, 0xff])
  for _ in 0..2 { tab.click("Undo") }
  expect figures(tab) == ["+5.0", "−3.0"]

  tab.click("Load allowances")
  tab.drop_files(css(".drop-zone"), ["sheet.csv", "photo.csv"])
  expect tab.is_visible("Choose one file at a time.") and tab.is_disabled("Use these allowances")
  tab.drop_files(css(".drop-zone"), ["photo.csv"])
  expect tab.is_visible("photo.csv isn’t UTF-8 text. Save it as “CSV UTF-8”, and try again.")

  tab.drop_files(css(".drop-zone"), ["sheet.csv"])
  expect tab.texts(css("dialog .alert p"))
    == ["Start → a: Cup gathered by size, in % of shorter", "a → End: Sewn flat"]
  tab.click("Use these allowances")
  expect figures(tab) == ["0.0", "−3.0"] and tab.value("Amount for Start → a in S") == "10.0"
}

test "a table leaves other spans and the corrections alone, and keeps none of its own span's amounts" {
  tab = open_tab("/")
  tab.click("Let Lower cup yield")
  tab.click("Apply correction")
  (before, corrections) =
    (figures(tab).chunks(4).map(row => row[2]), tab.texts(css(".changes p:has(b)")))

  paste_allowances(
    tab,
    "size,from,to,intent,piece,amount,unit\n32B,Inner,Apex,gather,Lower cup,8,% of shorter",
  )
  expect tab.is_visible("Other spans stay as they are.")
  tab.click("Use these allowances")
  expect figures(tab).chunks(4).map(row => row[1])
    == [Text("0.0")] + List<Text>.filled(5, "Not set")
  expect figures(tab).chunks(4).map(row => row[2]) == before
  expect tab.texts(css(".changes p:has(b)")) == corrections and corrections.size == 6
}

test "a table goes by the sizes that another tab has just loaded" {
  (sizes, expected) =
    each((`["L","M","S"]`, "−6.0 Not set +6.0"), (`["S","M","XL"]`, "+4.0 +7.0 +10.0"))
  tab = flat_and_locked()
  paste_allowances(tab, two_sizes)
  theirs =
    (tab.stored(:local, "seam") else panic("it was just saved")).replace(`["S","M","L"]`, sizes)
  tab.store(:local, "seam", theirs, is_heard: false)
  tab.click("Use these allowances")
  expect figures(tab).join(" ") == expected
}

test "a double notch leaves the next notch its name, so a row can't land inside it by mistake" {
  marks = "Start → Notch 1 → Notch 2 → Notch 2 (2) → Notch 3 → End"
  tab = walking("0 30:1 60:2 66:2 120:3 154", "0 30:1 60:2 66:2 116:3 150")
  paste_allowances(tab, allowance_table("M,Notch 2,Notch 3,gather,Cup,4,mm"))
  expect tab.texts(css("dialog .danger"))
    == ["Line 2: this seam has no span from “Notch 2” to “Notch 3”. Its marks are {marks}."]
  tab.click("Cancel")

  use_allowances(tab, "M,Notch 2 (2),Notch 3,gather,Cup,4,mm")
  expect figures(tab) == List<Text>.filled(5, "0.0")
  paste_table(tab, exported_points(tab))
  expect tab.texts(css(".found p"))[1] == marks
}
