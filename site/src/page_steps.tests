// Steps and readings that the page's tests share.
import test_tabs { BrowserTab, css }

pub fn enter(tab: BrowserTab, field: Str, text: Str) {
  tab.type(field, text)
  tab.press_in(field, "enter")
}

pub fn choose_size(tab: BrowserTab, size: Str) { tab.click(css(".size-name", text: size)) }

pub fn summary(tab: BrowserTab) -> Text { tab.texts(css("#summary"))[0] }

pub fn verdicts(tab: BrowserTab) -> List<Text> { tab.texts(css("#spans .verdict")) }

pub fn open_sample(tab: BrowserTab, label: Str) {
  tab.click("Samples")
  tab.click(label)
}

pub fn paste_table(tab: BrowserTab, table: Str) {
  tab.click("Load pieces")
  tab.paste("Or paste the table", table)
}
