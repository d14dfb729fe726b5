// Steps that the page tests share. They play suitcase No. 1, which is Bruno Brannowietz's.
import test_tabs { BrowserTab, css }

pub fn fill_slip(tab: BrowserTab, town: Str, year: Str) {
  tab.click("Map")
  tab.type("Town", town)
  tab.type("Year", year)
}

pub fn request(tab: BrowserTab, town: Str, year: Int) {
  fill_slip(tab, town, "{year}")
  tab.click("Request this page")
}

pub fn allowance(tab: BrowserTab) -> Text { tab.texts(css(".allowance p")).join("") }

// Picks up the name in a line of the open page, counting from 1.
pub fn pick_line(tab: BrowserTab, line: Int) {
  tab.click(css("tr:nth-child({line} of .line) button"))
}

pub fn pin_line(tab: BrowserTab, line: Int) {
  pick_line(tab, line)
  tab.click("Pin them together")
}
