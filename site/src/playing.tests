// Steps that the page tests share. They play suitcase No. 1, which is Bruno Brannowietz's.
import test_tabs { BrowserTab, css }

pub fn fill_slip(tab: BrowserTab, town: Str, year: Str) {
  tab.click("Map")
  tab.type("Town", town)
  tab.type("Year", year)
}

pub fn request(tab: BrowserTab, town: Str, year: Int) {
  fill_slip(tab, town, "{year}")
  tab.click("Request this page")
}

pub fn allowance(tab: BrowserTab) -> Text { tab.texts(css(".allowance p")).join("") }
