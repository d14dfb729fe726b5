// Steps that the page tests share. They play suitcase No. 1, which is Bruno Brannowietz's.
import test_tabs { BrowserTab, css }

pub fn fill_slip(tab: BrowserTab, town: Str, year: Str) {
  tab.click("Map")
  tab.type("Town", town)
  tab.type("Year", year)
}

pub fn request(tab: BrowserTab, town: Str, year: Int) {
  fill_slip(tab, town, "{year}")
  tab.click("Request this page")
}

pub fn allowance(tab: BrowserTab) -> Text { tab.texts(css(".allowance p")).join("") }

// Picks up the name in a line of the open page, counting from 1.
pub fn pick_line(tab: BrowserTab, line: Int) {
  tab.click(css("tr:nth-child({line} of .line) button"))
}

pub fn pin_line(tab: BrowserTab, line: Int) {
  pick_line(tab, line)
  tab.click("Pin them together")
}

// The family's seven pages, each with a line that can be pinned.
const trail: List<(Text, Int, Int)> = [
  ("Belancre", 1884, 5), ("Fontaube", 1886, 7), ("Montaubry", 1890, 12), ("Marisola", 1891, 2),
  ("Casteluna", 1892, 8), ("Zelnograd", 1898, 3), ("Orlavets", 1914, 13),
]

pub fn trace_family(tab: BrowserTab, from: Size = 0, to: Size = 7) {
  for (town, year, line) in trail[from..to] {
    request(tab, town, year)
    pin_line(tab, line)
    tab.click(if town == "Orlavets" { "Read the letters" } else { "Follow the lead" })
  }
}

// Bruno's own line at his wedding can be pinned straight to the suitcase.
pub fn skip_to_wedding(tab: BrowserTab) {
  request(tab, "Montaubry", 1890)
  pin_line(tab, 10)
  tab.click("Follow the lead")
}

pub fn return_to_heir(tab: BrowserTab) {
  tab.click("Ruben Branoviets")
  tab.click("Pin them together")
  tab.click("Return the suitcase")
}
