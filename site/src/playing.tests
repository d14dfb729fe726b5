// The steps and readings that the page tests share. They suit any suitcase, but for the last few,
// which play No. 1. sample_saves.tests opens the page on a game that's under way.
import test_tabs { BrowserTab, css }

pub fn is_on_desk(tab: BrowserTab, number: Int) -> Bool {
  tab.texts(css("#top hgroup p")) == ["Lost Property Office, 1931 · Item No. {number}"]
}

pub fn allowance(tab: BrowserTab) -> Text { tab.texts(css(".allowance p")).join("") }

pub fn stamp(tab: BrowserTab) -> List<Text> { tab.texts(css("dialog .rubber-stamp")) }

pub fn fill_slip(tab: BrowserTab, town: Str, year: Str) {
  tab.click("Map")
  tab.type("Town", town)
  tab.type("Year", year)
}

pub fn request(tab: BrowserTab, town: Str, year: Int) {
  fill_slip(tab, town, "{year}")
  tab.click("Request this page")
}

// Picks up the name in a line of the open page, counting from 1.
pub fn pick_line(tab: BrowserTab, line: Int) {
  tab.click(css("tr:nth-child({line} of .line) button"))
}

// Pins a line to whichever one the comparison offers.
pub fn pin_line(tab: BrowserTab, line: Int) {
  pick_line(tab, line)
  tab.click("Pin them together")
}

// Pins the name that's been picked up to this line of the chain.
pub fn pin_to(tab: BrowserTab, in_chain: Str) {
  tab.type("In your chain", in_chain)
  tab.click("Pin them together")
}

// Leaves Help open.
pub fn ask_for_hint(tab: BrowserTab) {
  tab.click("Help")
  tab.click("Take a hint")
}

pub fn take_hint(tab: BrowserTab) -> ignorable Text {
  ask_for_hint(tab)
  hint = tab.texts(css("#hint")).join("")
  tab.click("Back to the search")
  hint
}

// A label gives the suitcase's state too, as in "No. 2, not begun".
pub fn take_down(tab: BrowserTab, label: Str) {
  tab.click("Shelves")
  tab.click(label)
}

// Leaves the question open.
pub fn ask_to_start_again(tab: BrowserTab, number: Int) {
  tab.click("Shelves")
  tab.click("Start No. {number} again")
}

pub fn start_again(tab: BrowserTab, number: Int) {
  ask_to_start_again(tab, number)
  tab.click("Clear my desk")
}

// One of a family's pages, with a line on it that can be pinned and the button that then leads on.
// `other_year` is the wrong one of a vague remark's two.
pub data Step {
  town: Text,
  year: Int,
  line: Int,
  other_year: Int? = none,
  way_on: Text = "Follow the lead",
}

pub fn trace_steps(tab: BrowserTab, steps: [Step], is_wrong_first: Bool = false) {
  for step in steps {
    if is_wrong_first and step.other_year is some(year) { request(tab, step.town, year) }
    request(tab, step.town, step.year)
    pin_line(tab, step.line)
    tab.click(step.way_on)
  }
}

// No. 1 is Bruno Brannowietz's.
const no_1: List<Step> = [
  Step { town: "Belancre", year: 1884, line: 5 },
  Step { town: "Fontaube", year: 1886, line: 7 },
  Step { town: "Montaubry", year: 1890, line: 12 },
  Step { town: "Marisola", year: 1891, line: 2 },
  Step { town: "Casteluna", year: 1892, line: 8 },
  Step { town: "Zelnograd", year: 1898, line: 3 },
  Step { town: "Orlavets", year: 1914, line: 13, way_on: "Read the letters" },
]

pub fn trace_family(tab: BrowserTab, from: Size = 0, to: Size = 7) {
  trace_steps(tab, no_1[from..to])
}

// Bruno's own line at his wedding can be pinned straight to the suitcase.
pub fn skip_to_wedding(tab: BrowserTab) {
  trace_steps(tab, [Step { town: "Montaubry", year: 1890, line: 10 }])
}

pub fn return_to_heir(tab: BrowserTab) {
  tab.click("Ruben Branoviets")
  tab.click("Pin them together")
  tab.click("Return the suitcase")
}
