import test_tabs { BrowserTab, css, in_row, open_tab }
import ./playing { allowance, pick_line, pin_line, pin_to, request, stamp, trace_family }

with test_tabs

// Of the three Brunos here, the family's is in line 5, a dyer in 1, and Clara's brother in 7.
fn at_first_page() -> BrowserTab {
  tab = open_tab("/")
  request(tab, "Belancre", 1884)
  tab
}

test "the README's example runs as it's shown" {
  set_time_limit(120s)
  tab = open_tab("/")
  tab.click("Begin the search")
  expect tab.texts(css(".chart .town")).filter(town => town.ends_with("ncre")) == ["Belancre"]
  tab.type("Town", "Belancre")
  tab.type("Year", "1884")
  tab.click("Request this page")
  expect allowance(tab) == "9 requests left"
  expect tab.texts(css("td.name")).count(name => name == "Bruno Brannowietz") == 3
  tab.click(in_row("25 Aug", "Bruno Brannowietz"))
  tab.click("Pin them together")
  expect stamp(tab) == ["Pinned"]
  tab.click("Follow the lead")
  expect tab.texts(css(".lead p")) == ["Went inland to lodge 2 years later."]
}

test "the right line is pinned with its companion, and the reasons are given" {
  set_time_limit(120s)
  tab = at_first_page()
  pick_line(tab, 5)
  expect tab.texts(css("dialog h3")) == ["Bruno Brann…", "Bruno Brannowietz"]
  expect tab.texts(css("dialog dd"))
    == ["18 in 1880", "hatter", "Olga", "22 in 1884", "hatter", "Olga"]
  tab.click("Pin them together")
  expect stamp(tab) == ["Pinned"]
  expect tab.texts(css(".findings li")) == [
    "Brannowietz fits the half surname Brann…",
    "Both were born in 1862.",
    "Both are hatters.",
    "Both are with Olga.",
  ]
  tab.click("Close")
  expect tab.texts(css(".pinned-name")) == ["Bruno Brannowietz", "Olga Brannowietz"]
  expect allowance(tab) == "9 requests left"
}

test "a namesake of another trade is refused, and one with another sister is unproven" {
  set_time_limit(120s)
  tab = at_first_page()
  pin_line(tab, 1)
  expect stamp(tab) == ["Refused"]
  expect tab.texts(css(".differs")) == ["One is a hatter, and the other a dyer."]
  tab.press("escape")
  pin_line(tab, 7)
  expect stamp(tab) == ["Unproven"]
  tab.click("Close")
  expect tab.count(css(".pinned-name")) == 0
}

test "a blotted line is unproven, until it's pinned through a companion" {
  set_time_limit(120s)
  tab = at_first_page()
  pin_line(tab, 5)
  tab.click("Follow the lead")
  request(tab, "Fontaube", 1886)
  pin_line(tab, 6)
  expect stamp(tab) == ["Unproven"] and tab.count(css("dialog .blot")) == 1

  // The tanner on this page and the dyer on the last are as old, and have a sister called Olga.
  expect tab.has_text(css(".summary"), "also fits 2 namesakes.")
  tab.type("New record", "Olga · Fontaube, 1886")
  expect stamp(tab).is_empty()
  expect tab.texts(css("dialog h3")) == ["Olga Brannowietz", "Olga Brannowiets"]
  tab.click("Pin them together")
  expect stamp(tab) == ["Pinned"]
}

test "the heir's own letter is unproven against the child's line, with a reason for each detail" {
  set_time_limit(180s)
  tab = open_tab("/")
  trace_family(tab, to: 5)
  tab.click("Letters")
  tab.click("Ruben Branoviets")
  pin_to(tab, "Ruben · Casteluna, 1892")
  expect tab.texts(css(".findings li")) == [
    "Brannoviets and Branoviets are one name, by the clerks' habits.",
    "Both were born in 1892.",
    "There aren't two trades to compare.",
    "They have no companion in common.",
  ]
  expect stamp(tab) == ["Unproven"]
  expect tab.texts(css(".summary"))
    == ["What they share also fits 1 namesake. Try a companion's line, or another record."]
}

test "a line can be compared with any in the chain" {
  set_time_limit(120s)
  tab = at_first_page()
  pin_line(tab, 5)
  tab.click("Close")
  pick_line(tab, 1)
  tab.type("In your chain", "Olga · Belancre, 1884")
  expect tab.texts(css("dialog h3"))[0] == "Olga Brannowietz"
  pin_to(tab, "Bruno · Suitcase, 1880")
  expect tab.texts(css(".findings li"))[0].ends_with("fits the half surname Brann…")
  expect stamp(tab) == ["Refused"]
}

test "a comparison ends if another tab pins its record first" {
  set_time_limit(120s)
  tab = at_first_page()
  pick_line(tab, 5)
  other = open_tab("/")
  other.click("Pages")
  expect tab.is_visible("Pin them together")
  pin_line(other, 5)
  expect not tab.is_visible("Pin them together") and tab.count(css(".pinned-name")) == 2
}
