// Comparisons of two lines with different given names.
import test_tabs { BrowserTab, css, open_tab }
import ./playing { pick_line, pin_line, request, return_to_heir, stamp, trace_family }

with test_tabs

const pin = "Pin them together"
const choose_again = "Choose two lines with the same given name."
const about_letters = "None of them is lying, but only one is the owner's child."

fn no_line_for(given: Str) -> Text {
  "Your chain has no line for {given} yet. Start from a name that it already has."
}

// All that the comparison has below its two lines, which includes any pin or stamp.
fn ruling(tab: BrowserTab) -> Text { tab.texts(css("#ruling")).join("") }

test "choosing the family's Olga first offers no pin, and every seal can still be earned" {
  set_time_limit(180s)
  tab = open_tab("/")
  request(tab, "Belancre", 1884)
  pick_line(tab, 6)
  expect not tab.is_visible(pin) and ruling(tab) == no_line_for("Olga")
  expect tab.texts(css("dialog h3")) == ["Bruno Brann…", "Olga Brannowietz"]
  tab.type("New record", "Bruno · Belancre, 1884")
  tab.click(pin)
  expect stamp(tab) == ["Pinned"]
  tab.click("Follow the lead")
  trace_family(tab, from: 1)
  return_to_heir(tab)
  expect tab.count(css(".earned")) == 3
}

test "strangers get the same words and cost no seal, but pinning the wrong Bruno does" {
  set_time_limit(180s)
  tries_the_dyer = each(false, true)
  tab = open_tab("/")
  request(tab, "Belancre", 1884)
  for (line, given) in [(2, "Olga"), (3, "Viktor")] {
    pick_line(tab, line)
    expect ruling(tab) == no_line_for(given)
    tab.click("Close")
  }

  if tries_the_dyer {
    pin_line(tab, 1)
    expect stamp(tab) == ["Refused"]
    tab.click("Close")
  }

  pin_line(tab, 5)
  tab.click("Follow the lead")
  trace_family(tab, from: 1)
  return_to_heir(tab)
  expect tab.texts(css(".earned .title")).has("No pin refused") == not tries_the_dyer
}

test "the pin goes when the chain's side has another given name, and comes back with the same" {
  set_time_limit(120s)
  tab = open_tab("/")
  trace_family(tab, to: 1)
  tab.click("Pages")
  pick_line(tab, 1)
  tab.type("In your chain", "Olga · Belancre, 1884")
  expect not tab.is_visible(pin) and ruling(tab) == choose_again
  (list, choice) =
    each(("In your chain", "Bruno · Belancre, 1884"), ("New record", "Olga · Belancre, 1884"))
  tab.type(list, choice)
  expect tab.is_visible(pin) and not tab.is_visible(choose_again)
}

test "the bride has no line yet, and her wedding is pinned through its witness" {
  set_time_limit(120s)
  tab = open_tab("/")
  trace_family(tab, to: 2)
  request(tab, "Montaubry", 1890)
  pick_line(tab, 11)
  expect ruling(tab) == no_line_for("Edda")
  tab.click("Close")
  pin_line(tab, 12)
  expect stamp(tab) == ["Pinned"]
}

test "the letters ask for a pin only once the chain has a line for Ruben" {
  set_time_limit(180s)
  tab = open_tab("/")
  for (from, to) in [(0, 0), (0, 4)] {
    trace_family(tab, from: from, to: to)
    tab.click("Letters")
    expect tab.texts(css("#screen hgroup p")) == ["{about_letters} Trace the family first."]
    tab.click("Ruben Branoviets")
    expect ruling(tab) == no_line_for("Ruben")
    tab.click("Close")
  }

  trace_family(tab, from: 4, to: 5)
  tab.click("Letters")
  expect tab.texts(css("#screen hgroup p")) == ["{about_letters} Pin a signature to your chain."]
  tab.click("Ruben Branoviets")
  tab.click(pin)
  expect stamp(tab) == ["Unproven"] and tab.has_text(css(".summary"), "also fits 1 namesake.")
}

test "a pin that comes back leaves the focus in the list that's being gone through" {
  set_time_limit(120s)
  tab = open_tab("/")
  trace_family(tab, to: 1)
  tab.click("Pages")
  pick_line(tab, 1)
  expect tab.is_focused(pin)
  tab.focus("In your chain")
  tab.press("down")
  expect ruling(tab) == choose_again
  tab.press("up")
  expect tab.is_visible(pin) and tab.is_focused("In your chain")
}
