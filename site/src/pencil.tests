// The pencil marks beside blots.
import test_tabs { BrowserTab, css, open_tab, role }
import ./playing {
  allowance, pick_line, pin_line, pin_to, request, return_to_heir, stamp, start_again, trace_family,
}
import ./sample_saves { first_release, open_at, open_with, save_of }

with test_tabs

fn on_page(tab: BrowserTab) -> List<Text> { tab.texts(css(".ledger .pencil")) }

fn on_board(tab: BrowserTab) -> List<Text> { tab.texts(css(".board .pencil")) }

// What a screen reader hears of each blot on the open page, given the lines that have them.
fn heard(tab: BrowserTab, lines: [Int]) -> List<Text> {
  lines.filter_map(line => tab.attribute(css("tr:nth-child({line} of .line) .blot"), "aria-label"))
}

test "a blot is bare until its record is pinned, and then its mark outlasts a reload" {
  set_time_limit(120s)
  tab = open_tab("/")
  trace_family(tab, to: 1)
  request(tab, "Fontaube", 1886)
  expect heard(tab, [6]) == ["blotted out"] and on_page(tab).is_empty()
  pick_line(tab, 6)
  expect tab.count(css("dialog .blot")) == 1 and tab.count(css(".pencil")) == 0
  tab.click("Close")
  pin_line(tab, 7)
  tab.click("Close")
  expect on_page(tab) == ["hatter"] and on_board(tab) == ["hatter"]
  tab.reload()
  tab.click("Pages")
  expect on_page(tab) == ["hatter"] and on_board(tab) == ["hatter"]
  expect tab.count(role(:img, "blotted out, pencilled hatter")) == 2
  expect allowance(tab) == "8 requests left"
}

test "each age is for its own year, strangers' blots stay bare, and no seal is lost" {
  set_time_limit(180s)
  tab = open_tab("/")
  trace_family(tab, to: 5)
  tab.click("Pages")
  expect on_page(tab) == ["30"] and tab.texts(css(".pinned .trade")) == ["hatter", "tailor", "—"]
  tab.click("Marisola, 1891")
  expect on_page(tab) == ["29"]
  expect heard(tab, [1, 3]) == ["blotted out, pencilled 29", "blotted out"]
  tab.click("Montaubry, 1890")
  expect on_page(tab).is_empty() and heard(tab, [4]) == ["blotted out"]
  trace_family(tab, from: 5)
  return_to_heir(tab)
  expect tab.count(css(".earned")) == 3
}

test "in No. 202, Ada's trade waits for a record that gives it, whether later or earlier" {
  set_time_limit(120s)
  (town, year, line) = each(("Casteluna", 1889, 5), ("Marisola", 1883, 3))
  tab = open_with(save_of(202))
  request(tab, "San Ivaro", 1887)
  pin_line(tab, 9)
  tab.click("Close")
  expect tab.count(css(".pinned-name")) == 3 and tab.count(css(".pencil")) == 0
  request(tab, town, year)
  pin_line(tab, line)
  tab.click("Close")
  tab.click("San Ivaro, 1887")
  expect on_page(tab) == ["brewer"] and on_board(tab) == ["brewer"]
  expect heard(tab, [1, 7]) == ["blotted out", "blotted out, pencilled brewer"]
}

test "a pencilled trade gets a stranger refused, which loses the seal for care" {
  set_time_limit(180s)
  tab = open_at(1, 3)
  tab.resize(360, 740)
  request(tab, "Marisola", 1891)
  pick_line(tab, 5)
  pin_to(tab, "Bruno · Fontaube, 1886")
  expect tab.texts(css("dialog h3")) == ["Bruno Brannowiets", "Bruno Branoweetz"]
  expect tab.texts(css("dialog .index-card:first-child .blot + .pencil")) == ["hatter"]
  expect_room(tab, "dialog .index-card", "h3, dt")
  expect stamp(tab) == ["Refused"]
  expect tab.texts(css(".differs")) == ["One is a hatter, and the other a tailor."]
  tab.click("Close")
  pin_line(tab, 2)
  tab.click("Follow the lead")
  trace_family(tab, from: 4)
  return_to_heir(tab)
  expect tab.texts(css(".earned .title")) == ["No request wasted", "No hint taken"]
}

test "in No. 201, a pin from a pencilled line holds as it did, and has the mark as a reason" {
  set_time_limit(120s)
  tab = open_at(201, 5)
  tab.click("Pages")
  expect tab.texts(css(".ledger h2")) == ["Thrumley, 1894"] and on_page(tab) == ["cooper"]
  request(tab, "Marisola", 1900)
  pick_line(tab, 1)
  pin_to(tab, "Anton · Thrumley, 1894")
  expect stamp(tab) == ["Pinned"] and tab.texts(css(".agrees")).has("Both are coopers.")
  tab.reload()
  expect tab.texts(css(".knot")).last() == "Anton: born 1863, with Clara, with Felix"
}

test "a pin that would rest on a mark is unproven, and the page says why" {
  set_time_limit(120s)
  tab = open_at(1, 2)
  request(tab, "Montaubry", 1890)
  pick_line(tab, 10)
  pin_to(tab, "Bruno · Fontaube, 1886")
  expect stamp(tab) == ["Unproven"] and tab.texts(css(".agrees")).has("Both are hatters.")
  expect tab.texts(css(".summary")) == [
    "A pin can't rest on pencil, and what they share in ink also fits 2 namesakes. "
      + "Try a companion's line, or another record.",
  ]
  expect tab.count(css(".pinned-name")) == 0
}

test "a mark that a pin brings is shown at once, but isn't among that pin's reasons" {
  set_time_limit(120s)
  tab = open_with(save_of(219))
  request(tab, "Kirkallow", 1888)
  pin_line(tab, 9)
  tab.click("Close")
  request(tab, "Dunmarrow", 1891)
  expect tab.count(css(".board .blot")) == 1 and on_board(tab).is_empty()
  pick_line(tab, 4)
  pin_to(tab, "Gregor · Kirkallow, 1888")
  expect stamp(tab) == ["Pinned"] and tab.count(css("dialog .pencil")) == 1
  expect tab.texts(css(".says_nothing")) == ["An age is blotted out."]
}

// Each mark is within its holder, and clear of its blot and of the other writing.
fn expect_room(tab: BrowserTab, holder: Str, writing: Str) {
  expect not tab.overflows_horizontally(css("html, {holder}"))
  others = tab.bounding_boxes(css("{holder} :is(.blot, {writing})"))
  for mark in tab.bounding_boxes(css("{holder} .pencil")) {
    expect mark.x >= 0.0 and mark.x + mark.width <= 360.0
    expect not others.any(other => other.overlaps(mark))
  }
}

test "the first release's save has three marks, which fit a phone and go at a fresh start" {
  set_time_limit(120s)
  tab = open_with(first_release, area: :local)
  tab.resize(360, 740)
  expect tab.is_visible("Returned to Ruben Branoviets") and tab.count(css(".earned")) == 2
  expect on_board(tab) == ["hatter", "29", "30"]
  expect_room(tab, ".board .index-card", "h3, .person > :first-child")
  start_again(tab, 1)
  request(tab, "Fontaube", 1886)
  expect heard(tab, [6]) == ["blotted out"] and tab.count(css(".pencil")) == 0
}

test "the longest names and trades fit a phone with their marks" {
  set_time_limit(120s)
  (number, page) = each((46, "Brovnitsa, 1885"), (59, "Montaubry, 1889"), (95, "Fontaube, 1893"))
  tab = open_at(number, 7)
  tab.resize(360, 740)
  tab.click("Pages")
  tab.click(page)
  expect on_page(tab).size == 1
  expect_room(tab, ".ledger :has(table)", ".name, .standing, .age, .remark")
  expect_room(tab, ".board .index-card", "h3, .person > :first-child")
}

test "Help explains the pencil" {
  tab = open_tab("/")
  tab.click("Help")
  expect tab.texts(css(".help p")).filter(text => text.contains("pencil")) == [
    "A blotted age or trade that your chain gives elsewhere is pencilled in grey, and can rule out "
      + "a stranger, though only ink proves a pin.",
  ]
}
