// Saves in which good games lie on either side of a bad one.
import json
import test_tabs { BrowserTab, TabStorageArea, css, open_tab }
import ./playing { allowance, pick_line, pin_line, request }
import ./rules/atlas { Page }
import ./rules/save { Save }
import ./sample_saves { games_in, open_with, save_of }

with test_tabs

// Each is an item in the list of games, with the suitcase that it would have been.
const faults: List<(Text, Int?)> = [
  (`[2, {"pages": [{"town": "belancre", "year": 1925}]}]`, 2),
  (`[200, {"pages": [{"town": "atlantis", "year": 1884}]}]`, 200),
  (`[2, {"links": [{"from": {"role": "elder"}}]}]`, 2),
  (`[2, {"has_blundered": "yes"}]`, 2),
  (`[2, {"pages": [], "pages": []}]`, 2),
  (`[2, {"pages": ` + "[".repeat(500) + "]".repeat(500) + "}]", 2),
  (`[2, null]`, 2),
  (`[2]`, 2),
  (`["two", {}]`, none),
  (`[999, null]`, none),
  (`[1, null]`, none),
  (`null`, none),
]

const first = Save { pages: [Page { town: :belancre, year: 1884 }], has_blundered: true }
const third = Save { pages: [Page { town: :zelnograd, year: 1886 }] }

fn save_with(fault: Str) -> Text {
  games = ["[1, {json.encode(first)}]", "{fault}", "[3, {json.encode(third)}]"]
  `{"number": 3, "games": [` + games.join(", ") + "]}"
}

fn stored_games(tab: BrowserTab) -> Map<Int, Save> {
  games_in(tab.stored(:unsent, "progress") else "")
}

fn take_hint(tab: BrowserTab) {
  tab.click("Help")
  tab.click("Take a hint")
  tab.click("Back to the search")
}

// Where an earlier release saved, and where this one does.
const areas: List<TabStorageArea> = [:local, :unsent]

// Nothing is saved over an earlier release's text, so that needs no copy.
fn kept_text(tab: BrowserTab, area: TabStorageArea) -> Text? {
  tab.stored(area, if area == :local { "progress" } else { "progress.unread" })
}

// A tab that's frozen, or in the back/forward cache, doesn't hear of a write.
type Arrival = from_earlier_release | before_opening | heard | unheard

test "whatever is wrong with one game, and whenever a tab meets it, the others are kept" {
  set_time_limit(120s)
  (fault, number) = each(faults)
  (save, arrival) = (save_with(fault), each(Arrival.all))
  area: TabStorageArea = if arrival == :from_earlier_release { :local } else { :unsent }
  is_open_first = arrival is :heard | :unheard
  tab = if is_open_first { open_tab("/") } else { open_with(save, area: area) }
  if is_open_first {
    tab.store(area, "progress", save_of(3))
    tab.store(area, "progress", save, is_heard: arrival == :heard)
  }

  if arrival != :unheard {
    expect tab.has_text(css("#top"), "Item No. 3") and allowance(tab) == "9 requests left"
    named = number.map(it => " The game for No. {it} was set aside.") else ""
    expect tab.texts(css(".unread"))
      == ["Something that was saved in this browser couldn't be read.{named}"]
  }

  take_hint(tab)
  games = stored_games(tab)
  expect games.size == 2 and games[1] == first and games[3] == Save { ..third, was_helped: true }
  expect kept_text(tab, area) == save and tab.count(css(".unread")) == 0
}

test "the message outlasts a reload, and goes from both tabs once either has saved" {
  set_time_limit(120s)
  (save, area) = (save_with(`[2, null]`), each(areas))
  (tab, other) = (open_with(save, area: area), open_tab("/"))
  tab.reload()
  expect tab.count(css(".unread")) == 1 and other.count(css(".unread")) == 1
  expect tab.stored(area, "progress") == save
  take_hint(other)
  expect tab.count(css(".unread")) == 0
  request(tab, "Gullwick", 1900)
  games = stored_games(tab)
  expect games[1] == first and games[3].was_helped and games[3].pages.size == 2
  expect kept_text(tab, area) == save
}

test "a pin can be the first thing that's saved, and its verdict stays on show" {
  set_time_limit(120s)
  tab = open_with(save_with(`[2, null]`).replace(`"number": 3`, `"number": 0`), area: each(areas))
  tab.click("Pages")
  pin_line(tab, 5)
  expect tab.texts(css("dialog .rubber-stamp")) == ["Pinned"]
  expect stored_games(tab)[1].links.size == 1 and stored_games(tab)[3] == third
}

test "a comparison ends when a damaged save arrives from elsewhere" {
  set_time_limit(120s)
  tab = open_tab("/")
  request(tab, "Belancre", 1884)
  pick_line(tab, 5)
  expect tab.is_visible("Pin them together")
  tab.store(:unsent, "progress", each(save_with(`[2, null]`), "not a save"))
  expect not tab.is_visible("Pin them together") and tab.count(css(".unread")) == 1
}

test "No. 1 can be taken down, though that leaves just what an empty browser has" {
  set_time_limit(120s)

  // If No. 1 is on the desk already, and there's nothing to carry over from an earlier release,
  // then there's nothing to save, and so the message stays.
  (save, is_change) = each((`{"number": 2, "games": [[2, null]]}`, true), ("not a save", false))
  area = each(areas)
  is_saved = is_change or area == :local
  tab = open_with(save, area: area)
  before = tab.stored(:unsent, "progress")
  tab.click("Shelves")
  tab.click("No. 1, not begun")
  expect tab.has_text(css("#top"), "Item No. 1") and tab.is_visible(css(".unread")) == not is_saved
  expect (tab.stored(:unsent, "progress") != before) == is_saved
}

test "while there's no room for a copy, the old text stays, and play goes on" {
  set_time_limit(120s)
  (save, area) = (save_with(`[2, null]`), each(areas))
  tab = open_with(save, area: area)
  tab.set_storage_full(true)
  for year in 1900..1902 { request(tab, "Gullwick", year) }
  expect allowance(tab) == "7 requests left" and tab.count(css(".unread")) == 1
  expect tab.stored(area, "progress") == save
  tab.set_storage_full(false)
  request(tab, "Gullwick", 1902)
  expect stored_games(tab)[1] == first and stored_games(tab)[3].pages.size == 4
  expect kept_text(tab, area) == save and tab.count(css(".unread")) == 0
}

test "the message names every lost game in order, and leaves room to play on a phone" {
  set_time_limit(120s)
  (numbers, words) = each(
    ([9, 2, 5], "The games for No. 2, No. 5 and No. 9 were set aside."),
    (List.filled_by(260, i => i + 1), "No. 258, No. 259 and No. 260 were set aside."),
  )
  tab = open_with(`{"games": [` + numbers.map(it => "[{it}, null]").join(", ") + "]}", area: :local)
  tab.resize(360, 740)
  expect tab.texts(css(".unread"))[0].ends_with(words)
  expect not tab.overflows_horizontally(css("html")) and tab.bounding_box(css("main")).y < 370.0
}

test "each of two damaged texts in turn gets a copy of its own" {
  set_time_limit(120s)
  tab = open_with("first bad")
  request(tab, "Belancre", 1884)
  tab.store(:unsent, "progress", "second bad")
  expect tab.texts(css(".unread")) == ["Something that was saved in this browser couldn't be read."]
  expect allowance(tab) == "10 requests left"
  request(tab, "Gullwick", 1900)
  expect tab.count(css(".unread")) == 0 and allowance(tab) == "9 requests left"
  expect tab.stored(:unsent, "progress.unread") == "first bad"
  expect tab.stored(:unsent, "progress.unread.2") == "second bad"
}

test "with storage full, a damaged old save gets both messages, and loses nothing once there's room" {
  set_time_limit(120s)
  tab = open_with(
    `{"number": 3, "games": [[1, {"pages": [{"town": "belancre", "year": 1884}]}], [2, null]]}`,
    area: :local,
  )
  tab.set_storage_full(true)
  request(tab, "Zelnograd", 1886)
  expect tab.has_text(css(".unsaved"), "Your latest moves aren't saved")
  expect tab.has_text(css(".unread"), "The game for No. 2 was set aside.")
  tab.set_storage_full(false)
  request(tab, "Gullwick", 1900)
  tab.reload()
  expect tab.count(css(".unsaved, .unread")) == 0
  expect tab.has_text(css("#top"), "Item No. 3") and allowance(tab) == "8 requests left"
  tab.click("Shelves")
  tab.click("No. 1, begun")
  tab.click("Pages")
  expect tab.texts(css(".held button")) == ["Belancre, 1884"]
}
