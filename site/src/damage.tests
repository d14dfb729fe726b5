// Saves that can't be read whole, from this release or an earlier one.
import json
import test_tabs { BrowserTab, TabStorageArea, css, open_tab, wait }
import ./playing {
  allowance, is_on_desk, pick_line, pin_line, request, stamp, take_down, take_hint,
}
import ./rules/save { Save }
import ./sample_saves { first_release, forged_win, games_in, holding, open_with, save_of }

with test_tabs

const unread = "Something that was saved in this browser couldn't be read."
const too_late = `{"pages": [{"town": "belancre", "year": 1925}]}`

// Where an earlier release saved, and where this one does.
const areas: List<TabStorageArea> = [:local, :unsent]

// A Progress can't hold a bad number or a bad game, so this writes out the text around them.
fn text_of(on_desk: Int, items: [Text]) -> Text {
  "\{\"number\": {on_desk}, \"games\": [{items.join(", ")}]}"
}

fn good_item(number: Int, game: Save) -> Text { json.encode((number, game)) }

const first = Save { ..holding(:belancre, 1884), has_blundered: true }
const third = holding(:zelnograd, 1886)

// Good games lie on either side of the bad one.
fn save_with(fault: Text, on_desk: Int = 3) -> Text {
  text_of(on_desk, [good_item(1, first), fault, good_item(3, third)])
}

fn win_and_bad_game(bad_number: Int) -> Text {
  text_of(1, [good_item(1, games_in(first_release)[1]), "[{bad_number}, {too_late}]"])
}

fn notice(tab: BrowserTab) -> List<Text> { tab.texts(css(".unread")) }

fn stored_games(tab: BrowserTab) -> Map<Int, Save> {
  games_in(tab.stored(:unsent, "progress") else "")
}

// Nothing is saved over an earlier release's text, so that needs no copy.
fn kept_text(tab: BrowserTab, area: TabStorageArea) -> Text? {
  tab.stored(area, if area == :local { "progress" } else { "progress.unread" })
}

test "there's no message for an empty browser, a sound save, or a move that the rules refuse" {
  set_time_limit(120s)
  tab = match each(none, some(first_release), some(forged_win)) {
    some(save) => open_with(save, area: each(areas))
    none => open_tab("/")
  }

  expect tab.is_visible("The Unclaimed Suitcase") and notice(tab).is_empty()
}

test "a text that can't be read at all opens No. 1 unbegun, with the message" {
  set_time_limit(120s)
  tab = open_with("not a save", area: each(areas))
  expect is_on_desk(tab, 1) and allowance(tab) == "10 requests left" and notice(tab) == [unread]
}

test "No. 260 can be on the desk, but No. 261 can't" {
  set_time_limit(120s)
  (saved, opened, message) = each((260, 260, ""), (261, 1, unread))
  tab = open_with("\{\"number\": {saved}}", area: each(areas))
  expect is_on_desk(tab, opened) and notice(tab).join("") == message
}

test "if the number on the desk can't be read, No. 1 opens with its game" {
  set_time_limit(120s)
  tab = open_with(text_of(999, [good_item(1, holding(:belancre, 1884))]), area: each(areas))
  expect is_on_desk(tab, 1) and allowance(tab) == "9 requests left"
  tab.click("Pages")
  expect tab.texts(css(".ledger h2")) == ["Belancre, 1884"] and notice(tab) == [unread]
}

test "a game that can't be read is set aside alone, with a message that goes at the next save" {
  set_time_limit(120s)
  save = win_and_bad_game(2)
  tab = open_with(save)
  expect tab.is_visible("Returned to Ruben Branoviets")
  expect tab.texts(css(".earned .title")) == ["No request wasted", "No pin refused"]
  expect notice(tab) == ["{unread} The game for No. 2 was set aside."]
  tab.click("Shelves")
  expect tab.is_visible("No. 2, not begun")
  tab.click("No. 3, not begun")
  request(tab, "Zelnograd", 1886)
  tab.reload()
  expect notice(tab).is_empty()
  expect is_on_desk(tab, 3) and allowance(tab) == "9 requests left"
  tab.click("Shelves")
  wait(1s)
  expect tab.is_visible("No. 1, returned") and tab.stored(:unsent, "progress.unread") == save
}

test "a back-room game that can't be read is set aside like any other" {
  set_time_limit(120s)
  tab = open_with(win_and_bad_game(230), area: each(areas))
  expect tab.is_visible("Returned to Ruben Branoviets")
  expect notice(tab) == ["{unread} The game for No. 230 was set aside."]
}

// Each is an item in the list of games, with the suitcase that it would have been.
const faults: List<(Text, Int?)> = [
  (`[2, {"pages": [{"town": "belancre", "year": 1925}]}]`, 2),
  (`[200, {"pages": [{"town": "atlantis", "year": 1884}]}]`, 200),
  (`[2, {"links": [{"from": {"role": "elder"}}]}]`, 2),
  (`[2, {"has_blundered": "yes"}]`, 2),
  (`[2, {"pages": [], "pages": []}]`, 2),
  (`[2, {"pages": ` + "[".repeat(500) + "]".repeat(500) + "}]", 2),
  (`[2, null]`, 2),
  (`[2]`, 2),
  (`["two", {}]`, none),
  (`[999, null]`, none),
  (`[1, null]`, none),
  (`null`, none),
]

// A tab that's frozen, or in the back/forward cache, doesn't hear of a write.
type Arrival = from_earlier_release | before_opening | heard | unheard

test "whatever is wrong with one game, and whenever a tab meets it, the others are kept" {
  set_time_limit(120s)
  (fault, number) = each(faults)
  (save, arrival) = (save_with(fault), each(Arrival.all))
  area: TabStorageArea = if arrival == :from_earlier_release { :local } else { :unsent }
  is_open_first = arrival is :heard | :unheard
  tab = if is_open_first { open_tab("/") } else { open_with(save, area: area) }
  if is_open_first {
    tab.store(area, "progress", save_of(3))
    tab.store(area, "progress", save, is_heard: arrival == :heard)
  }

  if arrival != :unheard {
    expect is_on_desk(tab, 3) and allowance(tab) == "9 requests left"
    named = number.map(it => " The game for No. {it} was set aside.") else ""
    expect notice(tab) == ["{unread}{named}"]
  }

  take_hint(tab)
  games = stored_games(tab)
  expect games.size == 2 and games[1] == first and games[3] == Save { ..third, was_helped: true }
  expect kept_text(tab, area) == save and notice(tab).is_empty()
}

test "the message outlasts a reload, and goes from both tabs once either has saved" {
  set_time_limit(120s)
  (save, area) = (save_with(`[2, null]`), each(areas))
  (tab, other) = (open_with(save, area: area), open_tab("/"))
  tab.reload()
  expect notice(tab).size == 1 and notice(other).size == 1
  expect tab.stored(area, "progress") == save
  take_hint(other)
  expect notice(tab).is_empty()
  request(tab, "Gullwick", 1900)
  games = stored_games(tab)
  expect games[1] == first and games[3].was_helped and games[3].pages.size == 2
  expect kept_text(tab, area) == save
}

test "a pin can be the first thing that's saved, and its verdict stays on show" {
  set_time_limit(120s)
  tab = open_with(save_with(`[2, null]`, on_desk: 0), area: each(areas))
  tab.click("Pages")
  pin_line(tab, 5)
  expect stamp(tab) == ["Pinned"]
  expect stored_games(tab)[1].links.size == 1 and stored_games(tab)[3] == third
}

test "a comparison ends when a damaged save arrives from elsewhere" {
  set_time_limit(120s)
  tab = open_tab("/")
  request(tab, "Belancre", 1884)
  pick_line(tab, 5)
  expect tab.is_visible("Pin them together")
  tab.store(:unsent, "progress", each(save_with(`[2, null]`), "not a save"))
  expect not tab.is_visible("Pin them together") and notice(tab).size == 1
}

test "No. 1 can be taken down, though that leaves just what an empty browser has" {
  set_time_limit(120s)

  // If No. 1 is on the desk already, and there's nothing to carry over from an earlier release,
  // then there's nothing to save, and so the message stays.
  (save, is_change) = each((text_of(2, ["[2, null]"]), true), ("not a save", false))
  area = each(areas)
  is_saved = is_change or area == :local
  tab = open_with(save, area: area)
  before = tab.stored(:unsent, "progress")
  take_down(tab, "No. 1, not begun")
  expect is_on_desk(tab, 1) and tab.is_visible(css(".unread")) == not is_saved
  expect (tab.stored(:unsent, "progress") != before) == is_saved
}

test "while there's no room for a copy, the old text stays, and play goes on" {
  set_time_limit(120s)
  (save, area) = (save_with(`[2, null]`), each(areas))
  tab = open_with(save, area: area)
  tab.set_storage_full(true)
  for year in 1900..1902 { request(tab, "Gullwick", year) }
  expect allowance(tab) == "7 requests left" and notice(tab).size == 1
  expect tab.stored(area, "progress") == save
  tab.set_storage_full(false)
  request(tab, "Gullwick", 1902)
  expect stored_games(tab)[1] == first and stored_games(tab)[3].pages.size == 4
  expect kept_text(tab, area) == save and notice(tab).is_empty()
}

test "the message names every lost game in order, and leaves room to play on a phone" {
  set_time_limit(120s)
  (numbers, words) = each(
    ([9, 2, 5], "The games for No. 2, No. 5 and No. 9 were set aside."),
    (List.filled_by(260, i => i + 1), "No. 258, No. 259 and No. 260 were set aside."),
  )
  tab = open_with(text_of(1, numbers.map(it => "[{it}, null]")), area: each(areas))
  tab.resize(360, 740)
  expect notice(tab)[0].ends_with(words)
  expect not tab.overflows_horizontally(css("html")) and tab.bounding_box(css("main")).y < 370.0
}

test "each of two damaged texts in turn gets a copy of its own" {
  set_time_limit(120s)
  tab = open_with("first bad")
  request(tab, "Belancre", 1884)
  tab.store(:unsent, "progress", "second bad")
  expect notice(tab) == [unread] and allowance(tab) == "10 requests left"
  request(tab, "Gullwick", 1900)
  expect notice(tab).is_empty() and allowance(tab) == "9 requests left"
  expect tab.stored(:unsent, "progress.unread") == "first bad"
  expect tab.stored(:unsent, "progress.unread.2") == "second bad"
}

test "with storage full, a damaged old save gets both messages, and loses nothing once there's room" {
  set_time_limit(120s)
  tab = open_with(text_of(3, [good_item(1, holding(:belancre, 1884)), "[2, null]"]), area: :local)
  tab.set_storage_full(true)
  request(tab, "Zelnograd", 1886)
  expect tab.has_text(css(".unsaved"), "Your latest moves aren't saved")
  expect notice(tab) == ["{unread} The game for No. 2 was set aside."]
  tab.set_storage_full(false)
  request(tab, "Gullwick", 1900)
  tab.reload()
  expect tab.count(css(".unsaved, .unread")) == 0
  expect is_on_desk(tab, 3) and allowance(tab) == "8 requests left"
  take_down(tab, "No. 1, begun")
  tab.click("Pages")
  expect tab.texts(css(".held button")) == ["Belancre, 1884"]
}

test "an old text never stands in for a newer one, even one that's damaged" {
  set_time_limit(120s)
  sound = save_of(1, [(1, holding(:belancre, 1884))])
  (newer, left, messages) = each((sound, 9, 0), ("not a save", 10, 1))
  tab = open_with(each(first_release, "nor is this"), area: :local)
  tab.store(:unsent, "progress", newer)
  expect allowance(tab) == "{left} requests left" and notice(tab).size == messages
}
