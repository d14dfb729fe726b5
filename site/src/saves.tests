import test_tabs { BrowserTab, TabStorageArea, css, open_blank_tab, wait }
import ./playing { allowance, request, trace_family }
import ./rules/save { Save }
import ./sample_saves {
  first_release, forged_win, games_in, open_with, save_of, save_with_wins, won,
}

with test_tabs

test "a game that was won in the first release is still won, with the same seals" {
  tab = open_with(first_release, area: :local)
  expect tab.is_visible("Returned to Ruben Branoviets") and allowance(tab) == "3 requests left"
  expect tab.count(css(".board h3")) == 9
  expect tab.texts(css(".earned .title")) == ["No request wasted", "No pin refused"]
}

// The other tests make their saves with the page's own encoder, so this one writes the text out.
test "a save has just the number on the desk and the player's moves, and any part may be left out" {
  tab = open_with(each(`{}`, `{"number": 1}`, `{"games": [[1, {}]]}`))
  expect tab.count(css(".unread")) == 0
  request(tab, "Belancre", 1884)
  expect tab.stored(:unsent, "progress")
    == `{"number":1,"games":[[1,{"pages":[{"town":"belancre","year":1884}],`
      + `"links":[],"has_blundered":false,"was_helped":false}]]}`
}

test "a seal that a saved game has lost stays lost" {
  tab = open_with(save_of(1, [(1, Save { ..games_in(first_release)[1], has_blundered: true })]))
  expect tab.texts(css(".earned .title")) == ["No request wasted"]
}

test "a saved link from a stranger's suitcase to the heir's letter wins nothing" {
  set_time_limit(120s)
  tab = open_with(forged_win)
  expect not tab.is_visible("Returned to Ruben Branoviets") and tab.is_visible("Begin the search")
  trace_family(tab, to: 1)
  tab.reload()
  expect tab.texts(css(".board h3")) == ["Suitcase, 1880", "Belancre, 1884"]

  // The save was read and judged, and not just set aside.
  expect tab.stored(:unsent, "progress.unread") is none
}

test "the shelves show another suitcase as returned only if its chain holds" {
  (save, label) = each((first_release, "No. 1, returned"), (forged_win, "No. 1, not begun"))
  tab = open_with(save_of(2, [(1, games_in(save)[1])]))
  expect tab.has_text(css("#top"), "Item No. 2")
  tab.click("Shelves")
  wait(1s)
  expect tab.is_visible(label)
}

// The saves are made by native code, so this also checks that the page's JavaScript deals alike.
test "other suitcases end with their own heirs, and lead on to one that hasn't gone home" {
  set_time_limit(120s)
  (number, heir) = each((2, "Hanna Yelshouc"), (200, "Bruno Veysrouph"))
  tab = open_with(save_with_wins(number, [1, 2, 200]))
  expect tab.is_visible("Returned to {heir}") and tab.count(css(".earned")) == 3
  tab.click("Take down the next suitcase")
  expect tab.texts(css("#top hgroup p")) == ["Lost Property Office, 1931 · Item No. 3"]
}

const unread = "Something that was saved in this browser couldn't be read."
const landing = `{"pages": [{"town": "belancre", "year": 1884}]}`
const too_late = `{"pages": [{"town": "belancre", "year": 1925}]}`

fn notice(tab: BrowserTab) -> List<Text> { tab.texts(css(".unread")) }

test "a game that can't be read is set aside alone, with a message that goes at the next save" {
  set_time_limit(120s)
  save = first_release.replace("}]]}", "}], [2, {too_late}]]}")
  tab = open_with(save)
  expect tab.is_visible("Returned to Ruben Branoviets")
  expect tab.texts(css(".earned .title")) == ["No request wasted", "No pin refused"]
  expect notice(tab) == ["{unread} The game for No. 2 was set aside."]
  tab.click("Shelves")
  expect tab.is_visible("No. 2, not begun")
  tab.click("No. 3, not begun")
  request(tab, "Zelnograd", 1886)
  tab.reload()
  expect notice(tab).is_empty()
  expect tab.has_text(css("#top"), "Item No. 3") and allowance(tab) == "9 requests left"
  tab.click("Shelves")
  wait(1s)
  expect tab.is_visible("No. 1, returned") and tab.stored(:unsent, "progress.unread") == save
}

test "if the number on the desk can't be read, No. 1 opens with its game" {
  tab = open_with(`{"number": 999, "games": [[1, ` + landing + "]]}", area: :local)
  expect tab.has_text(css("#top"), "Item No. 1") and allowance(tab) == "9 requests left"
  tab.click("Pages")
  expect tab.texts(css(".ledger h2")) == ["Belancre, 1884"] and notice(tab) == [unread]
}

test "a text that can't be read at all opens No. 1 unbegun, with the message" {
  set_time_limit(120s)
  tab = open_with("not a save", area: each(TabStorageArea.local, TabStorageArea.unsent))
  expect tab.has_text(css("#top"), "Item No. 1") and allowance(tab) == "10 requests left"
  expect notice(tab) == [unread]
}

test "there's no message for an empty browser, a sound save, or a move that the rules refuse" {
  tab = open_blank_tab()
  tab.store(:local, "progress", each(none, some(first_release), some(forged_win)))
  tab.visit("/")
  expect tab.is_visible("The Unclaimed Suitcase") and notice(tab).is_empty()
}

test "No. 260 can be on the desk, but No. 261 can't" {
  set_time_limit(120s)
  (saved, opened, message) = each((260, 260, ""), (261, 1, unread))
  tab = open_with("\{\"number\": {saved}}", area: :local)
  expect tab.texts(css("#top hgroup p")) == ["Lost Property Office, 1931 · Item No. {opened}"]
  expect notice(tab).join("") == message
}

test "a back-room game that can't be read is set aside like any other" {
  set_time_limit(120s)
  tab = open_with(first_release.replace("}]]}", "}], [230, {too_late}]]}"), area: :local)
  expect tab.is_visible("Returned to Ruben Branoviets")
  expect notice(tab) == ["{unread} The game for No. 230 was set aside."]
}

test "the shelves judge a back-room win like any other" {
  set_time_limit(120s)
  tab = open_with(save_of(1, [(202, won(201)), (260, won(260))]))
  tab.click("Shelves")
  wait(1s)
  expect tab.is_visible("No. 202, begun") and tab.is_visible("No. 260, returned")
}
