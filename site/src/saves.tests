// Saves that can be read, and how they're judged.
import test_tabs { css, wait }
import ./playing { allowance, is_on_desk, request, trace_family }
import ./rules/save { Save }
import ./sample_saves {
  first_release, forged_win, games_in, open_with, save_of, save_with_wins, won,
}

with test_tabs

test "a game that was won in the first release is still won, with the same seals" {
  tab = open_with(first_release, area: :local)
  expect tab.is_visible("Returned to Ruben Branoviets") and allowance(tab) == "3 requests left"
  expect tab.count(css(".board h3")) == 9
  expect tab.texts(css(".earned .title")) == ["No request wasted", "No pin refused"]
}

// The other tests make their saves with the page's own encoder, so this one writes the text out.
test "a save has just the number on the desk and the player's moves, and any part may be left out" {
  tab = open_with(each(`{}`, `{"number": 1}`, `{"games": [[1, {}]]}`))
  expect tab.count(css(".unread")) == 0
  request(tab, "Belancre", 1884)
  expect tab.stored(:unsent, "progress")
    == `{"number":1,"games":[[1,{"pages":[{"town":"belancre","year":1884}],`
      + `"links":[],"has_blundered":false,"was_helped":false}]]}`
}

test "a seal that a saved game has lost stays lost" {
  tab = open_with(save_of(1, [(1, Save { ..games_in(first_release)[1], has_blundered: true })]))
  expect tab.texts(css(".earned .title")) == ["No request wasted"]
}

test "a saved link from a stranger's suitcase to the heir's letter wins nothing" {
  set_time_limit(120s)
  tab = open_with(forged_win)
  expect not tab.is_visible("Returned to Ruben Branoviets") and tab.is_visible("Begin the search")
  trace_family(tab, to: 1)
  tab.reload()
  expect tab.texts(css(".board h3")) == ["Suitcase, 1880", "Belancre, 1884"]

  // The save was read and judged, and not just set aside.
  expect tab.stored(:unsent, "progress.unread") is none
}

test "the shelves show another suitcase as returned only if its chain holds" {
  (save, label) = each((first_release, "No. 1, returned"), (forged_win, "No. 1, not begun"))
  tab = open_with(save_of(2, [(1, games_in(save)[1])]))
  expect is_on_desk(tab, 2)
  tab.click("Shelves")
  wait(1s)
  expect tab.is_visible(label)
}

// The saves are made by native code, so this also checks that the page's JavaScript deals alike.
test "other suitcases end with their own heirs, and lead on to one that hasn't gone home" {
  set_time_limit(120s)
  (number, heir) = each((2, "Hanna Yelshouc"), (200, "Bruno Veysrouph"))
  tab = open_with(save_with_wins(number, [1, 2, 200]))
  expect tab.is_visible("Returned to {heir}") and tab.count(css(".earned")) == 3
  tab.click("Take down the next suitcase")
  expect is_on_desk(tab, 3)
}

test "the shelves judge a back-room win like any other" {
  set_time_limit(120s)
  tab = open_with(save_of(1, [(202, won(201)), (260, won(260))]))
  tab.click("Shelves")
  wait(1s)
  expect tab.is_visible("No. 202, begun") and tab.is_visible("No. 260, returned")
}
