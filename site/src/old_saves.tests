// Saves that an earlier release left in the area :local.
import test_tabs { BrowserTab, css, open_tab }
import ./playing { allowance, open_with, pin_line, request }

with test_tabs

const first_release: Str = embed "saves/first_release.json"
const landing = `{"games": [[1, {"pages": [{"town": "belancre", "year": 1884}]}]]}`

fn choose(tab: BrowserTab, labels: [Str]) {
  for label in labels { tab.click(label) }
}

fn has_first_win(tab: BrowserTab) -> Bool {
  tab.is_visible("Returned to Ruben Branoviets")
    and tab.texts(css(".earned .title")) == ["No request wasted", "No pin refused"]
}

test "the first release's win carries over, and doesn't come back once it's started again" {
  set_time_limit(120s)
  tab = open_with(first_release)
  expect has_first_win(tab) and tab.stored_keys(:unsent).is_empty()
  tab.click("Take down the next suitcase")
  request(tab, "Skarhaven", 1885)
  tab.reload()
  expect tab.has_text(css("#top"), "Item No. 2") and allowance(tab) == "9 requests left"
  choose(tab, ["Shelves", "No. 1, returned"])
  expect has_first_win(tab)
  choose(tab, ["Shelves", "Start No. 1 again", "Clear my desk"])
  tab.reload()
  expect tab.is_visible("Begin the search") and allowance(tab) == "10 requests left"
  expect tab.stored(:local, "progress") == first_release
}

test "a first move is saved, though it leaves just what an empty browser has" {
  set_time_limit(120s)
  tab = open_with(`{"number": 2}`)
  if each(false, true) {
    tab.set_storage_full(true)
    choose(tab, ["Shelves", "No. 1, not begun"])
    expect tab.has_text(css("#top"), "Item No. 1") and tab.count(css(".unsaved")) == 1
    tab.set_storage_full(false)
  }

  choose(tab, ["Shelves", "No. 1, not begun"])
  expect tab.count(css(".unsaved")) == 0
  tab.reload()
  expect tab.has_text(css("#top"), "Item No. 1")
}

test "a pin can carry a game over, and its verdict stays on show" {
  set_time_limit(120s)
  tab = open_with(landing)
  other = open_tab("/")
  tab.click("Pages")
  pin_line(tab, 5)
  expect tab.texts(css("dialog .rubber-stamp")) == ["Pinned"]
  request(other, "Fontaube", 1886)
  tab.reload()
  expect tab.count(css(".board h3")) == 2 and allowance(tab) == "8 requests left"
}

test "with storage full, an old game is still shown, and is carried over once there's room" {
  set_time_limit(120s)
  tab = open_with(first_release)
  tab.set_storage_full(true)
  tab.reload()
  expect has_first_win(tab) and tab.count(css(".unsaved")) == 0
  tab.click("Take down the next suitcase")
  request(tab, "Skarhaven", 1885)
  expect tab.count(css(".unsaved")) == 1
  tab.set_storage_full(false)
  choose(tab, ["Shelves", "No. 1, returned"])
  expect tab.count(css(".unsaved")) == 0
  tab.reload()
  expect has_first_win(tab)
  choose(tab, ["Shelves", "No. 2, begun"])
  expect allowance(tab) == "9 requests left"
}

test "an old text never stands in for a newer one, even one that's damaged" {
  set_time_limit(120s)
  (newer, left, messages) = each((landing, 9, 0), ("not a save", 10, 1))
  tab = open_with(each(first_release, "nor is this"))
  tab.store(:unsent, "progress", newer)
  expect allowance(tab) == "{left} requests left" and tab.count(css(".unread")) == messages
}
