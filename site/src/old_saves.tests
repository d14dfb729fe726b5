// Sound saves that an earlier release left in the area :local. damage.tests has the rest.
import test_tabs { BrowserTab, css, open_tab }
import ./playing { allowance, is_on_desk, pin_line, request, stamp, start_again, take_down }
import ./sample_saves { first_release, game_at, holding, open_with, save_of, won }

with test_tabs

fn has_first_win(tab: BrowserTab) -> Bool {
  tab.is_visible("Returned to Ruben Branoviets")
    and tab.texts(css(".earned .title")) == ["No request wasted", "No pin refused"]
}

test "the first release's win carries over, and doesn't come back once it's started again" {
  set_time_limit(120s)
  tab = open_with(first_release, area: :local)
  expect has_first_win(tab) and tab.stored_keys(:unsent).is_empty()
  tab.click("Take down the next suitcase")
  request(tab, "Skarhaven", 1885)
  tab.reload()
  expect is_on_desk(tab, 2) and allowance(tab) == "9 requests left"
  take_down(tab, "No. 1, returned")
  expect has_first_win(tab)
  start_again(tab, 1)
  tab.reload()
  expect tab.is_visible("Begin the search") and allowance(tab) == "10 requests left"
  expect tab.stored(:local, "progress") == first_release
}

test "a save of either room opens as today's kind does, and the first move carries all of it over" {
  set_time_limit(120s)
  save = each(
    save_of(256),
    save_of(140, [(140, game_at(140, 5))]),
    save_of(203, [(1, won(1)), (203, game_at(203, 3)), (260, won(260))]),
  )
  (tab, todays) = (open_with(save, area: :local), open_with(save, browser: "today"))
  expect tab.screen() == todays.screen()
  for either in [tab, todays] { request(either, "Gullwick", 1880) }
  expect tab.screen() == todays.screen()
  expect tab.stored(:unsent, "progress") == (todays.stored(:unsent, "progress") else "nothing")
}

test "a first move is saved, though it leaves just what an empty browser has" {
  set_time_limit(120s)
  tab = open_with(save_of(2), area: :local)
  if each(false, true) {
    tab.set_storage_full(true)
    take_down(tab, "No. 1, not begun")
    expect is_on_desk(tab, 1) and tab.count(css(".unsaved")) == 1
    tab.set_storage_full(false)
  }

  take_down(tab, "No. 1, not begun")
  expect tab.count(css(".unsaved")) == 0
  tab.reload()
  expect is_on_desk(tab, 1)
}

test "a pin can carry a game over, and its verdict stays on show" {
  set_time_limit(120s)
  tab = open_with(save_of(1, [(1, holding(:belancre, 1884))]), area: :local)
  other = open_tab("/")
  tab.click("Pages")
  pin_line(tab, 5)
  expect stamp(tab) == ["Pinned"]
  request(other, "Fontaube", 1886)
  tab.reload()
  expect tab.count(css(".board h3")) == 2 and allowance(tab) == "8 requests left"
}

test "with storage full, an old game is still shown, and is carried over once there's room" {
  set_time_limit(120s)
  tab = open_with(first_release, area: :local)
  tab.set_storage_full(true)
  tab.reload()
  expect has_first_win(tab) and tab.count(css(".unsaved")) == 0
  tab.click("Take down the next suitcase")
  request(tab, "Skarhaven", 1885)
  expect tab.count(css(".unsaved")) == 1
  tab.set_storage_full(false)
  take_down(tab, "No. 1, returned")
  expect tab.count(css(".unsaved")) == 0
  tab.reload()
  expect has_first_win(tab)
  take_down(tab, "No. 2, begun")
  expect allowance(tab) == "9 requests left"
}
