// Getting to the back room, and from one suitcase to the next.
import test_tabs { BrowserTab, css, open_tab }
import ./playing { allowance, is_on_desk }
import ./sample_saves { first_release, open_with, save_with_wins }

with test_tabs

const next = "Take down the next suitcase"
const harder = "Try the back room"

// Whether the archivist's note and Help both say so.
fn says_enough(tab: BrowserTab, requests: Int) -> Bool {
  tab.click("Help")
  words = "You have 10 requests, and {requests} are enough."
  do_both = tab.has_text(css(".note"), words) and tab.has_text(css("dialog .steps"), words)
  tab.click("Back to the search")
  do_both
}

test "the back room is open from the start, and there 9 requests are enough" {
  set_time_limit(120s)
  tab = open_tab("/")
  expect says_enough(tab, 7)
  tab.click("Shelves")
  expect tab.texts(css("dialog h3")) == ["The back room"]
  expect tab.texts(css(".back .waiting")) == List.filled_by(60, i => "{201 + i}")
  expect tab.texts(css(".front .waiting")) == List.filled_by(200, i => "{1 + i}")
  tab.click("No. 201, not begun")
  expect is_on_desk(tab, 201) and allowance(tab) == "10 requests left" and says_enough(tab, 9)
}

test "a phone shows the back room's first suitcase with no scrolling, and can reach its last" {
  set_time_limit(120s)
  tab = open_tab("/")
  tab.resize(360, 740)
  tab.click("Shelves")
  for target in ["No. 1, not begun", "No. 201, not begun", "Close"] {
    box = tab.bounding_box(target)
    expect box.y >= 0.0 and box.y + box.height <= 740.0 and box.x + box.width <= 360.0
  }

  tab.click("No. 260, not begun")
  expect is_on_desk(tab, 260)
}

test "the first release's win leads on to No. 2, or to No. 201" {
  set_time_limit(120s)
  (button, number) = each((next, 2), (harder, 201))
  tab = open_with(first_release, area: :local)
  tab.resize(360, 740)
  expect tab.is_visible("Returned to Ruben Branoviets") and tab.count(css(".earned")) == 2
  expect not tab.overflows_horizontally(css("html"))
  tab.click(button)
  expect is_on_desk(tab, number)
}

test "the next suitcase is in the same room, and the back room is tried from its lowest" {
  set_time_limit(120s)
  (from, button, to) = each((200, next, 2), (260, next, 202), (201, next, 202), (200, harder, 202))
  tab = open_with(save_with_wins(from, [1, 200, 201, 260]))
  expect tab.is_visible(harder) == (from <= 200)
  tab.click(button)
  expect is_on_desk(tab, to)
}

test "once all sixty have gone home, no ending leads to the back room" {
  set_time_limit(120s)
  from = each(1, 230)
  tab = open_with(save_with_wins(from, [1] + List.filled_by(60, i => 201 + i)))
  expect tab.count(css(".earned")) == 3 and not tab.is_visible(harder)
  expect tab.is_visible(next) == (from == 1)
}

test "once the first 200 have all gone home, the back room is the only way on" {
  set_time_limit(180s)
  tab = open_with(save_with_wins(200, List.filled_by(200, i => 1 + i)))
  expect is_on_desk(tab, 200) and tab.is_visible(harder) and not tab.is_visible(next)
}
