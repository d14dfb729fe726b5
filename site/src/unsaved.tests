// What the page says while moves can't be saved.
import test_tabs { BrowserTab, css, open_tab, role }
import ./playing {
  allowance, ask_for_hint, pin_line, request, return_to_heir, stamp, start_again, take_down,
  trace_family,
}
import ./screens { Screen }

with test_tabs

const warning = "Your latest moves aren't saved"

fn dismiss_all(tab: BrowserTab) {
  while tab.count(role(:button, "Dismiss")) > 0 { tab.click("Dismiss") }
}

// An open dialog hides the page behind it, so it has to say so itself.
fn is_warned(tab: BrowserTab) -> Bool {
  tab.has_text(css(if tab.is_visible(css("dialog")) { "dialog" } else { "body" }), warning)
}

// The message is in the window, and no control is under it or in it.
fn expect_clear_warning(tab: BrowserTab, width: F64, height: F64) {
  box = tab.bounding_box(css("[role=alert]", showing: warning))
  expect box.x >= 0.0 and box.x + box.width <= width
  expect box.y >= 0.0 and box.y + box.height <= height
  expect not tab.bounding_boxes(css("button, select, input")).any(it => it.overlaps(box))
}

test "a game that's won with storage full is said to be unsaved on every screen, until it's saved" {
  set_time_limit(180s)
  (width, height) = each((1280, 800), (360, 740))
  tab = open_tab("/")
  tab.resize(width, height)
  tab.set_storage_full(true)
  request(tab, "Belancre", 1884)
  dismiss_all(tab)
  pin_line(tab, 5)
  tab.click("Follow the lead")
  tab.click("Suitcase")
  expect is_warned(tab)
  trace_family(tab, from: 1)
  return_to_heir(tab)
  expect tab.is_visible("Returned to Ruben Branoviets")
  for screen in Screen.all {
    tab.click(screen.title)
    expect_clear_warning(tab, F64(width), F64(height))
  }

  tab.set_storage_full(false)
  tab.click("Suitcase")
  tab.click("Take down the next suitcase")
  expect not is_warned(tab)
  tab.reload()
  take_down(tab, "No. 1, returned")
  expect tab.count(css(".earned")) == 3 and allowance(tab) == "3 requests left"
}

// Everything that's saved.
type Move = request | pin | refused_pin | hint | take_down | start_again

// A pin and a hint leave their dialogs open.
fn make(tab: BrowserTab, move: Move) {
  match move {
    :request => request(tab, "Gullwick", 1900)
    :pin => pin_line(tab, 5)
    :refused_pin => pin_line(tab, 1)
    :hint => ask_for_hint(tab)
    :take_down => take_down(tab, "No. 2, not begun")
    :start_again => start_again(tab, 1)
  }
}

test "whichever move isn't saved, the page and its dialogs say so until a later save has it" {
  set_time_limit(180s)
  move = each(Move.all)
  (tab, with_room) = (open_tab("/"), open_tab("/", browser: "roomy"))
  for either in [tab, with_room] { request(either, "Belancre", 1884) }
  tab.set_storage_full(true)
  for either in [tab, with_room] { make(either, move) }
  dismiss_all(tab)
  expect is_warned(tab) and not is_warned(with_room)
  tab.press("escape")
  for opener in ["Help", "Shelves"] {
    expect is_warned(tab)
    tab.click(opener)
    expect is_warned(tab)
    tab.press("escape")
  }

  // Having room again saves nothing by itself.
  tab.set_storage_full(false)
  expect is_warned(tab)
  with_room.press("escape")
  for either in [tab, with_room] { request(either, "Gullwick", 1901) }
  expect not is_warned(tab)
  expect tab.stored(:unsent, "progress") == (with_room.stored(:unsent, "progress") else "nothing")
}

test "a step that changes nothing doesn't pass for a save" {
  set_time_limit(120s)
  tab = open_tab("/")
  tab.set_storage_full(true)
  request(tab, "Belancre", 1884)
  dismiss_all(tab)
  pin_line(tab, 7)
  expect stamp(tab) == ["Unproven"] and is_warned(tab)
  tab.click("Close")
  take_down(tab, "No. 1, begun")
  expect is_warned(tab)
}

test "another tab's save neither takes away the moves that weren't saved, nor their message" {
  set_time_limit(120s)
  (tab, other) = (open_tab("/"), open_tab("/"))
  tab.set_storage_full(true)
  for year in 1900..1902 { request(tab, "Gullwick", year) }
  dismiss_all(tab)
  tab.set_storage_full(false)
  request(other, "Belancre", 1884)
  expect is_warned(tab) and allowance(tab) == "8 requests left" and not is_warned(other)

  // To save now would erase the other tab's move.
  request(tab, "Gullwick", 1902)
  expect is_warned(tab) and allowance(tab) == "7 requests left"
  expect allowance(other) == "9 requests left"
}
