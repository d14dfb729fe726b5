// What the page says while moves can't be saved.
import test_tabs { BrowserTab, css, open_tab, role }
import ./desk { Screen }
import ./playing { allowance, request, pin_line, return_to_heir, trace_family }

with test_tabs

const warning = "Your latest moves aren't saved"

fn dismiss_all(tab: BrowserTab) {
  while tab.count(role(:button, "Dismiss")) > 0 { tab.click("Dismiss") }
}

fn is_warned(tab: BrowserTab) -> Bool { tab.has_text(css("body"), warning) }

// The message is in the window, and no control is under it or in it.
fn expect_clear_warning(tab: BrowserTab, width: F64, height: F64) {
  box = tab.bounding_box(css("[role=alert]", showing: warning))
  expect box.x >= 0.0 and box.x + box.width <= width
  expect box.y >= 0.0 and box.y + box.height <= height
  expect not tab.bounding_boxes(css("button, select, input")).any(it => it.overlaps(box))
}

test "a game that's won with storage full is said to be unsaved on every screen, until it's saved" {
  set_time_limit(180s)
  (width, height) = each((1280, 800), (360, 740))
  tab = open_tab("/")
  tab.resize(width, height)
  tab.set_storage_full(true)
  request(tab, "Belancre", 1884)
  dismiss_all(tab)
  pin_line(tab, 5)
  tab.click("Follow the lead")
  tab.click("Suitcase")
  expect is_warned(tab)
  trace_family(tab, from: 1)
  return_to_heir(tab)
  expect tab.is_visible("Returned to Ruben Branoviets")
  for screen in Screen.all {
    tab.click(screen.title)
    expect_clear_warning(tab, F64(width), F64(height))
  }

  tab.set_storage_full(false)
  tab.click("Suitcase")
  tab.click("Take down the next suitcase")
  expect not is_warned(tab)
  tab.reload()
  tab.click("Shelves")
  tab.click("No. 1, returned")
  expect tab.count(css(".earned")) == 3 and allowance(tab) == "3 requests left"
}
