// The evidence on small screens.
import test_tabs { BoundingBox, BrowserTab, css }
import ./playing { open_at, request }

with test_tabs

const phones: List<(Int, Int)> = [(320, 640), (360, 740), (667, 375), (844, 390)]

fn is_within(box: BoundingBox, frame: BoundingBox) -> Bool {
  box.x >= frame.x
    and box.y >= frame.y
    and box.x + box.width <= frame.x + frame.width
    and box.y + box.height <= frame.y + frame.height
}

fn expect_whole_ledger(tab: BrowserTab) {
  expect not tab.overflows_horizontally(css("html, .ledger, .ledger :has(table), .ledger td"))
}

// Each side is all in view, and has its source written out, since a list may cut that short.
fn expect_whole_comparison(tab: BrowserTab, sources: List<Text>, width: Int, height: Int) {
  dialog = tab.bounding_box(css("dialog"))
  expect is_within(dialog, BoundingBox { x: 0.0, y: 0.0, width: F64(width), height: F64(height) })
  expect tab.bounding_boxes(css("dialog .index-card")).all(card => is_within(card, dialog))
  expect tab.texts(css("dialog .source")) == sources
  expect not tab.overflows_horizontally(css("dialog, dialog :is(.index-card, .source, h3, dl)"))
}

test "at a width of 320, No. 140's Fontaube, 1888 is whole with the family pinned" {
  set_time_limit(120s)
  tab = open_at(140, 5)
  tab.resize(320, 640)
  tab.click("Pages")
  tab.click("Fontaube, 1888")
  expect tab.texts(css(".ledger .pencil")) == ["printer"]
  expect_whole_ledger(tab)
}

test "on a phone held either way, a comparison opens on both lines, and can still be pinned" {
  set_time_limit(120s)
  ((width, height), is_by_touch) = (each(phones), each(true, false))
  tab = open_at(1, 3)
  tab.resize(width, height)
  request(tab, "Marisola", 1891)
  tab.click("Bruno Branoweetz")
  expect_whole_comparison(tab, ["Montaubry, 1890", "Marisola, 1891"], width, height)
  if is_by_touch { tab.tap("Pin them together") } else { tab.press("enter") }
  expect tab.texts(css("dialog .rubber-stamp")) == ["Refused"]
}
