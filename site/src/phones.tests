// The evidence on small screens.
import test_tabs { BoundingBox, BrowserTab, css, role }
import ./playing { request, stamp }
import ./rules/deal
import ./rules/save { Save }
import ./sample_saves { game_at, open_at, open_with, save_of }

with test_tabs

const phones: List<(Int, Int)> = [(320, 640), (360, 740), (667, 375), (844, 390)]

fn is_within(box: BoundingBox, frame: BoundingBox) -> Bool {
  box.x >= frame.x
    and box.y >= frame.y
    and box.x + box.width <= frame.x + frame.width
    and box.y + box.height <= frame.y + frame.height
}

fn expect_whole_ledger(tab: BrowserTab) {
  expect not tab.overflows_horizontally(css("html, .ledger, .ledger :has(table), .ledger td"))
}

// Each side is all in view, and has its source written out, since a list may cut that short.
fn expect_whole_comparison(tab: BrowserTab, width: Int, height: Int) {
  dialog = tab.bounding_box(css("dialog"))
  expect is_within(dialog, BoundingBox { x: 0.0, y: 0.0, width: F64(width), height: F64(height) })
  expect tab.bounding_boxes(css("dialog .index-card")).all(card => is_within(card, dialog))
  expect tab.count(css("dialog .index-card .source")) == 2
  expect not tab.overflows_horizontally(css("dialog, dialog :is(.index-card, .source, h3, dl)"))
}

test "at a width of 320, No. 140's Fontaube, 1888 is whole with the family pinned" {
  set_time_limit(120s)
  tab = open_at(140, 5)
  tab.resize(320, 640)
  tab.click("Pages")
  tab.click("Fontaube, 1888")
  expect tab.texts(css(".ledger .pencil")) == ["printer"]
  expect_whole_ledger(tab)
}

test "on a phone held either way, a comparison opens on both lines, and can still be pinned" {
  set_time_limit(120s)
  ((width, height), is_by_touch) = (each(phones), each(true, false))
  tab = open_at(1, 3)
  tab.resize(width, height)
  request(tab, "Marisola", 1891)
  tab.click("Bruno Branoweetz")
  expect_whole_comparison(tab, width, height)
  expect tab.texts(css("dialog .source")) == ["Montaubry, 1890", "Marisola, 1891"]
  if is_by_touch { tab.tap("Pin them together") } else { tab.press("enter") }
  expect stamp(tab) == ["Refused"]
}

// The narrowest width of each of the page's layouts, and a common phone's.
const widths: List<Int> = [320, 360, 385, 641, 1089]

// The first four have the widest ledgers of all 260, and the rest live the back room's other lives.
const samples: List<Int> = [70, 85, 119, 140, 201, 202]

test "each of a family's ledgers is whole at any width, pinned or not" {
  set_time_limit(180s)
  (number, is_pinned) = (each(samples), each(true, false))
  puzzle = deal.deal(number)
  pages = puzzle.family().stops.map(stop => stop.page)
  game = if is_pinned { game_at(number, 7) } else { Save { pages } }
  tab = open_with(save_of(number, [(number, game)]))
  tab.click("Pages")
  for page in pages {
    tab.click(role(:button, page.title()))
    for width in widths {
      tab.resize(width, 640)
      expect_whole_ledger(tab)
    }
  }
}

test "any comparison opens on both lines, on the smallest phone held either way" {
  set_time_limit(180s)
  (number, pinned) = each((70, 0), (85, 2), (119, 4), (140, 5), (201, 5), (202, 6), (2, 7))
  puzzle = deal.deal(number)
  (people, link) = (puzzle.people, puzzle.true_chain[pinned])
  tab = open_at(number, pinned)
  if people.stop(link.to.record) is some(stop) {
    request(tab, stop.page.town.title, stop.page.year)
  } else {
    tab.click("Letters")
  }

  name = if pinned < 7 { "tr:nth-child(1 of .line) button" } else { ".letter:first-child button" }
  for (width, height) in [(320, 480), (480, 320), (568, 260)] {
    tab.resize(width, height)
    tab.click(css(name))
    expect_whole_comparison(tab, width, height)
    sources = tab.texts(css("dialog .source"))
    expect tab.texts(css(".board h3")).has(sources[0])
      and sources[1] == people.source(link.to.record)
    tab.press("escape")
  }
}
