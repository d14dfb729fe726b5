import test_tabs { BrowserTab, css, open_tab, role }
import ./playing {
  allowance, ask_to_start_again, fill_slip, is_on_desk, pick_line, request, start_again, take_down,
  trace_family,
}
import ./rules/atlas { Page }
import ./rules/save { Save }
import ./sample_saves { holding, open_with, save_of, won }
import ./screens { Screen }

with test_tabs

test "each suitcase keeps its own progress" {
  set_time_limit(120s)
  tab = open_tab("/")
  trace_family(tab, to: 1)
  take_down(tab, "No. 200, not begun")
  expect allowance(tab) == "10 requests left" and tab.count(css(".board h3")) == 1
  tab.reload()
  tab.click("Pages")
  expect tab.is_visible("No pages yet") and is_on_desk(tab, 200)
  take_down(tab, "No. 1, begun")
  expect allowance(tab) == "9 requests left" and tab.count(css(".board h3")) == 2
}

type Leftover = slip | open_page | comparison

test "a suitcase looks as it would in a new tab, whatever was left out from the last one" {
  set_time_limit(120s)
  game = Save {
    pages: [Page { town: :belancre, year: 1884 }, Page { town: :gullwick, year: 1900 }],
  }

  tab = open_with(save_of(1, [(1, game), (2, game)]))
  tab.click("Pages")
  match each(Leftover.all) {
    :slip => fill_slip(tab, "Fontaube", "1886")
    :open_page => tab.click(role(:button, "Belancre, 1884"))
    :comparison => pick_line(tab, 1)
  }

  fresh = open_tab("/")
  take_down(fresh, "No. 2, begun")
  for screen in Screen.all {
    for either in [tab, fresh] { either.click(screen.title) }
    expect tab.screen() == fresh.screen()
  }
}

test "starting again asks first, and then clears the desk" {
  set_time_limit(120s)
  tab = open_tab("/")
  trace_family(tab, to: 1)
  for (answer, left, cards) in [("Cancel", 9, 2), ("Clear my desk", 10, 1)] {
    ask_to_start_again(tab, 1)
    tab.click(answer)
    expect allowance(tab) == "{left} requests left" and tab.count(css(".board h3")) == cards
  }
}

test "starting again clears the suitcase that was asked about, though another is on the desk by then" {
  set_time_limit(120s)
  tab = open_with(save_of(1, [(1, holding(:belancre, 1884)), (2, holding(:skarhaven, 1885))]))
  ask_to_start_again(tab, 1)
  other = open_tab("/")
  take_down(other, "No. 2, begun")
  tab.click("Clear my desk")
  for either in [tab, other] {
    expect is_on_desk(either, 2) and allowance(either) == "9 requests left"
    either.click("Shelves")
    expect either.is_visible("No. 1, not begun") and either.is_visible("No. 2, begun")
  }
}

test "the open page goes when another tab starts again, and that tab's next page takes its place" {
  set_time_limit(120s)
  tab = open_tab("/")
  request(tab, "Belancre", 1884)
  request(tab, "Fontaube", 1886)
  tab.click(role(:button, "Belancre, 1884"))
  expect tab.texts(css(".ledger h2")) == ["Belancre, 1884"]
  other = open_tab("/")
  start_again(other, 1)
  expect tab.is_visible("No pages yet")
  request(other, "Gullwick", 1900)
  expect tab.texts(css(".ledger h2")) == ["Gullwick, 1900"] and allowance(tab) == "9 requests left"
}

// The strokes that are drawn on a suitcase, whatever their color.
fn mark_on(tab: BrowserTab, suitcase: Str) -> List<Text?> {
  paths = "{suitcase} svg path"
  List.filled_by(
    tab.count(css(paths)),
    i => tab.attribute(css("{paths}:nth-of-type({i + 1})"), "d"),
  )
}

test "in both rooms, on the desk or not, a suitcase has the mark of its own entry in the key alone" {
  set_time_limit(120s)
  begun = holding(:belancre, 1884)
  games = [(2, begun), (259, begun), (1, won(1)), (258, won(258))]
  tab = open_with(save_of(each(4, 258, 259, 260), games))
  tab.resize(320, 640)
  tab.click("Shelves")
  titles = tab.texts(css(".key"))
  expect titles == ["not begun", "begun", "returned"]
  key = List.filled_by(titles.size, i => mark_on(tab, ".key:nth-child({i + 1})"))
  for (number, entry) in [(3, 0), (2, 1), (1, 2), (260, 0), (259, 1), (258, 2)] {
    suitcase = "[aria-label='No. {number}, {titles[entry]}']"
    mark = mark_on(tab, suitcase)
    expect key[entry] == mark and key.count(it => it == mark) == 1
    expect tab.texts(css(suitcase)) == ["{number}"]
  }

  expect not tab.overflows_horizontally(css("dialog, .case"))
}
