import test_tabs { css, open_tab }
import ./playing {
  allowance, ask_for_hint, is_on_desk, request, return_to_heir, skip_to_wedding, take_down,
  take_hint, trace_family,
}
import ./rules/case
import ./rules/deal
import ./rules/hints
import ./sample_saves { save_of }

with test_tabs

test "a hint names the next page, and then the entry on it" {
  set_time_limit(120s)
  tab = open_tab("/")
  tab.click("Begin the search")
  expect take_hint(tab) == "The page that you need is Belancre, 1884."
  trace_family(tab, to: 1)
  request(tab, "Fontaube", 1886)
  expect take_hint(tab)
    == "Look at entry 3 in Fontaube, 1886. Pin Olga there to Olga in Belancre, 1884."
}

test "the last hint names the letter, and costs only its own seal" {
  set_time_limit(180s)
  tab = open_tab("/")
  trace_family(tab)
  expect take_hint(tab) == "Read letter 2. Pin Ruben there to Ruben in Orlavets, 1914."
  return_to_heir(tab)
  expect tab.texts(css(".earned .title")) == ["No request wasted", "No pin refused"]
}

test "a player who has run out of requests is offered a fresh start" {
  set_time_limit(180s)
  tab = open_tab("/")
  for year in 1900..1909 { request(tab, "Gullwick", year) }
  expect not tab.is_visible("Start again")
  request(tab, "Gullwick", 1880)
  expect take_hint(tab)
    == "Too few requests are left to reach the heir. Start again, from the shelves."
  tab.click("Start again")
  tab.click("Clear my desk")
  expect allowance(tab) == "10 requests left"
}

test "a hint spends the last request on the page that still wins" {
  set_time_limit(180s)
  tab = open_tab("/")
  skip_to_wedding(tab)
  for year in 1900..1908 { request(tab, "Gullwick", year) }
  expect take_hint(tab) == "The page that you need is Orlavets, 1914."
  request(tab, "Orlavets", 1914)
  expect take_hint(tab)
    == "Look at entry 5 in Orlavets, 1914. Pin Edda there to Edda in Montaubry, 1890."
}

test "a hint for one suitcase goes when another tab takes down another" {
  set_time_limit(120s)
  tab = open_tab("/")
  ask_for_hint(tab)
  expect tab.texts(css("#hint")) == ["The page that you need is Belancre, 1884."]
  other = open_tab("/")
  take_down(other, "No. 2, not begun")
  expect is_on_desk(tab, 2) and tab.count(css("#hint")) == 0
  tab.click("Take a hint")
  expect tab.texts(css("#hint")) == ["The page that you need is Skarhaven, 1885."]
}

test "whatever another tab saves, a hint that shows is right for that game, and was paid for" {
  set_time_limit(120s)
  (number, link_count, is_paid) = (each(1, 2), each(0, 1, 8), each(false, true))
  puzzle = deal.deal(number)
  var game = case.follow(puzzle.people, puzzle.true_chain[..link_count])
  if is_paid { game.note_hint() }
  right = hints.hint(puzzle, game) else ""

  tab = open_tab("/")
  ask_for_hint(tab)
  tab.store(:unsent, "progress", save_of(number, [(number, game.saved())]))
  if tab.is_visible(css("#hint")) {
    expect is_paid and not game.is_solved()
  } else if not game.is_solved() {
    tab.click("Take a hint")
  }

  expect tab.texts(css("#hint")).join("") == right
}

test "a tab that hasn't heard of a new suitcase gets no free hint for it" {
  tab = open_tab("/")
  tab.click("Help")
  tab.store(:unsent, "progress", save_of(2), is_heard: false)
  tab.click("Take a hint")
  expect is_on_desk(tab, 2) and tab.count(css("#hint")) == 0
}
