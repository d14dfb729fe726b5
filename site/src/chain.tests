import test_tabs { css, open_tab }
import ./playing { skip_to_wedding, trace_family }

with test_tabs

test "the board shows each pinned record and what ties it on, after a reload too" {
  set_time_limit(120s)
  tab = open_tab("/")
  expect tab.texts(css(".tally")) == ["8 links to the heir"]
  trace_family(tab, to: 2)
  tab.reload()
  expect tab.texts(css(".board h3")) == ["Suitcase, 1880", "Belancre, 1884", "Fontaube, 1886"]
  expect tab.texts(css(".knot"))
    == ["Bruno: born 1862, hatter, with Olga", "Olga: born 1861, glover, with Bruno"]
  expect tab.texts(css(".board .person")).last() == "Olga Brannowiets 25, glover"
  expect tab.texts(css(".gap, .tally")) == ["Wanted: Marriage register", "6 links to the heir"]
}

test "the map shows the latest remark, with the right label when they sail" {
  set_time_limit(120s)
  tab = open_tab("/")
  trace_family(tab, to: 1)
  expect tab.texts(css(".lead p")) == ["Went inland to lodge 2 years later."]
  expect tab.count(css(".lead svg")) == 0
  trace_family(tab, from: 1, to: 3)
  expect tab.texts(css(".lead .clue")) == ["IMBLE"]
  trace_family(tab, from: 3, to: 5)
  expect tab.attribute(css(".lead .flag"), "aria-label") == "Flag with a gold diamond on red"
}

test "the chart draws the route only as far as it's been pinned" {
  set_time_limit(120s)
  tab = open_tab("/")
  trace_family(tab, to: 1)
  expect tab.count(css(".leg")) == 0
  trace_family(tab, from: 1, to: 2)
  expect tab.attribute(css(".leg"), "d") == "M250 345L120 362"
}

test "a record that's pinned out of order takes its place, and the lead stays the latest" {
  set_time_limit(120s)
  tab = open_tab("/")
  skip_to_wedding(tab)
  lead = tab.texts(css(".lead p"))
  trace_family(tab, from: 1, to: 2)
  expect tab.texts(css(".lead h2")) == ["Lead from Montaubry, 1890"]
  expect tab.texts(css(".lead p")) == lead
  tab.reload()
  expect tab.texts(css(".board h3")) == ["Suitcase, 1880", "Fontaube, 1886", "Montaubry, 1890"]
  expect tab.texts(css(".knot")) == [
    "Olga (Montaubry, 1890): born 1861, glover, with Bruno",
    "Bruno (Suitcase, 1880): born 1862, hatter, with Olga",
  ]
  expect tab.texts(css(".gap, .tally")) == ["Wanted: Passenger list", "5 links to the heir"]
}
