import test_tabs { css, open_tab }
import ./rules/atlas { Town }

with test_tabs

test "the suitcase's drawing and its description give the same clues" {
  tab = open_tab("/")
  expect tab.texts(css(".clues dd")) == [
    "Bruno Brann…, a hatter, turned 18 in 1880. It was a gift from Olga.",
    "A steamer label for a port ending in …NCRE, stamped 1884.",
    "A label from a boardinghouse whose name ends in …IMBLE.",
    "A customs label with only its flag left: a gold diamond on red.",
  ]
  drawn = tab.texts(css(".suitcase svg text"))
  for clue in [
    "Bruno Brann", "hatter", "Bruno, 18 today", "from Olga, 1880", "NCRE", "1884", "IMBLE",
  ] {
    expect drawn.has(clue)
  }

  expect tab.attribute(css(".suitcase .flag"), "aria-label") == "Flag with a gold diamond on red"
}

test "the map has every town, house and flag that a label could point to" {
  tab = open_tab("/")
  tab.click("Map")
  expect tab.texts(css(".chart .town")) == Town.all.map(town => "{town.title}")
  expect tab.texts(css(".chart .house")).has("The Silver Thimble")
  expect tab.count(css(".chart .house")) == 5 and tab.count(css(".chart .flag")) == 5
}
