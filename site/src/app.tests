import test_tabs { css, open_tab, role }
import ./playing { request }
import ./rules/atlas { Town }
import ./rules/clerks { clerk_of }
import ./rules/leads { Landmark }

with test_tabs

test "the suitcase's drawing and its description give the same clues" {
  tab = open_tab("/")
  expect tab.texts(css(".clues dd")) == [
    "Bruno Brann…, a hatter, turned 18 in 1880. It was a gift from Olga.",
    "A steamer label for a port ending in NCRE, stamped 1884.",
    "A label from a boardinghouse whose name ends in IMBLE.",
    "A customs label with only its flag left: a gold diamond on red.",
  ]
  drawn = tab.texts(css(".suitcase svg text"))
  for clue in [
    "Bruno Brann", "hatter", "Bruno, 18 today", "from Olga, 1880", "NCRE", "1884", "IMBLE",
  ] {
    expect drawn.has(clue)
  }

  expect tab.attribute(css(".suitcase .flag"), "aria-label") == "Flag with a gold diamond on red"
}

test "the map has every town, house and flag that a label could point to" {
  tab = open_tab("/")
  tab.click("Map")
  expect tab.texts(css(".chart .town")) == Town.all.map(town => "{town.title}")
  expect tab.texts(css(".chart .house")).has("The Silver Thimble")
  expect tab.count(css(".chart .house")) == 5 and tab.count(css(".chart .flag")) == 5
}

test "the almanac gives the years that the remarks go by" {
  tab = open_tab("/")
  tab.click("Map")
  expect tab.texts(css(".almanac li")) == Landmark.all.map(it => "{it.year} {it.title}")
  expect tab.texts(css(".almanac li"))[1] == "1887 the Comet"
}

test "the letters give each claimant's particulars, and the heir's can't be pinned on a guess" {
  tab = open_tab("/")
  tab.click("Letters")
  expect tab.texts(css(".particulars")) == [
    "I am 39 this year, a baker by trade, and married to Una.",
    "I am 39 this year, a baker by trade, and married to Una.",
    "I am 41 this year, a baker by trade, and married to Una.",
    "I am 39 this year, a joiner by trade, and married to Una.",
  ]
  expect tab.texts(css(".signature"))[0] == "Ruben Brannoreets"
  tab.click("Ruben Branoviets")
  expect tab.is_visible(css("dialog .objection")) and not tab.is_visible("Pin them together")
}

test "each clerk's habits are listed, and can be tried on a name" {
  tab = open_tab("/")
  tab.click("Clerks")
  expect tab.count(css(".habits")) == 15 and tab.texts(css(".habits"))[0] == "v for w and s for ss"
  expect tab.texts(css(".habits")) == Town.all.map(town => {
    clerk_of(town).habits.map(habit => "{habit.writes} for {habit.sees}").join(" and ")
  })

  tab.type("Try a surname", " WEISS ")
  expect tab.texts(css(".copied"))[..3] == ["Veis", "Weyss", "Weiss"]
  tab.type("Try a surname", "Éwa")
  expect tab.texts(css(".copied"))[0] == "Éva"
  tab.type("Try a surname", "")
  expect tab.count(css(".changed")) == 0
}

test "sorting the clerks by town puts Abbotsmere first" {
  tab = open_tab("/")
  tab.click("Clerks")
  tab.click(role(:button, "Town"))
  expect tab.texts(css("tbody tr > :first-child"))[..2] == ["Abbotsmere", "Belancre"]
}

test "each of the clerks' columns that can be sorted goes by the words that it shows" {
  set_time_limit(120s)
  tab = open_tab("/")
  tab.click("Clerks")
  sortable = tab.texts(css("thead button"))
  expect not sortable.is_empty()
  for i, heading in tab.texts(css("thead th")) {
    if not sortable.has(heading) { continue }
    cells = css("tbody tr > :nth-child({i + 1})")
    in_order = tab.texts(cells).sorted()
    tab.click(role(:button, heading))
    expect tab.texts(cells) == in_order
    tab.click(role(:button, heading))
    expect tab.texts(cells) == in_order.reversed()
  }
}

test "every screen fits a phone, where a page's headings still match its columns" {
  set_time_limit(120s)
  tab = open_tab("/")
  tab.resize(360, 740)
  request(tab, "Casteluna", 1892)
  expect tab.texts(css(".ledger th")) == ["Name", "As", "Age", "Trade"]
  for screen in ["Suitcase", "Map", "Pages", "Letters", "Clerks"] {
    tab.click(screen)
    expect not tab.overflows_horizontally(css("html"))
  }
}

test "the page survives random clicking" {
  set_time_limit(180s)
  tab = open_tab("/")
  request(tab, "Belancre", 1884)
  tab.run_random_steps(80)
  tab.reload()
  expect tab.is_visible("The Unclaimed Suitcase")
}
