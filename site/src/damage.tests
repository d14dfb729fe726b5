// Saves in which good games lie on either side of a bad one.
import json
import test_tabs { BrowserTab, css, open_blank_tab }
import ./playing { allowance }
import ./rules/atlas { Page }
import ./rules/save { Save }

with test_tabs

// Each is an item in the list of games, with the suitcase that it would have been.
const faults: List<(Text, Int?)> = [
  (`[2, {"pages": [{"town": "belancre", "year": 1925}]}]`, 2),
  (`[200, {"pages": [{"town": "atlantis", "year": 1884}]}]`, 200),
  (`[2, {"links": [{"from": {"role": "elder"}}]}]`, 2),
  (`[2, {"has_blundered": "yes"}]`, 2),
  (`[2, {"pages": [], "pages": []}]`, 2),
  (`[2, {"pages": ` + "[".repeat(500) + "]".repeat(500) + "}]", 2),
  (`[2, null]`, 2),
  (`[2]`, 2),
  (`["two", {}]`, none),
  (`[999, null]`, none),
  (`[1, null]`, none),
  (`null`, none),
]

const first = Save { pages: [Page { town: :belancre, year: 1884 }], has_blundered: true }
const third = Save { pages: [Page { town: :zelnograd, year: 1886 }] }

fn save_with(fault: Str) -> Text {
  games = ["[1, {json.encode(first)}]", "{fault}", "[3, {json.encode(third)}]"]
  `{"number": 3, "games": [` + games.join(", ") + "]}"
}

fn stored_games(tab: BrowserTab) -> Map<Int, Save> {
  json.parse(tab.stored(:local, "progress") else "").at("games").decode<Map<Int, Save>>()
}

fn take_hint(tab: BrowserTab) {
  tab.click("Help")
  tab.click("Take a hint")
  tab.click("Back to the search")
}

// A tab that's frozen, or in the back/forward cache, doesn't hear of a write.
type Arrival = before_opening | heard | unheard

test "whatever is wrong with one game, and whenever a tab meets it, the others are kept" {
  set_time_limit(120s)
  (fault, number) = each(faults)
  (save, arrival) = (save_with(fault), each(Arrival.all))
  tab = open_blank_tab()
  tab.store(:local, "progress", if arrival == :before_opening { save } else { `{"number": 3}` })
  tab.visit("/")
  tab.store(:local, "progress", save, is_heard: arrival == :heard)
  if arrival != :unheard {
    expect tab.has_text(css("#top"), "Item No. 3") and allowance(tab) == "9 requests left"
    named = number.map(it => " The game for No. {it} was set aside.") else ""
    expect tab.texts(css(".unread"))
      == ["Something that was saved in this browser couldn't be read.{named}"]
  }

  take_hint(tab)
  games = stored_games(tab)
  expect games.size == 2 and games[1] == first and games[3] == Save { ..third, was_helped: true }
  expect tab.stored(:local, "progress.unread") == save and tab.count(css(".unread")) == 0
}
