// Sound saves for the page tests, and ways to open the page on one.
import json
import test_tabs { BrowserTab, TabStorageArea, open_blank_tab }
import ./rules/atlas { Page, Town, Year }
import ./rules/case
import ./rules/deal { CaseNumber }
import ./rules/progress { Progress }
import ./rules/save { Save }

// Each has a game of No. 1. The first was won with a hint, and the second only says that it's won.
pub const first_release: Str = embed "saves/first_release.json"
pub const forged_win: Str = embed "saves/forged_win.json"

pub fn games_in(save: Str) -> Map<Int, Save> { json.decode<Progress>(save).games }

// A game with this one page, and nothing pinned.
pub fn holding(town: Town, year: Year) -> Save { Save { pages: [Page { town, year }] } }

// A game whose first records are pinned. The eighth is the heir's letter.
pub fn game_at(number: CaseNumber, pinned: Size) -> Save {
  puzzle = deal.deal(number)
  case.follow(puzzle.people, puzzle.true_chain[..pinned]).saved()
}

pub fn won(number: CaseNumber) -> Save { game_at(number, 8) }

pub fn save_of(on_desk: CaseNumber, games: [(Int, Save)] = []) -> Text {
  json.encode(Progress { number: on_desk, games: Map.of(games, game => game) })
}

pub fn save_with_wins(on_desk: CaseNumber, returned: [Int]) -> Text {
  save_of(on_desk, returned.map(number => (number, won(number))))
}

// The page saves in :unsent. Only a test that's about an earlier release's save asks for :local.
pub fn open_with(save: Str, area: TabStorageArea = :unsent, browser: Str = "tab") -> BrowserTab {
  tab = open_blank_tab(browser: browser)

  // A test can reach :unsent only through a page that's open.
  if area == :unsent { tab.visit("/") }
  tab.store(area, "progress", save)
  tab.visit("/")
  tab
}

// Opens a suitcase whose first records are pinned already.
pub fn open_at(number: CaseNumber, pinned: Size) -> BrowserTab {
  open_with(save_of(number, [(number, game_at(number, pinned))]))
}
