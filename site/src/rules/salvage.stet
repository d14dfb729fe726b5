// Reads what it can of a saved text that can't be read whole.
import json
import ./deal { CaseNumber }
import ./progress { Progress }
import ./save { Save }

// `set_aside` has the numbers of the suitcases whose games were lost.
pub data Salvage { progress: Progress = Progress {}, set_aside: List<Int> = [] }

// One item in the saved list of games, with none for a part that can't be read.
data Item { number: Int?, game: Save? }

// A repeated name or a deep nest in one game mustn't stop the others from being parsed.
const lenient = json.Options { allow_duplicates: true, keep_deeper_raw: true }

pub fn Salvage.from_text(text: Str) -> Salvage {
  doc = json.parse_with(text, lenient) catch _ { return Salvage {} }
  var items = List<Item>()
  for member in doc.root().as_object() else json.no_members {
    if member.name != "games" { continue }
    for pair in member.value.as_list() else json.no_items {
      items.push(Item { number: decoded<Int>(pair.item(0)), game: decoded<(Int, Save)>(pair)?.1 })
    }
  }

  games = readable_games(items)
  set_aside = List
    .filled_by(deal.case_count, index => index + 1)
    .filter(number => items.any(item => item.number == number) and not games.has(number))
  on_desk = decoded<CaseNumber>(doc.at("number")) else 1
  Salvage { progress: Progress { number: on_desk, games }, set_aside }
}

fn decoded<T: json.Json + Owned>(node: json.Node) -> T? {
  some(node.decode<T>()) catch _ { none }
}

fn readable_games(items: [Item]) -> Map<Int, Save> {
  // A suitcase with a game that can be read keeps one, whatever the other items are.
  claim every item in items {
    if item.number is some(number) and item.game is not none { result.has(number) }
  }

  // It's never one that was saved for another suitcase, or not at all.
  claim every number, game in result { items.has(Item { number, game }) }

  var games = Map<Int, Save>()
  for item in items {
    if (item.number, item.game) is (some(number), some(game)) { games[number] = game }
  }

  games
}
