import ./atlas { Page }

type Shelved = Int where 1 <= it <= 4

data Written { number: Shelved, game: Save, is_spoiled: Bool }

fn Written.text(self) -> Text {
  game = json.encode(@game)
  spoiled = game.replace(`"was_helped":`, `"was_helped":1925,"was":`)
  "[{@number}, {if @is_spoiled { spoiled } else { game }}]"
}

test "each suitcase keeps its last good game, and is named if it had only bad ones" (
  on_desk: Int,
  written: List<Written>,
) {
  games = written.map(it => it.text()).join(", ")
  found = Salvage.from_text("\{\"number\": {on_desk}, \"games\": [{games}]}")
  expect found.progress.number == if 1 <= on_desk <= 260 { on_desk } else { 1 }
  var lost = List<Int>()
  for number in 1..=4 {
    own = written.filter(it => it.number == number)
    expect found.progress.games.get(number) == own.last_where(it => not it.is_spoiled)?.game
    if not own.is_empty() and own.all(it => it.is_spoiled) { lost.push(number) }
  }

  expect found.set_aside == lost
}

test "a text with no list of games has nothing to keep, and names no suitcase" {
  text = each("", "not a save", "null", "[[1, \{}]]", `{"games": 7}`, `{"games": [[1, {}], [2, {`)
  expect Salvage.from_text(text) == Salvage {}
}

test "the games are kept whatever is wrong with the text around them" {
  rest = each(`"number": "one"`, `"number": null`, `"number": 1.5`, `"games": 7`, `"games": []`)
  found = Salvage.from_text(
    `{"games": [[2, {"pages": [{"town": "belancre", "year": 1884}]}]], ` + rest + "}"
  )
  expect found.progress.number == 1
    and found.progress.games.size == 1
    and found.set_aside.is_empty()
  expect found.progress.games[2].pages == [Page { town: :belancre, year: 1884 }]
}
