// All that the browser keeps: the number on the desk, and the game in each suitcase.
import json { Json }
import ./deal { CaseNumber }
import ./inquiry { Inquiry }
import ./population { Population }
import ./save { Save }

// A case is dealt again from its number, so only the player's own moves are saved.
pub data Progress { number: CaseNumber = 1, games: Map<Int, Save> = Map() }

pub Progress is Json

// Makes a move in the game that this suitcase's save leads to, and saves that game in its place.
pub fn Progress.play<R: Owned>(
  edit self,
  case_number: Int,
  people: Population,
  make_move: pure fn(edit Inquiry) -> R,
) -> R {
  var resumed = Inquiry.resume(people, @games.get(case_number) else Save {})
  outcome = make_move(edit resumed)
  @games[case_number] = resumed.saved()
  outcome
}
