// The suitcase on the desk and its game, which follow from what's saved. moves.stet changes them.
import ./rules/deal { CaseNumber, Room }
import ./rules/inquiry { Inquiry }
import ./rules/save { Save }
import ./saving

pub live number = saving.progress.number
pub live room = deal.room_of(@number)
pub live saves = saving.progress.games
pub live puzzle = deal.deal(@number)
pub live game = Inquiry.resume(@puzzle.people, save_for(@number))
pub live route = @game.records().filter_map(record => @puzzle.people.stop(record)?.page.town)

pub fn save_for(case_number: Int) -> Save { @saves.get(case_number) else Save {} }

// The next suitcase along this room's shelves that hasn't gone home.
pub live next_number: CaseNumber? =
  unreturned(@room).first_where(it => it > @number) else unreturned(@room).first()

pub fn unreturned(within: Room) -> List<CaseNumber> {
  within.numbers().filter(it => not save_for(it).says_solved())
}
