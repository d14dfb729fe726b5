// Everything that the player can do which is saved.
import widgets/dialog
import ./desk
import ./rules/atlas { Page }
import ./rules/deal { CaseNumber }
import ./rules/evidence { Link }
import ./rules/inquiry { Inquiry }
import ./rules/save { Save }
import ./rules/verdicts { Verdict }
import ./saving
import ./screens

// Makes a move in the newest save of the suitcase that this tab shows, even if another tab has just
// taken down a different one.
fn play<R: Owned>(make_move: pure fn(edit Inquiry) -> R) -> R {
  (case_number, people) = (desk.number, desk.puzzle.people)
  saving.change(it => it.play(case_number, people, make_move))
}

pub fn request(page: Page) {
  is_held = play((edit game) => game.request(page))
  if not is_held { return }
  screens.turn_to(page)
  screens.go_to(:pages)
}

pub fn pin(link: Link) -> Verdict? { play((edit game) => game.pin(link)) }

// Returns the game that the hint was noted in.
pub fn note_hint() -> Inquiry {
  play((edit game) => {
    game.note_hint()
    game
  })
}

pub fn take_down(case_number: CaseNumber) {
  saving.change(it => it.number = case_number)
  screens.go_to(:suitcase)
}

pub action start_again() {
  skip if running

  // Another tab could take down a different suitcase while the question is open.
  case_number = desk.number
  detail = "Your pages and your chain will be cleared, and you'll have all your requests back."
  if await dialog.confirm(
    "Start No. {case_number} again?",
    detail: detail,
    accept: "Clear my desk",
    is_destructive: true,
  ) {
    saving.change(it => it.games[case_number] = Save {})
    screens.go_to(:suitcase)
  }
}
