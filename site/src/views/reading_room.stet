// The pages that the player has requested.
import ../desk
import ../screens
import ./ledger { Ledger }

pub view ReadingRoom() {
  if screens.open_page is some(open) {
    <div class="held" role="group" aria-label="Your pages">
      for page in desk.game.pages key page.title() {
        <button class="small" aria-pressed={page == open} on.click={screens.turn_to(page)}>
          {page.title()}
        </button>
      }
    </div>
    <Ledger key={open.title()} page={open}/>
    if not desk.game.is_solved() {
      <p class="prompt">"Choose a name to compare it with your chain. That costs no request."</p>
    }
  } else {
    <div class="empty">
      <h2>"No pages yet"</h2>
      <p>"The pages that you request are kept here, and reading one again is free."</p>
      <button class="primary" on.click={screens.go_to(:map)}>"Choose a town and a year"</button>
    </div>
  }
}
