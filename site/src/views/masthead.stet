import icons { Icon }
import ../desk
import ../rules/atlas
import ../rules/inquiry
import ./advice { Help }
import ./shelf { Shelf }

pub view Masthead() {
  var is_at_shelves = false
  var is_asking = false

  <header id="top">
    <hgroup>
      <p class="kicker">"Lost Property Office, {atlas.present_year} · Item No. {desk.number}"</p>
      <h1>"The Unclaimed Suitcase"</h1>
    </hgroup>
    <Allowance left={desk.game.requests_left()}/>
    <div class="tools">
      <button on.click={@is_asking = true}><Icon name={icons.lightbulb}/>"Help"</button>
      <button on.click={@is_at_shelves = true}><Icon name={icons.briefcase}/>"Shelves"</button>
    </div>
  </header>
  if @is_asking { <Help on.close={@is_asking = false}/> }
  if @is_at_shelves { <Shelf on.close={@is_at_shelves = false}/> }
}

view Allowance(left: Int) {
  <div class="allowance">
    <p class="kicker" role="status">"{left.with_noun("request", "requests")} left"</p>
    <svg viewBox="0 0 {inquiry.allowance * 20} 28" aria-hidden="true">
      for index in 0..inquiry.allowance {
        <g class="ticket" class.spent={index >= left} transform="translate({index * 20 + 1} 1)">
          <path d="M0 0h4.5a3 3 0 0 0 6 0H15v26h-4.5a3 3 0 0 0-6 0H0z"/>
          <path class="print" d="M4 9h7M4 13h7M4 17h7"/>
        </g>
      }
    </svg>
  </div>
}
