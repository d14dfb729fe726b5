// The last screen: the suitcase is open, and the family's story is told.
import icons { Icon }
import ../desk
import ../moves
import ../rules/atlas
import ../rules/household { Household }
import ../rules/story { Seal }
import ./chart { Chart }
import ./open_suitcase { OpenSuitcase }

pub view Ending() {
  family = desk.puzzle.family()
  cast = family.cast

  <div class="ending">
    <OpenSuitcase family={family}/>
    <section class="thanks">
      <strong class="rubber-stamp">"Claimed"</strong>
      <h2>"Returned to {cast.child.given} {family.spelling(:child, atlas.present_year)}"</h2>
      <p class="handwritten">"“{story.thanks(family)}”"</p>
      <Seals/>
      <div class="onward">
        if desk.next_number is some(next) {
          <button class="primary" on.click={moves.take_down(next)}>
            "Take down the next suitcase"
          </button>
        }
        if desk.room == :front and desk.unreturned(:back).first() is some(harder) {
          <button on.click={moves.take_down(harder)}>"Try the back room"</button>
        }
      </div>
    </section>
    <Chart route={[family.homeland.town(:passengers)] + family.stops.map(stop => stop.page.town)}/>
    <Story family={family}/>
  </div>
}

view Seals() {
  <ul class="seals">
    for seal in Seal.all {
      is_earned = seal.is_earned(desk.game)
      <li class.earned={is_earned}>
        <span class="wax" role="img" aria-label={if is_earned { "Earned" } else { "Missed" }}>
          <Icon name={if is_earned { icons.award } else { icons.x }}/>
        </span>
        <span class="title">{seal.title}</span>
      </li>
    }
  </ul>
}

view Story(family: Household) {
  <ol class="story">
    for chapter in story.chapters(family) {
      <li>
        <b>"{chapter.year}"</b>
        <span class="event">{chapter.event}</span>
        if chapter.respelled_by is some(clerk) {
          <span class="handwritten">"{clerk} writes {chapter.spelling}."</span>
        }
      </li>
    }
  </ol>
}
