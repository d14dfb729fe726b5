// What the player has to go on, beside the request slip.
import ../desk
import ../rules/labels { Label }
import ../rules/leads
import ./label_art { LabelArt }

pub view Lead() {
  family = desk.puzzle.family()
  stickers = labels.labels_of(family)

  <section class="lead">
    if desk.puzzle.people.stop(desk.game.latest()) is some(stop) {
      <h2 class="kicker">"Lead from {stop.page.title()}"</h2>
      <p class="handwritten">{leads.remark(family, stop)}</p>
      if family.stop_after(stop) is some(next) and next.stage.book == :passengers {
        <Sticker label={stickers[next.stage.move - 1]}/>
        <small>"The label tells you the country. Look for them at its port."</small>
      }
    } else if not desk.game.is_solved() {
      <h2 class="kicker">"Lead from the suitcase"</h2>
      <Sticker label={stickers[0]}/>
    }
  </section>
}

view Sticker(label: Label) {
  <svg viewBox="-140 -88 280 176" role="img" aria-label={label.text()}>
    <LabelArt label={label}/>
  </svg>
}
