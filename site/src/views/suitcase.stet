// The first screen: the suitcase, and what can be read on it.
import ../desk
import ../rules/inquiry
import ../rules/labels
import ../screens
import ./suitcase_art { SuitcaseArt }

pub view Suitcase() {
  owner = desk.puzzle.people.line(inquiry.suitcase.head()) else return
  stickers = labels.labels_of(desk.puzzle.family())

  <div class="suitcase">
    <hgroup>
      <h2>"Three torn labels and half a surname"</h2>
      <p>
        "Four strangers have written to say that this suitcase is theirs. Follow its family through "
        "the archives, across three moves and several spellings, and find the one true heir."
      </p>
    </hgroup>
    <SuitcaseArt owner={owner} labels={stickers}/>
    <dl class="clues">
      <div>
        <dt class="kicker">"The owner"</dt>
        <dd>
          "{owner.name()}, a {owner.trade?.name else ""}, turned {owner.age else 0} in {owner.year}. "
          "It was a gift from {owner.companions.join(" and ")}."
        </dd>
      </div>
      for i, label in stickers key i {
        <div><dt class="kicker">{labels.title(label)}</dt><dd>{label.text()}</dd></div>
      }
    </dl>
    <button class="primary" on.click={screens.go_to(screens.onward)}>
      if desk.game.pages.is_empty() { "Begin the search" } else { "Go on with the search" }
    </button>
  </div>
}
