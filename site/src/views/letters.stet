// The claimants' letters, which are free to read.
import ../desk
import ../rules/inquiry
import ../rules/population { Record }
import ./details { AgeOf, Name, TradeOf }

// These go by a letter's place in the pile, which is shuffled, so they give nothing away.
const pleas: List<Text> = [
  "I saw your notice in the Gazette, and knew the suitcase at once. It stood on our wardrobe.",
  "We lost just such a case on a crossing, when I was small. I have wondered about it ever since.",
  "A neighbor read me your notice. I have nothing else of my family's, and would be glad of it.",
  "I believe that the case is ours. I remember sitting on it, on a quay, in the rain.",
]

pub view Letters() {
  // All the claimants have the heir's given name.
  heir = desk.puzzle.people.line(inquiry.heirs_letter.head()) else return
  kin = if desk.room == :back { "the heir" } else { "the owner's child" }

  <hgroup>
    <h2>"Four people claim the suitcase"</h2>
    <p>
      "None of them is lying, but only one is {kin}. "
      if desk.game.has_line_for(heir.given) {
        "Pin a signature to your chain."
      } else {
        "Trace the family first."
      }
    </p>
  </hgroup>
  <div class="letters">
    for i, record in desk.puzzle.letters key i { <Letter record={record} plea={pleas[i]}/> }
  </div>
}

view Letter(record: Record, plea: Str) {
  line = desk.puzzle.people.line(record.head()) else return

  <article class="letter">
    <p class="kicker">"Received {line.year}"</p>
    <div class="handwritten">
      <p>"To the Lost Property Office,"</p>
      <p>{plea}</p>
      <p class="particulars">
        "I am "<b><AgeOf line={line}/></b>" this year, a "<b><TradeOf line={line}/></b>
        " by trade, and married to "<b>{line.companions.join(" and ")}</b>"."
      </p>
      <p class="signature"><Name mention={record.head()} line={line}/></p>
    </div>
  </article>
}
