// The corkboard, with a card for each record in the chain.
import ../desk
import ../rules/evidence { Link }
import ../rules/findings
import ../rules/inquiry
import ../rules/population { Record }
import ./advice { HowToPlay }
import ./details { AgeOf, TradeOf }
import ./wording

pub view Board() {
  chain = desk.game.chain()
  cards = desk.game.records()
  steps_left = desk.puzzle.true_chain.size - desk.game.latest().paper.order()

  <aside class="board" aria-labelledby="board-title">
    <h2 id="board-title" class="kicker">"Chain of evidence"</h2>
    <ol follow={chain.size} tabindex="0" aria-label="Pinned records">
      <li><Card record={inquiry.suitcase}/></li>
      for i, link in chain key link.to.record.paper.order() {
        <li><Knot link={link} above={cards[i]}/><Card record={link.to.record}/></li>
      }
      if desk.puzzle.next_link(desk.game) is some(next) {
        <li class="gap kicker">"Wanted: {wording.kind(next.to.record.paper)}"</li>
      }
      if chain.is_empty() {
        <li class="note index-card"><p class="kicker">"From the archivist"</p><HowToPlay/></li>
      }
    </ol>
    <p class="tally kicker">
      if desk.game.is_solved() {
        "The chain is complete"
      } else {
        "{steps_left.with_noun("link", "links")} to the heir"
      }
    </p>
  </aside>
}

// What the thread between two cards rests on. A record that was pinned out of order may hang from
// another card than the one above it, and then this says which.
view Knot(link: Link, above: Record) {
  from = desk.puzzle.people.line(link.from) else return
  to = desk.puzzle.people.line(link.to) else return
  source = desk.puzzle.people.source(link.from.record)
  place = if link.from.record == above { "" } else { " ({source})" }

  <p class="knot">"{to.given}{place}: {findings.grounds(from, to).join(", ")}"</p>
}

view Card(record: Record) {
  people = desk.puzzle.people
  lines = record.mentions().filter_map(mention => desk.game.line(mention))

  <div class="index-card">
    <p class="kicker">{wording.kind(record.paper)}</p>
    <h3>{people.source(record)}</h3>
    for line in lines key line.given {
      <p class="person handwritten">
        <span>"{line.name()} "</span>
        <span>
          <AgeOf line={line}/>
          if not line.is_too_young_to_work() { ", "<TradeOf line={line}/> }
        </span>
      </p>
      if record.paper == :suitcase {
        <p class="person handwritten">"from {line.companions.join(" and ")}"</p>
      }
    }
  </div>
}
