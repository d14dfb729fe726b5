// The dialog in which two lines are laid side by side, and pinned together.
import widgets/dialog
import ../desk
import ../hand
import ../moves
import ../rules/evidence { Link }
import ../rules/population { Mention }
import ../rules/verdicts { Verdict }
import ../screens
import ./details { AgeOf, TradeOf }
import ./ruling { Ruling }
import ./unsaved { Unsaved }
import ./wording

pub view Comparison(picked: Mention) {
  // This doesn't follow the chain, so that a record is never offered to pin to itself.
  var pinned = desk.game.mentions()
  var link = likely_link(picked)
  var verdict: Verdict? = none

  live is_pinned = @verdict is some(:accepted)
  live objection = objection_to(@link)

  // The focus starts on the pin, and on a short screen that would scroll the two lines away.
  task start_at_the_top { Window.scroll("comparison", 0, 0) }

  fn compare(next: Link) {
    @link = next
    @verdict = none
  }

  fn pin() {
    @verdict = moves.pin(@link)
    Window.focus("ruling")
  }

  <dialog.Dialog
    id="comparison"
    class="comparison"
    aria-labelledby="question"
    on.close={hand.put_down()}
  >
    <h2 id="question">"Are these the same person?"</h2>
    <div class="pair" class.joined={@is_pinned}>
      <Side
        title="In your chain"
        shown={@link.from}
        choices={@pinned}
        is_fixed={@is_pinned}
        on.choose={compare(Link { ..@link, from: value })}
      />
      <Side
        title="New record"
        shown={@link.to}
        choices={picked.record.mentions()}
        is_fixed={@is_pinned}
        on.choose={compare(likely_link(value))}
      />
    </div>
    <Unsaved/>
    <div id="ruling" tabindex="-1">
      if @verdict is some(verdict) {
        <Ruling link={@link} verdict={verdict}/>
      } else if @objection is some(text) {
        <p class="objection" role="status">{text}</p>
      } else {
        <p class="advice">
          "A pin holds only if the details that both records share fit nobody else in the archives."
        </p>
        // The second half of a double click on a name may land here, and mustn't pin it.
        <button class="primary" autofocus on.click={if event.click_count < 2 { pin() }}>
          "Pin them together"
        </button>
      }
    </div>
    <footer>
      <button on.click={hand.put_down()}>"Close"</button>
      if @is_pinned {
        <button class="primary" on.click={screens.go_on()}>{way_on(screens.onward)}</button>
      }
    </footer>
  </dialog.Dialog>
}

table way_on(screen: screens.Screen) -> Str {
  :suitcase => "Return the suitcase"
  :letters  => "Read the letters"
  else      => "Follow the lead"
}

// Pairs a line with the latest legible one of the same given name, which gives nothing away.
fn likely_link(to: Mention) -> Link {
  people = desk.puzzle.people
  given = people.line(to)?.given
  likely = desk.game.mentions().last_where(mention => {
    people.line(mention) is some(line) and line.given == given and line.blot is none
  })

  Link { from: likely else desk.game.latest().head(), to }
}

// Returns none if the two lines may be pinned.
fn objection_to(link: Link) -> Text? {
  people = desk.puzzle.people
  (from, to) = (try people.line(link.from), try people.line(link.to))
  match try desk.game.mismatch(from.given, to.given) {
    :newcomer => "Your chain has no line for {to.given} yet. Start from a name that it already has."
    :other_name => "Choose two lines with the same given name."
  }
}

fn caption(mention: Mention) -> Text {
  people = desk.puzzle.people
  "{people.line(mention)?.given else ""} · {people.source(mention.record)}"
}

view Side(title: Str, shown: Mention, choices: [Mention], is_fixed: Bool, on.choose: Mention) {
  line = desk.game.line(shown) else return

  <div class="index-card">
    <label>
      <span class="kicker">{title}</span>
      <select
        disabled={is_fixed}
        value={choices.find(shown) else 0}
        on.change={on.choose(choices[value])}
      >
        for i, choice in choices key i { <option value={i}>{caption(choice)}</option> }
      </select>
    </label>
    <p class="source">{desk.puzzle.people.source(shown.record)}</p>
    <h3 class="handwritten">{line.name()}</h3>
    <dl>
      <dt class="kicker">"Age"</dt>
      <dd><AgeOf line={line}/>" in {line.year}"</dd>
      <dt class="kicker">"Trade"</dt>
      <dd><TradeOf line={line}/></dd>
      <dt class="kicker">"With"</dt>
      <dd>{line.companions.join(" and ")}</dd>
    </dl>
  </div>
}
