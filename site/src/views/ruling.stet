// A verdict on a pin, with its reasons.
import icons { Icon }
import ../desk
import ../rules/evidence { Link }
import ../rules/findings
import ../rules/pencil
import ../rules/verdicts { Verdict }

pub view Ruling(link: Link, verdict: Verdict) {
  // A mark that was copied from the new record is no reason for having pinned it.
  before = desk.game.records().filter(record => record != link.to.record)
  from = pencil.marked(desk.puzzle.people, before, link.from) else return
  to = desk.puzzle.people.line(link.to) else return

  <div
    class="ruling"
    class.accepted={verdict == :accepted}
    class.inconclusive={verdict is :inconclusive(_) | :rests_on_pencil(_)}
  >
    <ul class="findings">
      for i, finding in findings.compare(from, to) key i {
        <li class={finding.weight.name}>
          match finding.weight {
            :agrees => <Icon name={icons.check}/>
            :differs => <Icon name={icons.x}/>
            :says_nothing => <Icon name={icons.minus}/>
          }
          {finding.text}
        </li>
      }
    </ul>
    <strong class="rubber-stamp">{stamp(verdict)}</strong>
    <p class="summary">{summary(verdict)}</p>
  </div>
}

table stamp(verdict: Verdict) -> Str {
  :accepted                               => "Pinned"
  :contradicted                           => "Refused"
  :inconclusive(_) or :rests_on_pencil(_) => "Unproven"
}

fn summary(verdict: Verdict) -> Text {
  match verdict {
    :accepted => "Nobody else fits. This record joins your chain, with everyone in it."
    :contradicted => "These are two different people."
    :inconclusive(namesakes) => "What they share {also_fits(namesakes)}"
    :rests_on_pencil(namesakes) =>
      "A pin can't rest on pencil, and what they share in ink {also_fits(namesakes)}"
  }
}

fn also_fits(namesakes: Int) -> Text {
  others = namesakes.with_noun("namesake", "namesakes")
  "also fits {others}. Try a companion's line, or another record."
}
