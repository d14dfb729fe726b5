// Judges a player's pin. `Inquiry.pin` brings it here, if the two lines may be pinned at all.
// evidence.stet says what their ink shows, and pencil.stet adds the chain's marks. The reasons
// beside a verdict come from findings.stet, and have no say in it.
import ./evidence { Link }
import ./pencil
import ./population { Population, Record }

pub type Verdict =
  | accepted
  | contradicted
  | inconclusive(namesakes: Int)
  | rests_on_pencil(namesakes: Int)  // Only a pencil mark excludes them.

// A mark on the chain's line counts as if the clerk had written it. The brief's rule outranks that,
// so a link is still accepted only on what its own two records share.
pub fn judge(people: Population, chain: [Record], link: Link) -> Verdict? {
  // No mark makes a link hold, or stops one from holding.
  claim (result is some(:accepted)) == evidence.excludes_every_namesake(people, link)

  // No mark gets the right person refused.
  claim if result is some(:contradicted) { link.to.person() != link.from.person() }

  // Any two lines get a verdict, and they're said to disagree exactly when two of their facts do,
  // whether in ink or in pencil.
  claim match (pencil.marked(people, chain, link.from), people.line(link.to)) {
    (some(from), some(to)) => result is not none
      and (result is some(:contradicted)) == any ours in from.facts() {
        any theirs in to.facts() { evidence.are_at_odds(ours, theirs) }
      }
    else => result is none
  }

  (from, to) = (try pencil.marked(people, chain, link.from), try people.line(link.to))
  in_ink = try evidence.soundness(people, link)
  if evidence.contradict(from, to) { return :contradicted }
  match in_ink {
    :sound => :accepted
    :contradicted => :contradicted
    :inconclusive(namesakes) => {
      still_fit =
        people.all_who_fit(evidence.shared_facts(from, to)).count(id => id != link.from.person())
      if still_fit == 0 { :rests_on_pencil(namesakes) } else { :inconclusive(still_fit) }
    }
  }
}
