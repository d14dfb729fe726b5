// Whether what two lines share in ink shows that they're about one person. A player's pin goes to
// verdicts.stet, which starts from this and adds the pencil marks.
import json { Json }
import ./population { Mention, PersonId, Population }
import ./records { Fact, Line }

// `from` is already in the chain, and `to` is the line that's being pinned to it.
pub data Link { from: Mention, to: Mention }

pub Link is Json

pub type Soundness = sound | contradicted | inconclusive(namesakes: Int)

pub fn shared_facts(a: Line, b: Line) -> List<Fact> {
  claim every fact: Fact {
    result.has(fact) == (a.facts().has(fact) and b.facts().has(fact))
  }

  others = b.facts()
  a.facts().filter(fact => others.has(fact))
}

// Different companions are no contradiction, since people part and meet.
pub fn are_at_odds(a: Fact, b: Fact) -> Bool {
  match (a, b) {
    (:given(_), :given(_)) | (:stem(_), :stem(_)) | (:surname(_), :surname(_)) => a != b
    (:born(_), :born(_)) | (:trade(_), :trade(_)) => a != b
    else => false
  }
}

pub fn contradict(a: Line, b: Line) -> Bool {
  others = b.facts()
  a.facts().any(fact => others.any(other => are_at_odds(fact, other)))
}

// The brief's rule: what both records say fits nobody else in the whole population.
pub spec fn excludes_every_namesake(people: Population, link: Link) -> Bool {
  a = people.line(link.from) else return false
  b = people.line(link.to) else return false
  every id: PersonId {
    id == link.from.person() or not people.fits(id, shared_facts(a, b))
  }
}

// Returns none if either line doesn't exist. It never asks who `link.to` really is, so a lucky
// guess is refused like any other.
pub fn soundness(people: Population, link: Link) -> Soundness? {
  claim (result is some(:sound)) == excludes_every_namesake(people, link)

  // Two different people are never taken for one.
  claim if result is some(:sound) { link.to.person() == link.from.person() }

  // A player who has found the right person is never told that the records disagree.
  claim if result is some(:contradicted) { link.to.person() != link.from.person() }

  // Any two lines get an answer, and they're said to disagree exactly when two of their facts do.
  claim match (people.line(link.from), people.line(link.to)) {
    (some(from), some(to)) => result is not none
      and (result is some(:contradicted)) == any ours in from.facts() {
        any theirs in to.facts() { are_at_odds(ours, theirs) }
      }
    else => result is none
  }

  a = try people.line(link.from)
  b = try people.line(link.to)
  shared = shared_facts(a, b)
  prove people.fits(link.to.person(), shared)
  if contradict(a, b) { return :contradicted }
  namesakes = people.all_who_fit(shared).filter(id => id != link.from.person())
  if namesakes.is_empty() { return :sound }

  // The first namesake is the person whom the link fails to exclude.
  prove namesakes[0] != link.from.person() and people.fits(namesakes[0], shared)
  :inconclusive(namesakes.size)
}

// So keeping two different given names from the judge turns away no link that would have held.
pub proof fn sound_links_keep_the_name(people: Population, link: Link) {
  claim if excludes_every_namesake(people, link) {
    people.line(link.from)?.given == people.line(link.to)?.given
  }

  if (people.line(link.from), people.line(link.to)) is (some(a), some(b)) {
    prove a.facts().has(:given(a.given)) and b.facts().has(:given(b.given))
    prove a.given == b.given or soundness(people, link) is some(:contradicted)
  }
}

// However many pages a player reads, they never find another person's line that shows all that a
// sound link rests on.
pub proof fn no_namesake_turns_up(people: Population, link: Link, other: Mention) {
  require soundness(people, link) is some(:sound) and other.person() != link.from.person()

  spec lines = (people.line(link.from), people.line(link.to), people.line(other))
  claim if lines is (some(a), some(b), some(c)) {
    any fact: Fact { a.shows(fact) and b.shows(fact) and not c.shows(fact) }
  }

  if lines is (some(a), some(b), some(c)) {
    shows_its_facts(people, link.from)
    shows_its_facts(people, link.to)
    shows_its_facts(people, other)
    home = people.households[other.record.household]
    prove not people.fits(other.person(), shared_facts(a, b))
    prove shared_facts(a, b).any(fact => not fact.is_true_of(home, other.role))
    if shared_facts(a, b).first_where(fact => not fact.is_true_of(home, other.role)) is some(fact) {
      prove shared_facts(a, b).has(fact)
      prove a.facts().has(fact) and b.facts().has(fact) and not c.facts().has(fact)
      prove a.shows(fact) and b.shows(fact) and not c.shows(fact)
    }
  }
}

proof fn shows_its_facts(people: Population, mention: Mention) {
  claim if people.line(mention) is some(line) {
    every fact: Fact { line.facts().has(fact) == line.shows(fact) }
  }

  if people.households.get(mention.record.household) is some(home) {
    records.facts_are_shown(home, mention.record.paper, mention.role)
  }
}
