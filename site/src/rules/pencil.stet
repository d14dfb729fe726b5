// Pencils in what a blot hides, from the other records in a chain.
import ./population { Mention, Population, Record }
import ./records { Fact, Line }

// Whether one of the chain's records has this fact in ink, in a line about the same person.
pub spec fn is_given(people: Population, chain: [Record], mention: Mention, fact: Fact) -> Bool {
  any record in chain {
    record.household == mention.record.household
      and people.line(Mention { record, role: mention.role }) is some(line)
      and line.facts().has(fact)
  }
}

// A line with its pencil mark, if it has one. It keeps its blot, so a detail that's both blotted
// and known is in pencil.
pub fn marked(people: Population, chain: [Record], mention: Mention) -> Line? {
  // A mark is always true of its person.
  claim if result is some(line) { people.fits(mention.person(), line.facts()) }

  // A record that isn't in the chain has no mark, and one that is tells nothing that the chain
  // doesn't.
  claim if not chain.has(mention.record) {
    result == people.line(mention)
  } else if result is some(line) {
    every fact in line.facts() { is_given(people, chain, mention, fact) }
  }

  // Nothing changes but what's under a blot.
  claim match (people.line(mention), result) {
    (some(ink), some(line)) => line == Line { ..ink, age: line.age, trade: line.trade }
      and (ink.blot is some(:age) or line.age == ink.age)
      and (ink.blot is some(:trade) or line.trade == ink.trade)
      and every fact in ink.facts() { line.facts().has(fact) }
    (none, none) => true
    else => false
  }

  // No blot in the chain is left bare if the chain gives what it hides.
  claim if chain.has(mention.record) and result is some(line) {
    every fact: Fact {
      is_hidden = (line.blot, fact) is (some(:age), :born(_)) | (some(:trade), :trade(_))
      if is_hidden and is_given(people, chain, mention, fact) { line.facts().has(fact) }
    }
  }

  line = try people.line(mention)
  if line.blot is none or not chain.has(mention.record) { return line }
  for record in chain {
    if record.household != mention.record.household { continue }
    other = people.line(Mention { record, role: mention.role }) else continue
    if line.blot is some(:age) and other.age is some(age) {
      return Line { ..line, age: line.year - (other.year - age) }
    }

    if line.blot is some(:trade) and other.trade is some(trade) { return Line { ..line, trade } }
  }

  line
}
