// One suitcase's puzzle, which can exist only if it can be won.
import ./evidence { Link }
import ./household { Household, stages_of }
import ./inquiry { Inquiry }
import ./population { Population, Record }
import ./records { Paper }

pub type Case {
  pub readonly people: Population,
  pub readonly letters: List<Record>,
  pub readonly true_chain: List<Link>,
}
  // Following the true chain wins, in a game that has only the usual allowance.
  claim follow(@people, @true_chain).is_solved()
  // The heir is one of the claimants whose letters the player sees.
  claim @letters.has(inquiry.heirs_letter)

// Returns none if the family can't be traced through this population.
pub fn Case.checked(take people: Population, letters: [Record]) -> Case? {
  if not letters.has(inquiry.heirs_letter) { return none }
  trail = family_records(try people.households.get(inquiry.family))
  var true_chain = List<Link>()
  for i in 1..trail.size {
    true_chain.push(try find_link(people, trail[i - 1], trail[i]))
  }

  if not follow(people, true_chain).is_solved() { return none }
  Case { people, letters, true_chain }
}

fn family_records(family: Household) -> List<Record> {
  entries = stages_of(family.life).map(stage => Paper.entry(stage))
  papers = [Paper.suitcase] + entries + [Paper.letter]
  papers.map(paper => Record { household: inquiry.family, paper })
}

fn find_link(people: Population, earlier: Record, later: Record) -> Link? {
  for to in later.mentions() {
    from = earlier.mentions().first_where(mention => mention.role == to.role) else continue
    link = Link { from, to }
    if evidence.soundness(people, link) is some(:sound) { return link }
  }

  none
}

// Plays a new game as a player would, asking for each link's page and then pinning it.
pub fn follow(people: Population, chain: [Link]) -> Inquiry {
  var game = Inquiry(people)
  for link in chain {
    if people.stop(link.to.record) is some(stop) { _ = game.request(stop.page) }
    _ = game.pin(link)
  }

  game
}

pub fn Case.family(self) -> read Household { @people.households[inquiry.family] }

// A link for any two of the family's records that can be pinned together, shortcuts included.
pub fn Case.sound_links(self) -> List<Link> {
  trail = family_records(@family())
  trail.flat_map(from => {
    trail.filter(to => to != from).filter_map(to => find_link(@people, from, to))
  })
}

// The link that would take this game further, or none if it's won.
pub fn Case.next_link(self, game: Inquiry) -> Link? {
  @true_chain.first_where(link => link.from.record == game.latest())
}
