// A player's progress on one suitcase: the pages they've asked for, and the chain they've pinned.
import ./atlas { Page }
import ./evidence { Link }
import ./pencil
import ./population { Mention, Population, Record }
import ./records { Line }
import ./save { Save }
import ./verdicts { Verdict }

pub const allowance = 10

// The household that the suitcase belongs to comes first in its population.
pub const family = 0
pub const suitcase = Record { household: family, paper: :suitcase }
pub const heirs_letter = Record { household: family, paper: :letter }

pub type Inquiry {
  pub readonly people: Population,
  pub readonly pages: List<Page> = [],
  pub readonly links: List<Link> = [],
  pub readonly has_blundered: Bool = false,
  pub readonly was_helped: Bool = false,
}
  claim @pages.size <= allowance
  // No page is paid for twice.
  claim every i, page in @pages { not @pages[..i].has(page) }
  // Each link is sound, and ends on a record that the player holds.
  claim every link in @links { evidence.excludes_every_namesake(@people, link) }
  claim every link in @links { is_held(@people, @pages, link.to.record) }
  // Each link starts from the chain as it then was, so they all lead back to the suitcase.
  claim every i, link in @links { extends(@links[..i], link) }
  // No stranger's record ever gets into the chain, so no stranger is given the suitcase.
  claim every link in @links { link.to.record.household == family }
  // Nothing is pinned, and so nobody wins, without a look at the archives.
  claim @links.is_empty() or not @pages.is_empty()

spec fn is_held(people: Population, pages: [Page], record: Record) -> Bool {
  record.paper == :letter or (people.stop(record) is some(stop) and pages.has(stop.page))
}

spec fn is_in(chain: [Link], record: Record) -> Bool {
  record == suitcase or any link in chain { link.to.record == record }
}

// Whether the link goes from an unfinished chain to a record that's new to it.
spec fn extends(chain: [Link], link: Link) -> Bool {
  is_in(chain, link.from.record)
    and not is_in(chain, link.to.record)
    and not is_in(chain, heirs_letter)
}

pub fn Inquiry.new(people: Population) -> Inquiry { Inquiry { people } }

spec fn is_lawful(people: Population, saved: Save) -> Bool {
  (pages, links) = (saved.pages, saved.links)
  pages.size <= allowance
    and every i, page in pages { not pages[..i].has(page) }
    and every i, link in links {
      evidence.excludes_every_namesake(people, link)
        and is_held(people, pages, link.to.record)
        and extends(links[..i], link)
    }
}

// Plays a save's moves again, and so leaves out any that the rules refuse.
pub fn Inquiry.resume(people: Population, saved: Save) -> Inquiry {
  claim identical(result.people, people)

  // No move is made up.
  claim every page in result.pages { saved.pages.has(page) }
  claim every link in result.links { saved.links.has(link) }

  // A game that was played by the rules loses nothing.
  claim if is_lawful(people, saved) { result.saved() == saved }

  var game = Inquiry(people)
  for at, page in saved.pages {
    invariant if is_lawful(people, saved) { game.pages == saved.pages[..at] }

    _ = game.request(page)
  }

  for at, link in saved.links {
    invariant if is_lawful(people, saved) {
      game.pages == saved.pages and game.links == saved.links[..at]
    }

    _ = game.pin(link)
  }

  (game.has_blundered, game.was_helped) = (saved.has_blundered, saved.was_helped)
  game
}

pub fn Inquiry.saved(self) -> Save {
  // Any game comes back just as it was saved.
  claim is_lawful(@people, result)

  Save { pages: @pages, links: @links, has_blundered: @has_blundered, was_helped: @was_helped }
}

pub fn Inquiry.requests_left(self) -> Int { allowance - @pages.size }

pub fn Inquiry.is_pinned(self, record: Record) -> Bool {
  record == suitcase or @links.any(link => link.to.record == record)
}

pub fn Inquiry.is_solved(self) -> Bool {
  claim result == @is_pinned(heirs_letter)

  @links.any(link => link.to.record.paper == :letter)
}

// Returns whether the player now holds the page.
pub fn Inquiry.request(edit self, page: Page) -> Bool {
  // A new page costs one request, and one that's already held costs nothing.
  spec is_bought = old (not @pages.has(page) and @pages.size < allowance and not @is_solved())
  claim if is_bought { @pages == old @pages + [page] } else { @pages == old @pages }
  claim @links == old @links and result == @pages.has(page)
  claim identical(@people, old @people)
  claim @has_blundered == old @has_blundered and @was_helped == old @was_helped

  if @pages.has(page) { return true }
  if @requests_left() == 0 or @is_solved() { return false }
  @pages.push(page)
  true
}

// Letters are free to read, but an entry has to be on a page that was requested.
pub fn Inquiry.can_read(self, record: Record) -> Bool {
  stop = @people.stop(record) else return record.paper == :letter
  @pages.has(stop.page)
}

pub fn Inquiry.has_line_for(self, given: Str) -> Bool {
  claim result == any mention: Mention {
    @is_pinned(mention.record) and @people.line(mention) is some(line) and line.given == given
  }

  @people.has_line_for(given, suitcase)
    or @links.any(link => @people.has_line_for(given, link.to.record))
}

// Why two lines can't be put to the judge.
pub type Mismatch = newcomer | other_name

// It's told only the given names, so its answer can't give away whose entry the new line is in.
pub fn Inquiry.mismatch(self, in_chain: Str, on_new_line: Str) -> Mismatch? {
  if in_chain == on_new_line { return none }
  if @has_line_for(on_new_line) { :other_name } else { :newcomer }
}

// Returns none unless the link goes from the chain to a line with the same given name, in a new
// record that the player can read.
pub fn Inquiry.pin(edit self, link: Link) -> Verdict? {
  spec is_in_reach = old (@is_pinned(link.from.record) and @can_read(link.to.record))
  spec is_needed = old (not @is_pinned(link.to.record) and not @is_solved())
  claim (result is some(:accepted))
    == (is_in_reach and is_needed and evidence.excludes_every_namesake(@people, link))
  claim if result is some(:accepted) { @links == old @links + [link] } else { @links == old @links }
  claim @pages == old @pages and identical(@people, old @people) and @was_helped == old @was_helped

  // Only a refused pin loses the seal for care, and an unproven one doesn't.
  claim @has_blundered == (old @has_blundered or result is some(:contradicted))

  // Two different given names get no verdict, and so cost no seal. Any other pair gets the judge's.
  claim if @people.line(link.from)?.given != @people.line(link.to)?.given {
    result is none and @has_blundered == old @has_blundered
  } else if is_in_reach and is_needed {
    result == verdicts.judge(@people, old @records(), link)
  }

  if not @is_pinned(link.from.record) or not @can_read(link.to.record) { return none }
  if @is_pinned(link.to.record) or @is_solved() { return none }
  proof evidence.sound_links_keep_the_name(@people, link)
  if @people.line(link.from)?.given != @people.line(link.to)?.given { return none }
  verdict = try verdicts.judge(@people, @records(), link)
  if verdict == :accepted { @links.push(link) }
  if verdict == :contradicted { @has_blundered = true }
  verdict
}

pub fn Inquiry.note_hint(edit self) { @was_helped = true }

// The chain in the order of the family's life, whatever order it was pinned in.
pub fn Inquiry.chain(self) -> List<Link> { @links.sorted_by(link => link.to.record.paper.order()) }

pub fn Inquiry.records(self) -> List<Record> {
  claim every record: Record { result.has(record) == @is_pinned(record) }

  [suitcase] + @chain().map(link => link.to.record)
}

// A line as the player sees it, with any pencil mark.
pub fn Inquiry.line(self, mention: Mention) -> Line? { pencil.marked(@people, @records(), mention) }

pub fn Inquiry.mentions(self) -> List<Mention> { @records().flat_map(record => record.mentions()) }

// The record that the search goes on from.
pub fn Inquiry.latest(self) -> Record { @chain().last()?.to.record else suitcase }
