// A game as the browser keeps it. Anyone can edit that, so it's only the player's word for what
// they did, until `Inquiry.resume` has judged it.
import json { Json }
import ./atlas { Page }
import ./evidence { Link }

pub data Save {
  pages: List<Page> = [],
  links: List<Link> = [],
  has_blundered: Bool = false,
  was_helped: Bool = false,
}

pub Save is Json

pub fn Save.says_solved(self) -> Bool { @links.any(link => link.to.record.paper == :letter) }
