// Small pieces of wording that several views share.
import ../rules/household { Cast, DayOfYear, Role, Stage }
import ../rules/names { Sex }
import ../rules/records { Paper }

pub fn kind(paper: Paper) -> Text {
  match paper {
    :suitcase => "Tag and brass plate"
    :entry(stage) => stage.book.title
    :letter => "The heir's letter"
  }
}

const months: List<(Text, Int)> = [
  ("Jan", 31), ("Feb", 28), ("Mar", 31), ("Apr", 30), ("May", 31), ("Jun", 30),
  ("Jul", 31), ("Aug", 31), ("Sep", 30), ("Oct", 31), ("Nov", 30), ("Dec", 31),
]

pub fn date(day: DayOfYear) -> Text {
  var rest: Int = day
  for (month, length) in months {
    if rest < length { return "{rest + 1} {month}" }
    rest -= length
  }

  panic("the months add up to a year")
}

expect [0, 30, 31, 59, 364].map(day => date(day)) == ["1 Jan", "31 Jan", "1 Feb", "1 Mar", "31 Dec"]

// What a clerk calls someone in an entry.
pub fn standing(cast: Cast, stage: Stage, role: Role) -> Text {
  term_for(stage, role, cast.get(role).sex)
}

table term_for(stage: Stage, role: Role, sex: Sex) -> Str {
  :wedding                    | :sibling | _       => "witness"
  :childs_wedding             | :spouse  | _       => "witness"
  :wedding or :childs_wedding | _        | :female => "bride"
  :wedding or :childs_wedding | _        | :male   => "groom"
  :third_crossing             | :spouse  | :female => "mother"
  :third_crossing             | :spouse  | :male   => "father"
  _                           | :elder   | _       => "head"
  _                           | :child   | _       => "child"
  _                           | :sibling | :female => "sister"
  _                           | :sibling | :male   => "brother"
  _                           | _        | :female => "wife"
  _                           | _        | :male   => "husband"
}
