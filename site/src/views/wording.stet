// Small pieces of wording that several views share.
import ../rules/household { Cast, DayOfYear, Role, Stage, party_at }
import ../rules/names { Sex }
import ../rules/records { Paper }

pub fn kind(paper: Paper) -> Text {
  match paper {
    :suitcase => "Tag and brass plate"
    :entry(stage) => stage.book.title
    :letter => "The heir's letter"
  }
}

const months: List<(Text, Int)> = [
  ("Jan", 31), ("Feb", 28), ("Mar", 31), ("Apr", 30), ("May", 31), ("Jun", 30),
  ("Jul", 31), ("Aug", 31), ("Sep", 30), ("Oct", 31), ("Nov", 30), ("Dec", 31),
]

pub fn date(day: DayOfYear) -> Text {
  var rest: Int = day
  for (month, length) in months {
    if rest < length { return "{rest + 1} {month}" }
    rest -= length
  }

  panic("the months add up to a year")
}

expect [0, 30, 31, 59, 364].map(day => date(day)) == ["1 Jan", "31 Jan", "1 Feb", "1 Mar", "31 Dec"]

// What a clerk calls someone in an entry.
pub fn standing(cast: Cast, stage: Stage, role: Role) -> Text {
  sex = cast.get(role).sex
  if stage.book != :marriages { return term_for(stage.head(), role, sex) }
  if role == party_at(stage)[2] { "witness" } else if sex == :female { "bride" } else { "groom" }
}

// Outside a wedding, everyone goes by what they are to the party's head.
table term_for(head: Role, role: Role, sex: Sex) -> Str {
  _        | :child             | _       => "child"
  :child   | _                  | :female => "mother"
  :child   | _                  | :male   => "father"
  :elder   | :elder             | _       => "head"
  :sibling | :sibling           | _       => "head"
  _        | :elder or :sibling | :female => "sister"
  _        | :elder or :sibling | :male   => "brother"
  _        | _                  | :female => "wife"
  _        | _                  | :male   => "husband"
}
