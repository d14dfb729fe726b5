// The names and trades that people have.

// A stem has two endings that look alike, and that no clerk's habit turns into each other.
pub table Stem | ending: Str | twin_ending: Str {
  weiss        | "kauff"     | "rauff"
  schaul       | "witz"      | "nitz"
  kietz        | "mann"      | "wann"
  thiel        | "schau"     | "schar"
  jauk         | "ewitz"     | "eritz"
  koll         | "weith"     | "reith"
  wauth        | "eiss"      | "eist"
  schief       | "kall"      | "karl"
  jess         | "kowitz"    | "lowitz"
  reiff        | "enkau"     | "erkau"
  thann        | "weik"      | "weil"
  kauss        | "thell"     | "thall"
  wietz        | "koff"      | "loff"
  jell         | "schauk"    | "schaub"
  krauth       | "wiell"     | "riell"
  schwei       | "kann"      | "karn"
  dietz        | "hauff"     | "lauff"
  mauss        | "keith"     | "leith"
  brann        | "owietz"    | "orietz"
  leith        | "kauss"     | "nauss"
}

pub data Surname { stem: Stem, is_twin: Bool = false }

// The spelling before any clerk has touched it, in small letters.
pub fn Surname.original(self) -> Text {
  "{@stem.name}{if @is_twin { @stem.twin_ending } else { @stem.ending }}"
}

pub fn Surname.twin(self) -> Surname { Surname { ..self, is_twin: not @is_twin } }

pub spec fn with_capital(word: [u8]) -> [u8] {
  if word.is_empty() { word } else { word[..1].upper_ascii() + word[1..] }
}

pub fn capitalized(word: Str) -> Text {
  claim result.bytes == with_capital(word)

  initial = word.first_bytes(1)
  "{initial.upper_ascii()}{word[initial.size..]}"
}

pub type Sex = female | male

pub fn Sex.other(self) -> Sex {
  if self == :female { :male } else { :female }
}

const female_names: List<Text> = [
  "Ada", "Berta", "Clara", "Dora", "Edda", "Frida", "Greta", "Hanna", "Ilse", "Lena", "Marta",
  "Nadia", "Olga", "Petra", "Rosa", "Selma", "Tilda", "Una", "Vera", "Zofia",
]

const male_names: List<Text> = [
  "Anton", "Bruno", "Casper", "Davin", "Emil", "Felix", "Gregor", "Hugo", "Ivo", "Josef", "Lorenz",
  "Milo", "Nils", "Otto", "Pavel", "Ruben", "Stefan", "Tomas", "Ulric", "Viktor",
]

pub fn given_names(sex: Sex) -> [Text] {
  if sex == :female { female_names } else { male_names }
}

pub type Trade =
  | baker
  | binder
  | brewer
  | cook
  | cooper
  | dyer
  | glover
  | hatter
  | joiner
  | miller
  | potter
  | printer
  | saddler
  | tailor
  | tanner
  | weaver
