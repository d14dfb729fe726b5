// The clerks, and the habits by which they change a surname. The page lists this very table.
import ./atlas { Town }

// A clerk who `sees` some letters always `writes` others in their place.
pub table Habit | sees: Str | writes: Str {
  w             | "w"       | "v"
  k             | "k"       | "c"
  j             | "j"       | "y"
  sch           | "sch"     | "sh"
  tz            | "tz"      | "ts"
  th            | "th"      | "t"
  ei            | "ei"      | "ey"
  ie            | "ie"      | "ee"
  au            | "au"      | "ou"
  ff            | "ff"      | "ph"
  ss            | "ss"      | "s"
  nn            | "nn"      | "n"
  ll            | "ll"      | "l"
}

pub data Clerk { name: Text, habits: List<Habit> }

pub table clerk_of(town: Town) -> Clerk {
  :skarhaven  => Clerk { name: "Mr. Harrowby", habits: [:w, :ss] }
  :dunmarrow  => Clerk { name: "Mrs. Oake", habits: [:ei, :ll] }
  :kirkallow  => Clerk { name: "Deacon Strand", habits: [:sch, :k] }
  :zelnograd  => Clerk { name: "Inspector Dravic", habits: [:j, :tz] }
  :brovnitsa  => Clerk { name: "Widow Malenka", habits: [:w, :th] }
  :orlavets   => Clerk { name: "Father Ilarin", habits: [:au, :nn] }
  :gullwick   => Clerk { name: "Mr. Pellam", habits: [:sch, :ie] }
  :thrumley   => Clerk { name: "Miss Tuckett", habits: [:k, :nn] }
  :abbotsmere => Clerk { name: "Canon Reeve", habits: [:ff, :ei] }
  :belancre   => Clerk { name: "Captain Aubrel", habits: [:k, :au] }
  :fontaube   => Clerk { name: "Madame Sorel", habits: [:ff, :tz] }
  :montaubry  => Clerk { name: "Notary Lisle", habits: [:w, :ll] }
  :marisola   => Clerk { name: "Officer Benaro", habits: [:th, :ei] }
  :casteluna  => Clerk { name: "Dona Pilar", habits: [:ss, :j] }
  :san_ivaro  => Clerk { name: "Brother Anselmo", habits: [:ie, :tz] }
}

// What these habits make of a spelling, one after another.
pub spec fn after_habits(spelling: [u8], habits: [Habit]) -> [u8] {
  habit = habits.last() else return spelling
  after_habits(spelling, habits[..habits.size - 1]).replace(habit.sees, habit.writes)
}

// What the clerks of these towns make of it, each copying from the one before.
pub spec fn after_clerks(spelling: [u8], towns: [Town]) -> [u8] {
  town = towns.last() else return spelling
  after_habits(after_clerks(spelling, towns[..towns.size - 1]), clerk_of(town).habits)
}

// Spellings are kept in small letters, so that a habit applies to an initial too.
pub fn Clerk.write(self, spelling: Str) -> Text {
  claim result.bytes == after_habits(spelling, @habits)

  var written: Text = spelling
  for habit in @habits { written = written.replace(habit.sees, habit.writes) }
  written
}

// Each clerk copies a surname from the last paper that its bearer was given, so changes add up.
pub fn copied_through(original: Str, towns: [Town]) -> Text {
  claim result.bytes == after_clerks(original, towns)

  var spelling: Text = original
  for town in towns { spelling = clerk_of(town).write(spelling) }
  spelling
}
