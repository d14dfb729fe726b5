// The five countries of the Sundered Sea, their towns, and the books that those keep.
import json { Json }

pub const first_year = 1880
pub const last_year = 1924

// The year in which the suitcase turns up, and the claimants write.
pub const present_year = 1931

pub type Year = Int where first_year <= it <= last_year

pub table Country | title: Str | flag: Str {
  norvane         | "Norvane"  | "a white star on blue"
  estravia        | "Estravia" | "a gold diamond on red"
  quillon         | "Quillon"  | "a white cross on green"
  lorrisse        | "Lorrisse" | "a white moon on purple"
  tamora          | "Tamora"   | "a red sun on gold"
}

pub table Book | title: Str {
  passengers   | "Passenger list"
  boarders     | "Boardinghouse book"
  marriages    | "Marriage register"
}

// Each town has one book, which is kept at its `house`.
pub table Town | title: Str   | country: Country | book: Book  | house: Str {
  skarhaven    | "Skarhaven"  | :norvane         | :passengers | "North Quay"
  dunmarrow    | "Dunmarrow"  | :norvane         | :boarders   | "The Grey Heron"
  kirkallow    | "Kirkallow"  | :norvane         | :marriages  | "The Old Kirk"
  zelnograd    | "Zelnograd"  | :estravia        | :passengers | "Amber Wharf"
  brovnitsa    | "Brovnitsa"  | :estravia        | :boarders   | "The Brass Kettle"
  orlavets     | "Orlavets"   | :estravia        | :marriages  | "St. Orla's"
  gullwick     | "Gullwick"   | :quillon         | :passengers | "Packet Stairs"
  thrumley     | "Thrumley"   | :quillon         | :boarders   | "The Three Candles"
  abbotsmere   | "Abbotsmere" | :quillon         | :marriages  | "The Minster"
  belancre     | "Belancre"   | :lorrisse        | :passengers | "Salt Pier"
  fontaube     | "Fontaube"   | :lorrisse        | :boarders   | "The Green Lantern"
  montaubry    | "Montaubry"  | :lorrisse        | :marriages  | "The Town Hall"
  marisola     | "Marisola"   | :tamora          | :passengers | "Lemon Dock"
  casteluna    | "Casteluna"  | :tamora          | :boarders   | "The Silver Thimble"
  san_ivaro    | "San Ivaro"  | :tamora          | :marriages  | "The Basilica"
}

pub Town is Json

// What one request brings: a town's book for one year.
pub data Page { town: Town, year: Year }

pub Page is Json

pub fn Page.title(self) -> Text { "{@town.title}, {@year}" }

// The town in this country that keeps the book.
pub fn Country.town(self, book: Book) -> Town {
  claim result.country == self and result.book == book

  Town.all[Int(self) * Book.all.size + Int(book)]
}
