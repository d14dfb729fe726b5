// The game in progress, and what the player is looking at.
import ./rules/deal

pub table Screen | title: Str {
  suitcase       | "Suitcase"
  map            | "Map"
}

pub live puzzle = deal.deal(1)
pub var screen = Screen.suitcase

pub fn show(next: Screen) { @screen = next }
