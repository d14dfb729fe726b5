// The game in progress.
import ./rules/deal

pub live puzzle = deal.deal(1)
