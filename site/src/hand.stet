// The line that the player has picked up, to compare with the chain.
import ./rules/population { Mention }

pub var candidate: Mention? = none

pub fn pick_up(mention: Mention) { @candidate = mention }

pub fn put_down() { @candidate = none }
