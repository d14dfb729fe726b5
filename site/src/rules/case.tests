import ./samples { sample_family }

test "the true chain has eight links, and takes seven requests" {
  puzzle = Case.checked(Population([sample_family()]), [inquiry.heirs_letter]) else panic("no case")
  game = follow(puzzle.people, puzzle.true_chain)
  expect game.links.size == 8 and game.requests_left() == 3
  expect puzzle.next_link(Inquiry(puzzle.people)) == puzzle.true_chain[0]
    and puzzle.next_link(game) is none
}

test "a family that has an exact double makes no case" {
  expect Case.checked(Population([sample_family(), sample_family()]), [inquiry.heirs_letter])
    is none
}

test "there's no case unless the heir has written" {
  expect Case.checked(Population([sample_family()]), []) is none
}
