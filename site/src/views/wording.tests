import ../rules/household { Household }
import ../rules/samples { late_family, sample_family, siblings_family }

fn standings(home: Household) -> List<Text> {
  home.stops.map(stop => {
    party_at(stop.stage).map(role => standing(home.cast, stop.stage, role)).join(" ")
  })
}

test "the ledger's relations are true to each life" {
  expect standings(sample_family()) == [
    "head sister", "head sister", "groom bride witness", "head wife", "head wife child",
    "child mother", "bride groom witness",
  ]
  expect standings(late_family()) == [
    "head sister", "head sister", "head sister", "groom bride witness", "head wife child",
    "head wife child", "bride groom witness",
  ]
  expect standings(siblings_family()) == [
    "head sister", "bride groom witness", "head husband brother", "head husband",
    "head husband child", "head husband child", "bride groom witness",
  ]
}
