import ./seeds { Seed }

fn arm(first: Seed, family: Family) -> Arm { Arm { family, first } }

fn ensemble_of(chosen: [Arm]) -> Ensemble {
  var ensemble = Ensemble()
  for next in chosen { expect ensemble.add(next) }
  ensemble
}

test "players move to the closest family, by way of their first seed" {
  ensemble = ensemble_of([arm(7, 8), arm(2, 13), arm(30, 34)])
  expect ensemble.parts([5, 13, 29]).map(part => part.arm) == [arm(2, 5), arm(2, 13), arm(1, 29)]
  expect ensemble.parts([]) == []
}

test "there are six seats, and one that's given up is the next to be taken" {
  var ensemble = ensemble_of(List.filled_by(6, first => arm(first, 8)))
  expect not ensemble.add(arm(6, 8))
  ensemble.remove(:rose)
  ensemble.remove(:rose)
  expect ensemble.add(arm(6, 8))
  expect ensemble.choices.map(part => part.arm.first) == [0, 1, 3, 4, 5, 6]
  expect ensemble.choices.last()?.seat == Seat.rose
}

test "handing over an instrument changes just that seat's" {
  var ensemble = ensemble_of([arm(0, 8), arm(0, 13)])
  ensemble.hand(:mint, :bass)
  ensemble.hand(:snow, :koto)
  expect ensemble.choices.map(part => part.instrument) == [:harp, :bass]
}
