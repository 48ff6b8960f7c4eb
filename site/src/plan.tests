import ./pilots { burn }

const two_burns = Plan { burns: [burn(100, -7), burn(200, 3, up: -1)], selected: 0 }

test "a burn for now is only added if there's none" {
  var plan = Plan { ..two_burns, selected: none }
  plan.select_now(100)
  expect plan == two_burns
  plan.select_now(90)
  expect plan == Plan { burns: [burn(90, 0)] + two_burns.burns, selected: 0 }
}

test "puffs go into the selected burn, for as long as the tank could pay for them all" {
  var plan = Plan { ..two_burns, selected: 1 }
  for _ in 0..5 { plan.add_puffs(Burn { up: -1 }, 13) }
  expect plan.burns == [burn(100, -7), burn(200, 3, up: -3)] and cost(plan.burns) == 13

  // A puff that makes a burn smaller is never refused.
  plan.add_puffs(Burn { ahead: -1 }, 13)
  expect plan.burns == [burn(100, -7), burn(200, 2, up: -3)]
}

test "a burn stays selected as it passes another, and stops at now and three orbits ahead" {
  var plan = two_burns
  plan.shift(step, 100)
  expect plan == Plan { burns: [burn(172, -7), burn(200, 3, up: -1)], selected: 0 }
  plan.shift(step, 100)
  expect plan == Plan { burns: [burn(200, 3, up: -1), burn(244, -7)], selected: 1 }

  for _ in 0..70 { plan.shift(step, 90) }
  expect plan.selected_burn() == burn(90 + 4320, -7)
  for _ in 0..70 { plan.shift(-step, 100) }
  expect plan == two_burns
}

test "a new burn goes at the marked pass if that's after every burn, and else after the last" {
  (last, pass, expected) = each(
    (200, some(201), 201),
    (200, some(200), 272),
    (200, some(150), 272),
    (200, none, 272),
    (4400, none, 4420),
    (4420, some(4420), 4420),
  )
  var plan = Plan { burns: [burn(100, -7), burn(last, 3)], selected: 0 }
  plan.add_burn(pass, 100)
  expect plan == Plan { burns: [burn(100, -7), burn(last, 3), burn(expected, 0)], selected: 2 }
}

test "removing a burn leaves one for now selected" {
  var plan = two_burns
  plan.remove_burn(100)
  expect plan == Plan { burns: [burn(100, 0), burn(200, 3, up: -1)], selected: 0 }

  plan = Plan { ..two_burns, selected: 1 }
  plan.remove_burn(100)
  expect plan == Plan { burns: [burn(100, -7)], selected: 0 }
}
