import ./power { fork, fork_stalls }

// Early's lamp is at 93% by itself, and at 90.48% once Late opens at tick 6.
fn early_diary(mark: u8) -> Diary {
  Market { stalls: fork_stalls, mark }.diary(fork(), fork_stalls[0])
}

test "a bright stall sells for as long as it's open" {
  diary = early_diary(90)
  expect [0, 1, 12, 36].map(end => diary.meals_before(end)) == [0, 4, 48, 48]
  expect diary.first_trouble() is none and diary.meals_lost() == 0
}

test "a stall stops selling when a neighbor's grill takes its lamp below the mark" {
  diary = early_diary(91)
  expect diary.statuses[5..7] == [:trading, :too_dim] and diary.statuses[12] == :closed
  expect diary.first_trouble() == 6 and diary.meals_lost() == 24
}

test "a lamp that's exactly at the mark sells nothing" {
  expect early_diary(93).meals_before(midnight) == 0
}

test "a stall trades again when its lamp recovers" {
  // Late's lamp is at 84.56% until Early closes at tick 12, and at 85.96% after that.
  diary = Market { stalls: fork_stalls, mark: 85 }.diary(fork(), fork_stalls[1])
  expect diary.statuses[11..13] == [:too_dim, :trading]
  expect diary.meals_before(midnight) == 8 * 6
}

test "a stall with no cable has no power" {
  expect Market { stalls: fork_stalls, mark: 0 }.status(fork(), fork_stalls[2], 0) == :unpowered
}

test "the earliest trouble needn't be the first stall's" {
  (never_dim, dim_later, always_dim) = (early_diary(90), early_diary(91), early_diary(93))
  expect earliest_trouble([dim_later, always_dim, dim_later]) == 0
  expect earliest_trouble([never_dim, dim_later]) == 6
  expect earliest_trouble([never_dim]) is none and earliest_trouble([]) is none
}

test "the rush begins when the most power is first drawn" {
  market = Market { stalls: fork_stalls, mark: 70 }
  expect market.rush_hour() == 6 and market.demand(6) == 3400
  expect market.all_meals() == 12 * 4 + 14 * 6 + 36 * 3
}
