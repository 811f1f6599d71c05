import ../rules/week { night_of }

test "the fundi is matched only if every meal is sold with no more cable" {
  monday = night_of(:monday)
  expect verdict(monday, Score { meals: 300, meters: each(87, 88) })
    == "Hongera! You've matched the fundi"
  expect verdict(monday, Score { meals: 300, meters: 89 }) == "Everybody ate"
  expect verdict(monday, Score { meals: 299, meters: 87 }) == "Some went home hungry"
}
