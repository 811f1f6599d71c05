import ../rules/week { night_of }

test "it's a new record only if every meal is sold with less cable than the fundi's" {
  monday = night_of(:monday)
  expect verdict(monday, Score { meals: 300, meters: 87 }) == "Hongera! A new record"
  expect verdict(monday, Score { meals: 300, meters: 88 }) == "Hongera! Masterly work"
  expect verdict(monday, Score { meals: 299, meters: 87 }) == "Some went home hungry"
}
