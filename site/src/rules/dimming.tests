import ../helpers { fundi_thinned, thin_along }
import ./clock { tick_at }
import ./network { Cable }
import ./night { Day }
import ./week { night_of }

fn diaries_of(day: Day, cables: [Cable]) -> List<Diary> {
  night_of(day).market.diaries(night_of(day).plan_with(cables).wires)
}

fn names_going_dim(diaries: [Diary], tick: Tick) -> List<Text> {
  going_dim(diaries, tick).map(stall => stall.name)
}

test "a stall without power isn't dim" {
  bare = diaries_of(each(Day.all), [])
  expect dim_ticks(bare).is_empty() and first_dimming(bare) is none
}

test "a lamp that was dim already doesn't go dim" {
  diaries = diaries_of(:saturday, fundi_thinned(:saturday, :a3, :a4))
  expect first_dimming(diaries) == tick_at(19, 30)
  expect names_going_dim(diaries, tick_at(19, 30)) == ["Babu", "Ali"]
  expect first_dimming(diaries, start: tick_at(19, 40)) == tick_at(22)
  expect names_going_dim(diaries, tick_at(22)) == ["Omari"]
  expect names_going_dim(diaries, midnight).is_empty()
}

test "a lamp can go dim as the market opens" {
  // Hamisi's 1.4 kW loses over half of his light on the way, and he goes home at nine.
  diaries = diaries_of(:thursday, thin_along([:b1, :c1, :c2, :c3, :west, :c4, :c5, :east, :c6]))
  expect first_dimming(diaries) == 0 and names_going_dim(diaries, 0) == ["Hamisi"]
  expect dim_ticks(diaries).size == 18 and dim_ticks(diaries).last() == 17
}

test "of lamps that are equally dim, the first in the alphabet is next" {
  monday = night_of(:monday)
  juma = monday.market.stalls[2]
  names = each(["Zawadi", "Bakari", "Musa"], ["Bakari", "Musa", "Zawadi"])
  market = Market { stalls: names.map(name => Stall { ..juma, name }), mark: 70 }
  wires = monday.plan_with(thin_along([:c2, :c3, :west, :b4, :b5])).wires
  next = next_dimming(market, wires, market.diaries(wires), each(0, 11, 12, 36))
  expect next?.tick == 12 and next?.stall.name == "Bakari"
}
