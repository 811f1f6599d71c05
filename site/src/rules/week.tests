import ./gardens { walkways }
import ./night { Score }

fn meals_lost(tonight: Night, laid: [Cable]) -> Int {
  wires = tonight.plan_with(laid).wires
  tonight.market.stalls.sum(each_stall => tonight.market.diary(wires, each_stall).meals_lost())
}

test "the fundi's plan keeps the rules and sells every meal, so each night can be won" {
  tonight = night_of(each(Day.all))
  expect tonight.plan_with(tonight.fundi_cables).wires.cables == tonight.fundi_cables
  expect meals_lost(tonight, tonight.fundi_cables) == 0
}

test "the fundi's route would lose meals if it were all thin" {
  tonight = Night { ..night_of(each(Day.all)), reels: Reels { thick: 0, thin: 999 } }
  expect meals_lost(tonight, tonight.fundi_cables.map(cable => Cable { ..cable, gauge: :thin })) > 0
}

// The mark, the thick reel, the thin reel, the watts at the rush, the meals and the fundi's meters.
fn figures(day: Day) -> List<Int> {
  tonight = night_of(day)
  Night { market, reels, .. } = tonight
  peak = market.demand(market.rush_hour())
  [market.mark, reels.thick, reels.thin, peak, market.all_meals(), tonight.fundi_meters()]
}

// The fundi would still win a night that a slip had made easier. Saved plans and scores are judged
// by these figures too, so a change to one can take away a player's cables or lanterns.
test figures {
  :monday    => [70, 30, 80, 3000, 300, 88]
  :tuesday   => [70, 80, 125, 5200, 510, 169]
  :wednesday => [70, 80, 150, 5800, 546, 198]
  :thursday  => [65, 105, 150, 3800, 486, 227]
  :friday    => [70, 115, 190, 6400, 618, 278]
  :saturday  => [75, 110, 175, 6200, 663, 260]
  :sunday    => [70, 130, 220, 9200, 978, 320]
}

test "stalls stand clear of the walkways and of each other" {
  pitched = night_of(each(Day.all)).market.stalls
  for i, one in pitched {
    expect walkways.all(walkway => walkway.distance_to(one.point()) > 55.0)
    for other in pitched[..i] {
      expect one.name != other.name and one.post != other.post
      expect one.point().distance_to(other.point()) >= 110.0
    }
  }
}

test "no cable is laid in the tide" {
  expect friday.plan_with(cables(:thin, [[:a2, :a3, :a4]])).wires.cables
    == cables(:thin, [[:a2, :a3]])
  expect Post.all.filter(post => not friday.open_posts().has(post)) == [:a4, :a5]
}

fn closed_on(day: Day) -> List<(Post, Post)> {
  open = night_of(day).open_walkways()
  walkways.filter(walkway => not open.has(walkway)).map(walkway => (walkway.from, walkway.to))
}

test "the tide closes the middle of the sea wall, and the audience all six sides of the fountain" {
  expect closed_on(:friday)
    == [(:a3, :a4), (:a4, :a5), (:a5, :a6), (:b4, :b5), (:a4, :b4), (:a5, :b5)]
  expect closed_on(:saturday)
    == [(:b4, :b5), (:b5, :east), (:east, :c5), (:c5, :c4), (:c4, :west), (:west, :b4)]
  expect closed_on(each(Day.monday, :tuesday, :wednesday, :thursday, :sunday)).is_empty()
}

test "no cable is laid through the audience" {
  fountain = cables(:thin, [[:a4, :b4, :b5, :east, :c5, :c4, :west, :b4]])
  expect saturday.plan_with(fountain).wires.cables == cables(:thin, [[:a4, :b4]])
}

test "lanterns are for two thirds of the meals, for all of them, and for matching the fundi" {
  expect monday.market.all_meals() == 300 and monday.fundi_meters() == 88
  expect monday.lanterns(Score { meals: 199, meters: 10 }) == 0
  expect monday.lanterns(Score { meals: each(200, 299), meters: 10 }) == 1
  expect monday.lanterns(Score { meals: 300, meters: 89 }) == 2
  expect monday.lanterns(Score { meals: 300, meters: each(87, 88) }) == 3
}

test "more meals beat less cable" {
  score = Score { meals: 200, meters: 50 }
  expect Score { meals: 201, meters: 99 }.beats(score)
    and Score { meals: 200, meters: 49 }.beats(score)
  expect not Score { meals: 199, meters: 1 }.beats(score) and not score.beats(score)
}
