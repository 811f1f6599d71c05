// The seven nights of the market's week.
import ./clock { tick_at }
import ./evening { Market }
import ./gardens { Post, Walkway, walkways_along }
import ./network { Cable, Gauge }
import ./night { Closure, Day, Night }
import ./plan { Reels }
import ./stalls { Corner, Dish, Stall }

pub fn night_of(day: Day) -> Night {
  match day {
    :monday => monday
    :tuesday => tuesday
    :wednesday => wednesday
    :thursday => thursday
    :friday => friday
    :saturday => saturday
    :sunday => sunday
  }
}

// The times are as on a clock, so 19_30 is half past seven.
fn stall(name: Str, dish: Dish, post: Post, corner: Corner, from: Int, until: Int) -> Stall {
  (opens, closes) = (tick_at(from / 100, from % 100), tick_at(until / 100, until % 100))
  Stall { name, dish, post, corner, opens, closes }
}

fn along(routes: List<List<Post>>) -> List<Walkway> {
  routes.flat_map(posts => walkways_along(posts))
}

fn cables(gauge: Gauge, routes: List<List<Post>>) -> List<Cable> {
  along(routes).map(walkway => Cable { walkway, gauge })
}

const monday = Night {
  title: "First light",
  story: "Three stalls are setting up. "
    + "Thin cable will do for a kettle, but Juma's grill is hungry and far away.",
  generator: :c2,
  reels: Reels { thick: 30, thin: 80 },
  market: Market {
    mark: 70,
    stalls: [
      stall("Asha", :pizza, :b2, :top_left, 18_00, 23_00),
      stall("Babu", :coffee, :d3, :top_right, 18_00, 24_00),
      stall("Juma", :seafood, :b5, :top_right, 20_00, 24_00),
    ],
  },
  fundi_cables: cables(:thick, [[:west, :b4, :b5]])
    + cables(:thin, [[:c2, :c3, :west], [:c2, :b2], [:c3, :d3]]),
}

const tuesday = Night {
  title: "Branching out",
  story: "Neighbors can share a trunk. "
    + "It carries all their power at once, so that's where thick cable earns its keep.",
  generator: :d4,
  reels: Reels { thick: 80, thin: 125 },
  market: Market {
    mark: 70,
    stalls: [
      stall("Asha", :pizza, :b2, :top_left, 18_00, 23_00),
      stall("Zuhura", :soup, :c2, :bottom_right, 18_30, 23_00),
      stall("Ali", :juice, :a6, :bottom_left, 18_00, 22_00),
      stall("Hamisi", :skewers, :c7, :bottom_right, 19_30, 24_00),
      stall("Juma", :seafood, :b7, :top_right, 20_30, 24_00),
    ],
  },
  fundi_cables: cables(:thick, [[:d4, :c5, :east, :b6], [:d3, :c3, :c2]])
    + cables(:thin, [[:d4, :d3], [:c2, :b2], [:b6, :b7], [:b6, :a6], [:b6, :c7]]),
}

const wednesday = Night {
  title: "The farthest lamp",
  story: "Babu pours coffee at the far end of the sea wall. "
    + "Every grill that shares his cable takes a little of his light.",
  generator: :d1,
  reels: Reels { thick: 80, thin: 150 },
  market: Market {
    mark: 70,
    stalls: [
      stall("Babu", :coffee, :a8, :bottom_left, 18_00, 24_00),
      stall("Ali", :juice, :b6, :top_right, 18_00, 23_00),
      stall("Zuhura", :soup, :a4, :bottom_left, 18_30, 23_00),
      stall("Hamisi", :skewers, :c3, :bottom_left, 19_30, 24_00),
      stall("Juma", :seafood, :d3, :top_right, 20_00, 24_00),
      stall("Omari", :skewers, :b2, :bottom_right, 21_00, 24_00),
    ],
  },
  fundi_cables: cables(:thick, [[:d1, :c2, :c3], [:west, :b4, :a4], [:a5, :a6]]) + cables(:thin, [
    [:d1, :d2, :d3],
    [:c2, :b2],
    [:c3, :west],
    [:a4, :a5],
    [:a6, :a7, :a8],
    [:a6, :b6],
  ]),
}

const thursday = Night {
  title: "Two sittings",
  story: "Three cooks go home at nine, as three more arrive. "
    + "Stalls that are never open together can share a cable cheaply.",
  generator: :b1,
  reels: Reels { thick: 105, thin: 150 },
  market: Market {
    mark: 65,
    stalls: [
      stall("Asha", :pizza, :a4, :bottom_left, 18_00, 21_00),
      stall("Hamisi", :skewers, :c6, :bottom_right, 18_00, 21_00),
      stall("Zuhura", :soup, :d2, :top_right, 18_00, 21_00),
      stall("Babu", :coffee, :b7, :top_right, 18_00, 24_00),
      stall("Juma", :seafood, :a6, :bottom_left, 21_00, 24_00),
      stall("Omari", :skewers, :c3, :bottom_right, 21_00, 24_00),
      stall("Ali", :juice, :d5, :top_left, 21_00, 24_00),
    ],
  },
  fundi_cables: cables(:thick, [[:b1, :b2, :a2, :a3, :a4, :a5], [:b5, :east, :c6]])
    + cables(:thin, [
      [:b2, :c2, :c3],
      [:c2, :d2],
      [:a5, :a6],
      [:a5, :b5],
      [:east, :b6, :b7],
      [:c6, :d5],
    ]),
}

const friday = Night {
  title: "Spring tide",
  story: "The sea has come over the wall, and no cable may lie in the water. "
    + "The west side is a long way round.",
  generator: :c8,
  reels: Reels { thick: 115, thin: 190 },
  market: Market {
    mark: 70,
    stalls: [
      stall("Babu", :coffee, :a2, :bottom_right, 18_00, 24_00),
      stall("Ali", :juice, :d2, :top_right, 18_00, 22_00),
      stall("Zuhura", :soup, :a3, :bottom_right, 18_30, 22_30),
      stall("Asha", :pizza, :c3, :bottom_right, 19_00, 23_00),
      stall("Hamisi", :skewers, :a6, :bottom_left, 19_00, 21_30),
      stall("Salma", :pizza, :a8, :bottom_left, 20_00, 24_00),
      stall("Omari", :skewers, :d5, :top_left, 20_30, 24_00),
      stall("Juma", :seafood, :b6, :top_right, 21_30, 24_00),
    ],
  },
  closure: Closure {
    obstacle: :tide,
    walkways: along([[:a3, :a4, :a5, :a6], [:a4, :b4], [:a5, :b5, :b4]]),
  },
  fundi_cables: cables(:thick, [[:c8, :c7, :c6, :east, :c5, :c4, :west, :c3], [:b3, :a3]])
    + cables(:thin, [
      [:c8, :b8, :a8],
      [:c7, :d6, :d5],
      [:c7, :b6, :a6],
      [:west, :b3],
      [:c3, :d3, :d2],
      [:a3, :a2],
    ]),
}

const saturday = Night {
  title: "Taarab by the fountain",
  story: "No cable can pass the orchestra's audience. "
    + "They like to see their supper, so tonight the mark is higher.",
  generator: :a4,
  reels: Reels { thick: 110, thin: 175 },
  market: Market {
    mark: 75,
    stalls: [
      stall("Babu", :coffee, :d3, :top_right, 18_00, 24_00),
      stall("Ali", :juice, :c1, :top_right, 18_00, 22_00),
      stall("Zuhura", :soup, :b8, :bottom_left, 18_00, 21_00),
      stall("Asha", :pizza, :a2, :bottom_left, 18_30, 22_00),
      stall("Mosi", :juice, :d5, :top_left, 19_00, 24_00),
      stall("Hamisi", :skewers, :b3, :top_left, 19_30, 23_00),
      stall("Juma", :seafood, :b6, :top_right, 20_00, 24_00),
      stall("Salma", :pizza, :c7, :bottom_right, 21_00, 24_00),
      stall("Omari", :skewers, :c2, :top_right, 22_00, 24_00),
    ],
  },
  closure: Closure {
    obstacle: :audience,
    walkways: along([[:b4, :b5, :east, :c5, :c4, :west, :b4]]),
  },
  fundi_cables: cables(:thick, [[:a4, :a3, :b3], [:a4, :a5, :a6, :b6, :b7], [:b2, :c2]])
    + cables(:thin, [
      [:a3, :a2],
      [:b3, :b2],
      [:b6, :east, :c6, :d5],
      [:c2, :c3, :d3],
      [:c2, :c1],
      [:b7, :b8],
      [:b7, :c7],
    ]),
}

const sunday = Night {
  title: "The feast",
  story: "It's Eid, and all of Stone Town is coming. "
    + "There are twelve stalls, and still just the one generator.",
  generator: :d4,
  reels: Reels { thick: 130, thin: 220 },
  market: Market {
    mark: 70,
    stalls: [
      stall("Babu", :coffee, :a1, :bottom_right, 18_00, 24_00),
      stall("Ali", :juice, :a8, :bottom_left, 18_00, 23_00),
      stall("Zuhura", :soup, :c1, :top_right, 18_00, 21_30),
      stall("Asha", :pizza, :a3, :bottom_right, 18_00, 21_00),
      stall("Hamisi", :skewers, :c7, :top_right, 18_30, 21_30),
      stall("Mosi", :juice, :d7, :top_left, 19_00, 24_00),
      stall("Rehema", :soup, :a5, :bottom_left, 19_00, 24_00),
      stall("Khamis", :seafood, :c3, :bottom_right, 19_30, 23_00),
      stall("Salma", :pizza, :d2, :top_right, 20_00, 24_00),
      stall("Idi", :skewers, :d5, :top_left, 20_30, 24_00),
      stall("Omari", :skewers, :b2, :bottom_right, 21_00, 24_00),
      stall("Juma", :seafood, :b6, :top_right, 21_30, 24_00),
    ],
  },
  fundi_cables: cables(:thick, [[:d4, :d3, :c3, :c2, :b2], [:d4, :c5, :east, :b6], [:a2, :a3]])
    + cables(:thin, [
      [:d4, :d5, :d6, :d7],
      [:d3, :d2],
      [:c2, :c1],
      [:b6, :a6, :a5],
      [:b6, :c7],
      [:b2, :a2, :a1],
      [:a6, :a7, :a8],
    ]),
}
