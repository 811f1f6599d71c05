import ./clock { Tick }
import ./gardens { Post }
import ./geometry { Point }

pub table Dish | label: Str         | watts: u16 | meals_per_tick: u8 {
  coffee       | "Spiced coffee"    | 200        | 1
  juice        | "Cane juice"       | 400        | 2
  soup         | "Urojo soup"       | 600        | 3
  pizza        | "Zanzibar pizza"   | 1000       | 4
  skewers      | "Grilled mishkaki" | 1400       | 5
  seafood      | "Grilled seafood"  | 1800       | 6
}

// Where a stall stands, measured from its post.
pub table Corner | x: F64 | y: F64 {
  top_left       | -68.0  | -76.0
  top_right      | 68.0   | -76.0
  bottom_left    | -68.0  | 76.0
  bottom_right   | 68.0   | 76.0
}

pub data Stall { key name: Text, dish: Dish, post: Post, corner: Corner, opens: Tick, closes: Tick }

pub fn Stall.is_open(self, tick: Int) -> Bool { @opens <= tick < @closes }

pub fn Stall.point(self) -> Point { @post.point().plus(Point { x: @corner.x, y: @corner.y }) }

// What it sells if its lamp is bright enough for as long as it's open.
pub fn Stall.all_meals(self) -> Int { max(@closes - @opens, 0) * @dish.meals_per_tick }
