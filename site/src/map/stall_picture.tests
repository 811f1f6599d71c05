import test_tabs { css, open_tab, wait }
import ../measuring { in_map_units, point_in }
import ../rules/geometry { Point }
import ../rules/gesture { Gesture }
import ../rules/night { Day }
import ../rules/week { night_of }

with test_tabs

// The pictures are measured as the browser draws them, so this fails if one outgrows its reach.
test "all of a stall's picture counts as that stall, or as a post or a walkway beside it" {
  set_time_limit(120s)
  is_flipped = each(false, true)
  tab = open_tab("/")
  tab.resize(if is_flipped { 390 } else { 1366 }, 844)
  wait(100ms)
  for day in Day.all {
    tab.click(css(".day", text: day.label))
    tonight = night_of(day)
    for stall in tonight.market.stalls {
      box = in_map_units(tab, tab.bounding_box(css(".stall[data-stall={stall.name}]")))
      for across in 0..=8 {
        for down in 0..=8 {
          spot = point_in(box, F64(across) / 8.0, F64(down) / 8.0)
          point = if is_flipped { Point { x: spot.y, y: spot.x } } else { spot }
          target = Gesture.idle.target_at(tonight, point)
          expect target == :stall(stall.post) or target is :post(_) | :walkway(_)
        }
      }
    }
  }
}
