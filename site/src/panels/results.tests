import test_tabs { css, wait }
import ../helpers { skip_evening }
import ../measuring { encloses, expect_in_view_and_apart, open_phone }
import ../rules/week { night_of }

test "the fundi is matched only if every meal is sold with no more cable" {
  monday = night_of(:monday)
  expect verdict(monday, Score { meals: 300, meters: each(87, 88) })
    == "Hongera! You've matched the fundi"
  expect verdict(monday, Score { meals: 300, meters: 89 }) == "Everybody ate"
  expect verdict(monday, Score { meals: 299, meters: 87 }) == "Some went home hungry"
}

test "long results open at the top, and Enter still goes back to the cables" with test_tabs {
  set_time_limit(120s)
  (width, height) = each((844, 390), (390, 664))
  (tab, screen) = open_phone(width, height)
  skip_evening(tab)
  wait(1s)
  dialog = tab.bounding_box(css("dialog"))
  expect encloses(screen, dialog)
  expect_in_view_and_apart(dialog, tab.bounding_boxes(css(".prize, dialog h2, .takings div")))
  tab.press("enter")
  expect tab.is_visible("Open the market")
}
