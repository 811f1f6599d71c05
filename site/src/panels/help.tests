import test_tabs { css, open_tab }

with test_tabs

test "the instructions open and close" {
  tab = open_tab("/")
  tab.click("How to play")
  expect tab.is_visible("Got it")
  tab.press("escape")
  expect not tab.is_visible("Got it")
}

test "the fundi chalks a route only for the night that's asked about" {
  tab = open_tab("/")
  tab.click("Ask for a hint")
  chalk = tab.attribute(css(".chalk"), "d") else ""
  expect chalk.split('M').list().size == 7 and chalk.contains("M496 206L624 206")
  tab.click(css(".day", text: "Tue"))
  expect tab.count(css(".chalk")) == 0
}
