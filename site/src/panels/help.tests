import test_tabs { css, open_tab, wait }
import ../measuring { encloses }

with test_tabs

test "the instructions open and close" {
  tab = open_tab("/")
  tab.click("How to play")
  expect tab.is_visible("Got it")
  expect tab.has_text(css("dialog"), "forecast") and tab.has_text(css("dialog"), "Next dim lamp")
  expect tab.has_text(css("dialog"), "press “Connect”")
  tab.press("escape")
  expect not tab.is_visible("Got it")
}

test "the fundi chalks a route only for the night that's asked about" {
  tab = open_tab("/")
  tab.click("Ask for a hint")
  chalk = tab.attribute(css(".chalk"), "d") else ""
  expect chalk.split('M').list().size == 7 and chalk.contains("M496 206L624 206")
  tab.click(css(".day", text: "Tue"))
  expect tab.count(css(".chalk")) == 0
}

test "an evening hides the chalk and the walkways' lengths, and the hint is still on after it" {
  tab = open_tab("/")
  tab.click("Ask for a hint")
  lengths = tab.texts(css(".distance"))
  expect lengths.size == 53 and tab.count(css(".chalk")) == 1
  tab.click("Open the market")
  expect tab.count(css(".chalk, .distance")) == 0
  tab.click("Stop")
  expect tab.texts(css(".distance")) == lengths and tab.count(css(".chalk")) == 1
  tab.click("Ask for a hint")
  expect tab.texts(css(".distance")) == lengths and tab.count(css(".chalk")) == 0
}

test "each chalked walkway's length is on a plate that covers the chalk, either way up" {
  tab = open_tab("/")
  tab.resize(each(1366, 390), 844)
  wait(100ms)
  tab.click(css(".day", text: "Fri"))
  expect tab.count(css(".plate")) == 0
  tab.click("Ask for a hint")

  // Friday's route is 18 walkways, and 278 m. What comes after the chalk is drawn over it.
  figures = css(".plate + .distance")
  plates = tab.bounding_boxes(css(".chalk ~ g .plate"))
  expect plates.size == 18
  expect tab.texts(figures).filter_map(text => text.cut('m').0.to_int()).sum() == 278
  for i, box in tab.bounding_boxes(figures) { expect encloses(plates[i], box) }
}
