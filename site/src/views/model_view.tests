import test_tabs { BrowserTab, css, wait }
import ../testing/pages { enter, open_with }
import ../testing/rooms { corridor_to_pool }

with test_tabs

// How much more red than blue the floor is, a little above the middle of the picture.
fn warmth(tab: BrowserTab) -> Int {
  wait(100ms)
  box = tab.bounding_box(css("#model"))
  color = tab.color_at(css("#model"), box.width / 2.0, box.height * 0.4)
  Int(color.r) - Int(color.b)
}

test "the model is painted again when a height is changed" {
  tab = open_with(corridor_to_pool(70))
  tab.click("3D")
  expect warmth(tab) < 0
  tab.click(css(".pin", text: "Pool +70"))
  enter(tab, "Edge height", "120")
  expect warmth(tab) > 80 and tab.texts(css(".pin")) == ["Channel +40", "Pool +120"]
}

test "dragging turns the model round, with its pins" {
  tab = open_with(corridor_to_pool(70))
  tab.click("3D")
  wait(100ms)
  before = tab.bounding_boxes(css(".pin"))
  tab.point_at(css("#model"), 100.0, 20.0)
  tab.pointer_down()
  tab.point_at(css("#model"), 550.0, 20.0)
  tab.pointer_up()
  after = tab.bounding_boxes(css(".pin"))
  expect before[0].x < before[1].x and after[0].x > after[1].x
}
