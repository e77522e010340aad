import test_tabs { css }
import ../testing/builders { on_slab, plan_of, rect, thing }
import ../testing/pages { open_with }
import ../testing/rooms { exit_corridor }

with test_tabs

test "the picture shows the slab's high and its low, with contours between" {
  tab = open_with(on_slab([(0, 1008), (30, 980), (60, 1000)], 0, exit_corridor()))
  tab.click("Slab")
  expect tab.texts(css("figcaption")) == [
    "The slab lies from −8 mm to +20 mm. Blue is below zero and orange is above, with a contour every 2 mm.",
  ]
  expect tab.texts(css(".peak")) == ["+20 mm", "−8 mm"]
  expect (tab.attribute(css(".peak:nth-last-child(2)"), "transform") else "").starts_with(
    "translate(30 10)"
  )
  expect tab.count(css(`.band[fill$=" 245)"]`)) == 5 and tab.count(css(`.band[fill$=" 55)"]`)) == 10

  // The contour at +18 is 30 cm east of the top.
  expect tab.count(css(`.band-edge[d*="M33 0L33 1"]`)) == 1
}

test "with no readings it's level, and with no floor there's no picture" {
  tab = open_with(exit_corridor())
  tab.click("Slab")
  expect tab.texts(css("figcaption")) == ["The slab is level, at 0 mm."]
  expect tab.count(css(".band")) == 1 and tab.count(css(".peak")) == 0

  pool = open_with(plan_of(40, 20, [thing(:pool, rect(0, 0, 40, 20))]))
  pool.click("Slab")
  expect pool.count(css("figure")) == 0
}
