import test_tabs { css }
import ../testing/builders { rect, thing }
import ../testing/pages { floor_area, open_with }
import ../testing/rooms { corridor }

with test_tabs

test "pools, doors and blocks are drawn in their places, with their heights" {
  pool = thing(:pool, rect(30, 2, 10, 18), 75)
  tab = open_with(corridor([
    pool,
    thing(:door, rect(12, 20, 9, 0), 62),
    thing(:block, rect(10, 3, 8, 5)),
  ]))
  place = ["x", "y", "width", "height"]
  expect place.map(it => tab.attribute(css(".coping"), it)?.to_float()) == [30.0, 2.0, 10.0, 18.0]
  expect place.map(it => tab.attribute(css(".block"), it)?.to_float()) == [10.0, 3.0, 8.0, 5.0]
  expect (tab.attribute(css(".sill"), "d") else "").starts_with("M12 20L21 20")
  expect tab.texts(css(".on-water .figure")) == ["edge +75"]
    and tab.texts(css(".outside")) == ["Door +62"]

  // That's 8 m², less 1.8 for the pool and 0.4 for the block.
  expect floor_area(tab) == "5.8 m²"
}
