import test_tabs { BrowserTab, css }
import ../testing/builders { rect, thing }
import ../testing/pages { open_with }
import ../testing/rooms { corridor }

with test_tabs

fn path_of(tab: BrowserTab, selector: Str) -> Text { tab.attribute(css(selector), "d") else "" }

test "each side of the ridge is drawn in the colour of its own drain" {
  tab = open_with(corridor([thing(:channel, rect(40, 0, 0, 20), 49)]))
  expect path_of(tab, "path.ridges").starts_with("M24.5 0L24.5 1")
  expect path_of(tab, `.catchment[fill$=" 165)"]`).starts_with("M0 0h24v1")
  expect path_of(tab, `.catchment[fill$=" 85)"]`).contains("M25 0h15v1")
  expect path_of(tab, `.channel[stroke$=" 165)"]`) == "M0 0L0 20"
  expect path_of(tab, `.channel[stroke$=" 85)"]`) == "M40 0L40 20"
  expect tab.attribute(css(".catchments .swatch[style*='85)']"), "style") is not none
}

test "there's a contour at each 5 mm, as the key says" {
  tab = open_with(corridor([]))
  expect tab.is_visible("Contour, every 5 mm") and tab.count(css("path.contour")) == 7
  expect tab.count(css(`path.contour[d^="M15 0L15 1M15 1L15 2"]`)) == 1
}
