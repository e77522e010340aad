import test_tabs { BrowserTab, css, wait }
import ../examples { Example }
import ../rules/fixture { Fixture }
import ../testing/builders { drain, on_slab, plan_of, rect, thing, with_slab_cut }
import ../testing/pages { finding_titles, mortar, open_with, saved_plan }
import ../testing/rooms { corridor, corridor_to_pool, exit_corridor, hopeless, low_channels }

with test_tabs

const raise = "Raise the low heights"

test "a channel rises until the slope to the door is within the limit" {
  (width, level, litres) = each((20, 50, 252), (23, 43, 273))
  tab = open_with(exit_corridor(width))
  tab.click(raise)
  expect tab.is_visible("Raised Channel from +40 to +{level}.")
  expect finding_titles(tab) == []
    and not tab.is_visible(raise)
    and mortar(tab) == "{litres} litres"
}

test "the gallery needs just one drain raised, which survives a reload" {
  var plan = Example.gallery.plan()
  tab = open_with(plan)
  tab.click(raise)
  expect tab.is_visible("Raised Drain D from +45 to +55.")
  tab.reload()
  plan.put(Fixture { ..plan.fixtures[3], level: 55 })
  expect saved_plan(tab) == plan and finding_titles(tab) == [] and mortar(tab) == "1,226 litres"
}

test "a puddle and a step have nothing to raise" {
  tab = open_with(Example.hall.plan())
  expect finding_titles(tab).map(it => Text(it.cut(' ').0)) == ["Puddle", "Step"]
  expect not tab.is_visible(raise)
}

test "a channel rises by the deepest cut, unless the slab is to be cut anyway" {
  plan = on_slab([], 40, corridor([], width: 60))
  tab = open_with(plan)
  tab.click(raise)
  expect tab.is_visible("Raised Channel from +40 to +52.")
  expect finding_titles(tab) == [] and mortar(tab) == "840 litres"

  cut = open_with(with_slab_cut(plan))
  expect finding_titles(cut) == ["Bed too thin"] and not cut.is_visible(raise)
}

test "two findings don't add up, and a step that comes of the press is listed" {
  tab = open_with(on_slab([(0, 950)], 25, exit_corridor(20)))
  tab.click(raise)
  expect tab.is_visible("Raised Channel from +40 to +87.")
  expect finding_titles(tab) == ["Step of 7 mm at Exit"]
  expect not tab.is_visible(raise) and mortar(tab) == "140 litres"
}

test "one press raises two channels, and one Undo takes both back" {
  tab = open_with(low_channels())
  tab.click(raise)
  expect tab.is_visible("Raised West from +40 to +47. Raised East from +45 to +57.")
  expect finding_titles(tab) == [] and mortar(tab) == "475 litres"
  tab.click("Undo")
  expect saved_plan(tab) == low_channels() and tab.is_disabled("Undo")
  expect finding_titles(tab) == ["Bed too thin", "Bed too thin"] and mortar(tab) == "420 litres"
}

test "a finding that one press makes can be put right by the next" {
  channels = [0, 10].map(x => thing(:channel, rect(x, 0, 0, 10)))
  tab = open_with(on_slab([(0, 950), (1, 1000)], 25, plan_of(20, 10, channels)))
  tab.click(raise)
  expect saved_plan(tab).fixtures.map(it => it.level) == [87, 40]
  expect tab.count(css(".finding-steep")) == 1
  tab.click(raise)
  expect saved_plan(tab).fixtures.map(it => it.level) == [87, 62] and finding_titles(tab) == []
}

test "there's no button if only a pool is too low" {
  pool = thing(:pool, rect(10, 0, 10, 10), 40)
  tab = open_with(plan_of(20, 10, [thing(:channel, rect(0, 0, 0, 10), 120), pool]))
  expect tab.count(css(".finding-steep")) == 1 and not tab.is_visible(raise)
}

test "there's none on the sheet" {
  tab = open_with(corridor_to_pool(160))
  expect tab.is_visible(raise)
  tab.click("Setting-out sheet")
  expect tab.count(css(".finding-steep")) == 1 and not tab.is_visible(raise)
}

test "it can't be pressed while the search is moving the drains" {
  tab = open_with(hopeless())
  tab.click("Find better places for the drains")
  wait(200ms)
  expect tab.is_disabled(raise)
  tab.click("Stop looking")
  expect not tab.is_disabled(raise)
}

test "the keyboard can undo a press, though the button has gone" {
  tab = open_with(low_channels())
  tab.press_in(raise, "enter")
  expect not tab.is_visible(raise)
  tab.press("control+z")
  expect saved_plan(tab) == low_channels()
}

test "one press too many doesn't start the search" {
  tab = open_with(on_slab([(0, 950)], 25, exit_corridor(20)))
  search = tab.bounding_box("Find better places for the drains")
  tab.click(raise)
  expect tab.bounding_box("Find better places for the drains") == search
}

test "the message for a plan that's full of drains fits on a phone" {
  set_time_limit(120s)
  drains = List.filled_by(60, i => drain(2 + i % 10 * 4, 2 + i / 10 * 4))
  tab = open_with(on_slab([], 29, plan_of(40, 24, drains)))
  tab.resize(360, 740)
  tab.click(raise)
  wait(10s)
  message = css("[data-kind=success]")
  expect tab.has_text(message, List.filled(60, "Raised Round drain from +40 to +41.").join(" "))
  place = tab.bounding_box(message)
  expect place.y >= 0.0 and place.y + place.height <= 740.0
}
