import test_tabs { css }
import ../rules/fixture { Level }
import ../rules/plan { Plan, Slopes }
import ../testing/builders { drain, on_slab, plan_of, rect, thing, with_slab_cut, with_slopes }
import ../testing/pages {
  enter, finding_rows, finding_titles, mortar, open_with, reasons, remedies, totals,
}
import ../testing/rooms {
  corridor, corridor_to_pool, exit_corridor, on_ridge, sauna, screened_pool, slight_step, touching,
}

with test_tabs

test "a sound floor shows its totals, and says that it drains" {
  tab = open_with(corridor([]))
  expect totals(tab) == ["8.0 m²", "384 litres", "28–68 mm"]
  expect tab.is_visible("It all drains, with no steep ground or steps")
  expect tab.count(css(".tag")) == 0
}

test "each drain is listed with its own area, which is also on the plan" {
  tab = open_with(corridor([thing(:channel, rect(40, 0, 0, 20), 49)]))
  expect tab.texts(css(".catchments td"))
    == ["Channel", "+40 mm", "4.9 m²", "Channel", "+49 mm", "3.1 m²"]
  expect tab.texts(css(".on-floor .figure")) == ["+40", "4.9 m²", "+49", "3.1 m²"]
}

test "a puddle is explained, and taken out of its drain's area" {
  tab = open_with(corridor_to_pool(35))
  expect tab.is_visible("1 thing to put right") and tab.is_visible("Puddle by Pool")
  expect reasons(tab) == [
    "Water from 2.1 m² collects here. To fall 1.0% to Channel, the floor would have to be at +70 mm, but Pool (+35) holds it down.",
  ]
  expect tab.texts(css(".catchments td"))
    == ["Channel", "+40 mm", "3.9 m²", "Puddles", "", "2.1 m²"]
  expect tab.texts(css(".tag")) == ["1 · puddle"]
  expect (tab.attribute(css("path.puddle"), "d") else "").contains("M20 5h10v1h-10z")
}

test "a puddle that only the slopes are to blame for says so" {
  plan = plan_of(14, 10, [drain(4, 4, 31), drain(4, 5, 34)])
  tab = open_with(with_slopes(Slopes { least: 30, most: 30 }, plan))
  expect remedies(tab) == ["Leave more room between the least slope and the limit."]
}

test "steep ground is shown with the two heights that force it" {
  tab = open_with(corridor_to_pool(160))
  expect tab.is_visible("Too steep over 6.0 m²")
  expect reasons(tab)
    == ["Pool (+160) is 3.00 m from Channel (+40). That forces 4.0%, and the limit is 2.5%."]
  expect remedies(tab)[0].contains("4.80 m apart, or within 75 mm of each other")
  expect tab.texts(css(".tag")) == ["1 · +160 to +40: 4.0%"]
  expect tab.attribute(css(".span"), "d") == "M30 0L0 0"
  tab.click("Select Channel")
  expect tab.attribute("Channel on the plan", "aria-pressed") == "true"
}

test "a slope that's barely over the limit doesn't read as the limit" {
  expect open_with(corridor_to_pool(116)).texts(css(".tag")) == ["1 · +116 to +40: 2.6%"]
}

test "two heights that are barely too close don't read as far enough apart" {
  // They're 1,996 mm apart over the floor.
  tab = open_with(plan_of(40, 20, [drain(5, 5), drain(24, 11, 90)]))
  expect reasons(tab)[0].contains("is 1.99 m from")
  expect remedies(tab)[0].contains("They'd have to be 2.00 m apart")
}

test "a step is measured from the door's own height" {
  tab = open_with(exit_corridor(40, exit: 66))
  expect tab.is_visible("Step of 14 mm at Exit") and tab.texts(css(".tag")) == ["1 · 14 mm step"]
  expect reasons(tab) == [
    "The door is fixed at +66 mm, but the floor has to be at +80 mm there, to fall 1.0% to Channel.",
  ]
}

test "a step that comes from a hump names the door that makes it" {
  tab = open_with(exit_corridor(depth: 10, channel: each(40, 30), others: [sauna(100)]))
  expect tab.is_visible("1 thing to put right") and tab.is_visible("Step of 8.6 mm at Exit")
  expect reasons(tab) == [
    "The door is fixed at +100 mm, but the floor has to be at +108.6 mm there, to fall 1.0% over the hump that Sauna (+100) makes.",
  ]
  expect remedies(tab)
    == ["Lower Sauna, or put a drain between the hump and the step. Select Sauna"]
  tab.click("Select Sauna")
  expect tab.attribute("Sauna on the plan", "aria-pressed") == "true"
  expect open_with(exit_corridor(depth: 10, others: [sauna(90)]))
    .is_visible("It all drains, with no steep ground or steps")
}

test "so does a puddle" {
  tab = open_with(exit_corridor(depth: 10, is_flush: true, others: [sauna(100)]))
  expect tab.is_visible("1 thing to put right") and tab.is_visible("Puddle by Exit")
  expect reasons(tab) == [
    "Water from 0.3 m² collects here. To fall 1.0% over the hump that Sauna (+100) makes, the floor would have to be at +109 mm, but Exit (+100) holds it down.",
  ]
  expect remedies(tab)
    == ["Lower Sauna, or put a drain between the hump and the puddle. Select Sauna"]
}

test "with no hump, the drain is to be lowered, unless it's as low as it can be" {
  (channel, exit, remedy) = each(
    (50, 100, "Bring a drain closer, or set it lower. Select Channel"),
    (30, 80, "Bring a drain closer. Select Channel"),
  )

  tab = open_with(exit_corridor(depth: 10, channel: channel, exit: exit))
  expect tab.is_visible("Step of 10 mm at Exit") and remedies(tab) == [remedy]
}

test "a step that a high pool forces says that they're too close, and offers the pool" {
  tab = open_with(corridor([
    thing(:door, rect(20, 0, 5, 0), 70), thing(:pool, rect(29, 0, 11, 20), 100),
  ]))
  expect finding_titles(tab) == ["Step of 20 mm at Door"]
  expect reasons(tab)[0].ends_with("because Pool (+100) is so close.")
  expect remedies(tab) == ["They need to be further apart. Select Pool"]
  expect mortar(tab) == "311 litres"
}

test "a step that's barely over the limit doesn't read as the limit" {
  tab = open_with(slight_step())
  expect tab.is_visible("Step of 2.4 mm at Door") and tab.texts(css(".tag")) == ["1 · 2.4 mm step"]
  expect reasons(tab)[0].contains("fixed at +75 mm, but the floor has to be at +77.4 mm there")
}

test "a block that touches a round pool at one point closes off the floor behind it" {
  tab = open_with(touching())
  expect tab.texts(css(".catchments td"))[..3] == ["Channel", "+40 mm", "3.9 m²"]
  expect tab.is_visible("Floor with no drain")
    and tab.is_visible("Water on 4.7 m² has no way to any drain.")
}

test "an empty room asks for a drain" {
  expect open_with(plan_of(40, 20, [])).is_visible("Water on 8.0 m² has no way to any drain.")
}

test "a room with no floor isn't praised" {
  tab = open_with(plan_of(40, 20, [thing(:pool, rect(0, 0, 40, 20))]))
  expect tab.is_visible("There's no floor left to lay")
}

test "slab that's to be cut is marked, and measured" {
  tab = open_with(with_slab_cut(on_ridge(exit_corridor())))
  expect finding_titles(tab) == ["Bed too thin"]
  expect reasons(tab) == [
    "There's less than the least bed over 0.8 m², with 3 litres of slab to cut out. The deepest cut is 7 mm, at 3.0 m from the west wall, 1.0 m from the north wall.",
  ]
  expect remedies(tab) == ["Cut the slab back before the bed is laid."]
  expect totals(tab) == ["12.0 m²", "619 litres", "25–88 mm"]
  expect tab.texts(css(".tag")) == ["1 · cut 7 mm"]
  expect (tab.attribute(css("path.thin"), "d") else "").contains("M28 5h3v1h-3z")
}

fn bedded_channel(level: Level) -> Plan { on_slab([], 40, corridor([], width: 60, channel: level)) }

test "a thin bed names the fixed height that holds the floor down" {
  tab = open_with(bedded_channel(40))
  expect reasons(tab) == [
    "There's less than the least bed over 0.9 m², with 6 litres of slab to cut out. The deepest cut is 12 mm, at the west wall, 1.0 m from the north wall.",
  ]
  expect remedies(tab) == [
    "Channel (+40) holds the floor down there. Cut the slab back, or raise Channel. Select Channel",
  ]
  expect mortar(tab) == "772 litres"
  tab.click("Select Channel")
  enter(tab, "Grate height", "52")
  expect finding_rows(tab) == [] and mortar(tab) == "840 litres"
  expect tab.attribute(css("path.thin"), "d") == ""
}

test "a slab that's too high under a ramp leaves the ramp's own finding as it was" {
  plan = exit_corridor(20, is_flush: true)
  ramp = finding_rows(open_with(plan))
  tab = open_with(on_slab([(0, 950)], 20, plan))
  expect finding_titles(tab) == ["Too steep over 4.0 m²", "Bed too thin"]
  expect finding_rows(tab)[..1] == ramp
  expect reasons(tab)[1]
    == "There's less than the least bed over 2.7 m², with 59 litres of slab to cut out. The deepest cut is 42 mm, at the west wall, 1.0 m from the north wall."
  expect totals(tab) == ["4.0 m²", "91 litres", "20–38 mm"]
}

test "a step that comes from a ridge in the slab gives its place, and spares the drain" {
  tab = open_with(on_ridge(exit_corridor()))
  expect finding_titles(tab) == ["Step of 5.7 mm at Exit"]
  expect reasons(tab) == [
    "The door is fixed at +100 mm, but the floor has to be at +105.7 mm there, to fall 1.0% over the hump that the slab makes at 3.0 m from the west wall, 1.1 m from the north wall.",
  ]
  expect remedies(tab) == ["Cut the slab back there, or put a drain between the hump and the step."]
  expect mortar(tab) == "654 litres"
}

test "so does a puddle behind that ridge" {
  tab = open_with(on_ridge(exit_corridor(is_flush: true)))
  expect finding_titles(tab) == ["Puddle by Exit"]
  expect reasons(tab) == [
    "Water from 0.5 m² collects here. To fall 1.0% over the hump that the slab makes at 3.0 m from the west wall, 1.1 m from the north wall, the floor would have to be at +106 mm, but Exit (+100) holds it down.",
  ]
  expect remedies(tab)
    == ["Cut the slab back there, or put a drain between the hump and the puddle."]
}

test "the advice ends with what cutting alone would leave, on the sheet too" {
  (is_flush, title, remedy) = each(
    (
      false,
      "Step of 10.7 mm at Exit",
      "Cut the slab back there, or put a drain between the hump and the step. Cutting alone would leave a step of 5 mm.",
    ),
    (
      true,
      "Puddle by Exit",
      "Cut the slab back there, or put a drain between the hump and the puddle. Cutting alone would leave a puddle.",
    ),
  )

  tab = open_with(on_ridge(exit_corridor(exit: 95, is_flush: is_flush)))
  for screen in ["Plan", "Setting-out sheet"] {
    tab.click(screen)
    expect finding_titles(tab) == [title] and remedies(tab) == [remedy]
    expect reasons(tab)[0].contains("the hump that the slab makes")
  }
}

test "it doesn't if cutting would leave only the 2 mm that's allowed" {
  tab = open_with(on_ridge(exit_corridor(exit: 98)))
  expect finding_titles(tab) == ["Step of 7.7 mm at Exit"]
  expect remedies(tab) == ["Cut the slab back there, or put a drain between the hump and the step."]
}

test "a pool that's hidden behind a block doesn't hold the floor down as it rises for its bed" {
  tab = open_with(on_slab([(20, 1000), (40, 930)], 25, screened_pool(60, 30)))
  expect finding_rows(tab) == [] and mortar(tab) == "439 litres"
  tab.click("Setting-out sheet")
  expect tab.texts(css(".wall h3"))[3].starts_with("Block, west face")
  expect tab.texts(css(".wall:nth-of-type(4) td:nth-child(2)")) == List.filled(4, "+107")
}

test "if the slab by that pool is cut instead, that's the one finding, and its picture says so" {
  tab = open_with(on_slab([(20, 1000), (40, 930)], 25, screened_pool(60, 30)))
  tab.click("Slab")
  expect not tab.has_text(css("figcaption"), "Purple")
  tab.click("Cut the slab instead of raising the floor")
  expect finding_titles(tab) == ["Bed too thin"]
  expect reasons(tab)[0].contains("with 44 litres of slab to cut out. The deepest cut is 27 mm,")
  expect mortar(tab) == "410 litres"
  expect tab.texts(css("figcaption"))[0].ends_with("Purple is to be cut.")
}
