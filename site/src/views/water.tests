import test_tabs { css }
import ../testing/builders { drain, on_slab, plan_of, rect, thing, with_slab_cut }
import ../testing/pages { enter, open_with, point_to, tab_to }
import ../testing/rooms { corridor, corridor_to_pool, exit_corridor }
import ../words { metres }

with test_tabs

test "pointing at the floor reads its height and slope, and traces its water" {
  tab = open_with(corridor_to_pool(35))
  point_to(tab, 5, 7)
  expect tab.texts(css(".readout"))
    == ["0.5 m east, 0.7 m south · +45 mm · falls 1.0% · runs to Channel · slab 0 mm · bed 33 mm"]
  expect tab.attribute(css(".trickle"), "d") == "M5 7L4 7L3 7L2 7L1 7L0 7"
  point_to(tab, 26, 7)
  expect tab.texts(css(".readout"))
    == ["2.6 m east, 0.7 m south · +45 mm · falls 2.5% · ends in a puddle · slab 0 mm · bed 33 mm"]
  point_to(tab, 35, 7)
  expect tab.count(css(".trickle")) == 0
}

test "it also reads the slab, and the bed's depth or the cut" {
  tab = open_with(with_slab_cut(on_slab([(20, 1008), (30, 960), (40, 1000)], 25, exit_corridor())))
  for (x, ending) in [
    (10, "+50 mm · falls 1.0% · runs to Channel · slab −8 mm · bed 46 mm"),
    (29, "+69 mm · falls 1.0% · runs to Channel · slab +35 mm · cut 4 mm"),
    (30, "+70 mm · falls 1.0% · runs to Channel · slab +40 mm · cut 7 mm"),
  ] {
    point_to(tab, x, 7)
    expect tab.texts(css(".readout")) == ["{metres(x)} east, 0.7 m south · {ending}"]
  }
}

test "the floor can be read with the arrow keys, starting from its middle" {
  tab = open_with(corridor([]))
  tab.focus("Run the water")
  tab_to(tab, "The floor")
  tab.press("left")
  expect tab.texts(css(".readout"))
    == ["2.0 m east, 1.0 m south · +60 mm · falls 1.0% · runs to Channel · slab 0 mm · bed 48 mm"]
  tab.press("shift+left")
  tab.press("up")
  expect tab.texts(css(".readout"))
    == ["1.5 m east, 0.9 m south · +55 mm · falls 1.0% · runs to Channel · slab 0 mm · bed 43 mm"]
  tab.press("tab")
  expect tab.count(css(".trickle")) == 0
}

test "the keys read what the pointer does, and step over a pool but not out of the room" {
  set_time_limit(5m)
  tab = open_with(plan_of(40, 20, [drain(3, 3), thing(:pool, rect(14, 6, 10, 8), 45)]))
  walk = [
    ("up", 20, 6), ("shift+up", 20, 1), ("shift+up", 20, 0), ("up", 20, 0), ("shift+down", 20, 5),
    ("shift+down", 20, 14), ("down", 20, 15), ("shift+right", 25, 15), ("left", 24, 15),
  ]

  tab.focus("Run the water")
  tab_to(tab, "The floor")
  var by_keys = List<(List<Text>, Text?)>()
  for (key, x, y) in walk {
    tab.press(key)
    expect tab.has_text(css(".readout"), "{metres(x)} east, {metres(y)} south")
    by_keys.push((tab.texts(css(".readout")), tab.attribute(css(".trickle"), "d")))
  }

  // The pool's own outline takes the pointer along its edge.
  for i, (_, x, y) in walk {
    if y == 6 or y == 14 { continue }
    point_to(tab, x, y)
    expect by_keys[i] == (tab.texts(css(".readout")), tab.attribute(css(".trickle"), "d"))
  }
}

test "the readout goes when the room shrinks from under it" {
  tab = open_with(corridor([]))
  tab.finger_down(css("#plan"), 35.0, 7.0)
  tab.finger_up()
  expect tab.count(css(".trickle")) == 1
  enter(tab, "Room width", "2")
  expect tab.count(css(".trickle")) == 0 and tab.is_visible("Channel on the plan")
}

test "running water takes the place of the arrows" {
  tab = open_with(corridor([]))
  tab.click("Run the water")
  expect tab.count(css(".drops")) == 3 and tab.count(css(".arrows")) == 0
  expect tab.count(css(`.drops[d*="M5 2L4 2L3 2L2 2L1 2L0 2"]`)) == 1
  tab.click("Run the water")
  expect tab.count(css(".drops")) == 0 and tab.count(css(".arrows")) == 1
}
