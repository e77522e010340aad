// Puts each finding into words: what's wrong, what forces it, and what would put it right.
import ./rules/findings { Finding }
import ./rules/fixture { Fixture }
import ./rules/holdups { Holdup }
import ./rules/plan { Slopes }
import ./rules/puddles { Puddle }
import ./rules/steep_ground { Steep }
import ./rules/steps { Step }
import ./rules/thin { Thin }
import ./rules/units { microns_per_mm }
import ./words { area_text, cut_text, fine_mm, percent, place_text }

pub type Fault = puddle | steep | step | thin

// `subject` is the id of the fixture that's most worth changing.
pub data Advice { fault: Fault, title: Text, reason: Text, remedy: Text, subject: u32? }

// `left` is what would be left of the finding if the slab were cut.
pub fn advice_on(finding: Finding, slopes: Slopes, left: Finding? = none) -> Advice {
  var advice = match finding {
    :puddle(puddle) => on_puddle(puddle, slopes)
    :steep(steep) => on_steep(steep, slopes)
    :step(step) => on_step(step, slopes)
    :thin(thin) => on_thin(thin)
  }

  match left {
    some(:step(step)) =>
      advice.remedy += " Cutting alone would leave a step of {fine_mm(step.rise)}."
    some(:puddle(_)) => advice.remedy += " Cutting alone would leave a puddle."
    else => {}
  }

  advice
}

fn with_level(fixture: Fixture) -> Text { "{fixture.name} (+{fixture.level})" }

type Hundredths = Decimal(2)

// It's rounded down, so that a distance that's too short never reads as one that's long enough.
fn distance_text(mm: Int) -> Text { "{Hundredths.units(mm / 10)} m" }

fn on_puddle(puddle: Puddle, slopes: Slopes) -> Advice {
  area = area_text(puddle.area)
  hold = puddle.hold else return Advice {
    fault: :puddle,
    title: "Floor with no drain",
    reason: "Water on {area} has no way to any drain.",
    remedy: "Add a round drain or a channel there.",
    subject: none,
  }

  needed = hold.needed.ceil_div(microns_per_mm)
  (remedy, subject) = if hold.is_at_edge or hold.holdup is :slab(_) {
    remedy_for(hold.holdup, hold.drain, hold.holder, :puddle)
  } else {
    ("Leave more room between the least slope and the limit.", none)
  }

  Advice {
    fault: :puddle,
    title: "Puddle by {hold.holder.name}",
    reason: "Water from {area} collects here. To {fall_text(hold.holdup, hold.drain, slopes)}, "
      + "the floor would have to be at +{needed} mm, but {with_level(hold.holder)} holds it down.",
    remedy,
    subject,
  }
}

fn fall_text(holdup: Holdup, drain: Fixture, slopes: Slopes) -> Text {
  match holdup {
    :slab(hump) if hump.is_behind =>
      "fall {percent(slopes.least)} over the hump that the slab makes at {place_text(hump.place)}"
    :slab(hump) => "leave the least bed over the slab at {place_text(hump.place)}"
    :hump(maker) => "fall {percent(slopes.least)} over the hump that {with_level(maker)} makes"
    :drain(_) => "fall {percent(slopes.least)} to {drain.name}"
  }
}

// What to do about the fault at a door or an edge, and the id of the fixture to change. If that
// door or edge makes the hump itself, lowering it would leave it as far under the floor as it is.
fn remedy_for(holdup: Holdup, drain: Fixture, edge: Fixture, fault: Fault) -> (Text, u32?) {
  between = "a drain between the hump and the {fault.name}"
  match holdup {
    :slab(hump) if not hump.is_behind and edge.holds(hump.place) =>
      ("Cut the slab back there.", none)
    :slab(_) => ("Cut the slab back there, or put {between}.", none)
    :hump(maker) if maker.id == edge.id => ("Put {between}.", maker.id)
    :hump(maker) => ("Lower {maker.name}, or put {between}.", maker.id)
    :drain(true) => ("Bring a drain closer, or set it lower.", drain.id)
    :drain(false) => ("Bring a drain closer.", drain.id)
  }
}

fn on_steep(steep: Steep, slopes: Slopes) -> Advice {
  Steep { high, low, run, .. } = steep
  drop = high.level - low.level
  enough_cm = (drop * 100).ceil_div(slopes.most)
  Advice {
    fault: :steep,
    title: "Too steep over {area_text(steep.area)}",
    reason: "{with_level(high)} is {distance_text(run)} from {with_level(low)}. "
      + "That forces {percent(steep.slope())}, and the limit is {percent(slopes.most)}.",
    remedy: "They'd have to be {distance_text(enough_cm * 10)} apart, "
      + "or within {steep.allowed_drop(slopes.most)} mm of each other in height.",
    subject: if high.kind.is_drain and not low.kind.is_drain { high.id } else { low.id },
  }
}

fn on_step(step: Step, slopes: Slopes) -> Advice {
  arrival = fine_mm(step.door.level * microns_per_mm + step.rise)
  (why, (remedy, subject)) = match step.holdup {
    some(holdup) => (
      "to {fall_text(holdup, step.cause, slopes)}",
      remedy_for(holdup, step.cause, step.door, :step),
    )
    none => (
      "because {with_level(step.cause)} is so close",
      ("They need to be further apart.", some(step.cause.id)),
    )
  }

  Advice {
    fault: :step,
    title: "Step of {fine_mm(step.rise)} at {step.door.name}",
    reason: "The door is fixed at +{step.door.level} mm, but the floor has to be at +{arrival} there, {why}.",
    remedy,
    subject,
  }
}

fn on_thin(thin: Thin) -> Advice {
  litres = if thin.litres == 1 { "1 litre" } else { "{thin.litres.with_commas()} litres" }
  Advice {
    fault: :thin,
    title: "Bed too thin",
    reason: "There's less than the least bed over {area_text(thin.area)}, with {litres} of slab to cut out. "
      + "The deepest cut is {cut_text(thin.deepest)}, at {place_text(thin.place)}.",
    remedy: match thin.holder {
      some(it) =>
        "{with_level(it)} holds the floor down there. Cut the slab back, or raise {it.name}."
      none => "Cut the slab back before the bed is laid."
    },
    subject: thin.holder?.id,
  }
}
