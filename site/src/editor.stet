// The plan that's being worked on, its history, and the floor that follows from it.
import storage
import extra/undo
import widgets/toasts
import ./drawing/layers { layers_of }
import ./examples { Example }
import ./rules/arranging
import ./rules/cutting { left_by_cutting }
import ./rules/findings { findings_of }
import ./rules/fixture { Fixture, Kind }
import ./rules/floor { Floor }
import ./rules/mesh { Mesh, solids_in }
import ./rules/plan { Plan, Refusal }
import ./rules/quantities { areas_of, mortar_for }
import ./rules/survey { Survey, blank_survey }
import ./words { refusal_text }

live saved = storage.slot("plan", Example.hall.plan(), on.outside_change: take_outside_change())
var history = undo.History<Plan>.new(max_steps: 200)

// A trial is a change that's shown, but isn't saved until it's kept. Any other change drops it.
pub type Reason = drag | search
data Trial { plan: Plan, reason: Reason }

var trial: Trial? = none
var selected_id: u32? = none

// A plan from the menu or a file, which is waiting for the tiler to agree to it.
var incoming: Plan? = none

pub live kept_plan = @saved.value
pub live is_asking_to_replace = @incoming is not none
pub live plan: Plan = @trial?.plan else @saved.value
pub live selected: Fixture? = @plan.fixtures.first_where(it => it.id == @selected_id)
pub live survey: Survey = @kept_plan.survey else blank_survey(@kept_plan.room)
pub live trial_reason: Reason? = @trial?.reason
pub live is_on_trial = @trial is not none
pub live is_saved_plan_unreadable = @saved.is_unreadable
pub live can_undo = @history.can_undo()
pub live can_redo = @history.can_redo()

// The mesh follows just these two, so it isn't made again while a drain or a door is dragged.
live room = @plan.room
live solids = solids_in(@plan.fixtures)
live mesh = Mesh(@room, @solids)

pub live floor = Floor.on_mesh(@plan, @mesh)
pub live findings = findings_of(@floor)
pub live leftovers = left_by_cutting(@floor, @findings)
pub live areas = areas_of(@floor)
pub live mortar = mortar_for(@floor)
pub live layers = layers_of(@floor)

// Undo would otherwise wipe out what another tab has just done.
fn take_outside_change() {
  @history.clear()
  @trial = none
}

pub fn select(id: u32?) { @selected_id = id }

// Makes `next` the plan, as one step that can be undone.
fn replace(next: Plan) {
  @trial = none
  if next == @saved.value { return }
  @history.record(@saved.value)
  @saved.set(next)
}

// Starts from another plan, but asks first if that would replace any of the tiler's own work.
pub fn offer(next: Plan) {
  @incoming = next
  if next == @kept_plan or Example.all.any(it => it.plan() == @kept_plan) { accept_offer() }
}

pub fn accept_offer() {
  next = @incoming.take() else return
  @selected_id = none
  replace(next)
}

pub fn decline_offer() { @incoming = none }

// Makes a change, or else tells the tiler why it can't be made.
pub fn change(make: fn(edit Plan) fails Refusal) {
  var next = copy @saved.value
  make(edit next) catch refusal {
    toasts.show(refusal_text(refusal), kind: :warning)
    return
  }

  replace(next)
}

// Changes one fixture, starting from how it's saved, since the one on show may be on trial. `make`
// gives none if there's no room for the change.
pub fn alter(id: u32, make: fn(Fixture) -> Fixture?) {
  // Another tab may just have removed it.
  fixture = copy (@saved.value.find(id) else return)
  change((edit plan) => plan.put(make(fixture) else fail Refusal.out_of_place(fixture.name)))
}

pub fn add(kind: Kind) {
  var added = @selected_id
  change((edit plan) => added = arranging.add_new(edit plan, kind))
  @selected_id = added
}

// A table that's just as it started is no survey at all.
pub fn set_survey(next: Survey) {
  change((edit plan) => plan.survey = if next == blank_survey(plan.room) { none } else { next })
}

pub fn remove_selected() {
  id = @selected_id else return
  change((edit plan) => plan.remove(id))
  @selected_id = none
}

pub fn try_out(next: Plan, reason: Reason) { @trial = Trial { plan: next, reason } }

pub fn keep_trial() { replace(@plan) }

pub fn drop_trial() { @trial = none }

// During a trial, Undo just takes that back.
pub fn undo() {
  var earlier = copy @saved.value
  if @trial is none and @history.undo(edit earlier) { @saved.set(earlier) }
  @trial = none
}

pub fn redo() {
  var later = copy @saved.value
  if @trial is none and @history.redo(edit later) { @saved.set(later) }
}
