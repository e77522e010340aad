// The plan that's being worked on, and the floor that follows from it.
import ./drawing/layers { layers_of }
import ./examples { Example }
import ./rules/findings { findings_of }
import ./rules/floor { Floor }
import ./rules/mesh { Mesh }
import ./rules/quantities { areas_of, mortar_for }

pub var plan = Example.hall.plan()

// The mesh follows just these two, so it isn't made again while a drain or a door is dragged.
live room = @plan.room
live solids = @plan.fixtures.filter(it => it.kind.is_solid)
live mesh = Mesh(@room, @solids)

pub live floor = Floor.on_mesh(@plan, @mesh)
pub live findings = findings_of(@floor)
pub live areas = areas_of(@floor)
pub live mortar = mortar_for(@floor.surface, @plan.job)
pub live layers = layers_of(@floor)
