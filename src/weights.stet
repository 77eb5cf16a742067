// The weights that are on a team's bridge: their total, and their order.
import ./access { Viewer }
import ./stage { Stage }
import ./state { State }

pub spec fn weight_of(state: State, viewer: Viewer, id: Str) -> Int {
  access.stored_stage(state, viewer, id)?.weight_kg else 0
}

pub fn total_kg(state: State, viewer: Viewer) -> Int {
  claim result == state.stages_on(viewer.team()).sum(id => weight_of(state, viewer, id))

  state.stages_on(viewer.team())
    .sum(id => access.stage_part(state, viewer, id, on => Int(on.weight_kg)))
}

// The ids of the stages whose weight is on, in the order that they were loaded.
pub fn load_order(state: State, viewer: Viewer) -> List<Text> {
  state.stages_on(viewer.team())
    .sorted_by(id => access.stage_part(state, viewer, id, Stage.load_rank))
}
