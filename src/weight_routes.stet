// Putting weights on and taking them off, what's on the bridge, and the record of each load.
import error
import json { Json }
import server/http { Request, Response, SignedIn }
import server/verbs { Verbs }
import ./access { Viewer }
import ./readiness
import ./record { Record }
import ./stage { Stage }
import ./stage_routes { refuse_if_loaded }
import ./state { database, State }
import ./weights

pub fn add_routes(edit router: http.Router<Text>) {
  router.write("POST /stages/:id/load", load)
  router.write("POST /stages/:id/unload", unload)
  router.read("GET /bridge", show_weights)
  router.read("GET /stages/:id/record", show_record)
}

// Readiness is tested in the same change, since it may have been lost since the captain looked.
fn load(caller: SignedIn<Text>, request: Request, id: Str) -> Response {
  database.write(request, caller, (state, tx) => {
    load_id = tx.new_id()
    viewer = access.writer_for(tx)
    stage = access.stage(state, viewer, id)
    refuse_if_loaded(stage)
    bridge = access.bridge(state, viewer)
    if not readiness.is_ready(bridge, id, stage.critical_beams, tx.now) {
      fail error.conflict("the stage isn't ready", code: "not_ready")
    }

    access.save_stage(edit state, viewer, id, Stage { ..stage, loaded_at: tx.now, load_id })
    total_kg = weights.total_kg(state, viewer)
    access.add_record(edit state, viewer, id, Record(bridge, total_kg, tx.now))
    http.empty(204)
  })
}

fn unload(caller: SignedIn<Text>, request: Request, id: Str) -> Response {
  database.write(request, caller, (state, tx) => {
    tx.allow_when_full()
    take_off(edit state, access.writer_for(tx), id, tx.now)
    http.empty(204)
  })
}

fn take_off(edit state: State, viewer: Viewer, id: Str, now: Moment) {
  // A team's weight that's on can always be unloaded, and no other comes off with it.
  claim succeeds
    == ((old state).carries(viewer.team(), id)
      and (old state).stages.row((viewer.team(), id))?.owner == viewer.team())
  claim if succeeds { not state.carries(viewer.team(), id) }
  claim state.stages.differs_only_at((old state).stages, (viewer.team(), id))

  stage = access.stage(state, viewer, id)
  if not stage.is_on() {
    fail error.conflict("the stage's weight isn't on", code: "not_loaded")
  }

  access.save_stage(edit state, viewer, id, Stage { ..stage, unloaded_at: now })
}

pub data Weights is Json { total_kg: Size, stages: List<Text> }

fn show_weights(caller: SignedIn<Text>, request: Request) -> Weights {
  database.read(request, state => weights_for(state, access.viewer_for(caller)))
}

pub fn weights_for(state: State, viewer: Viewer) -> Weights {
  claim every id: Text { result.stages.has(id) == state.carries(viewer.team(), id) }
  claim every i, id in result.stages { not result.stages[..i].has(id) }
  claim result.total_kg == result.stages.sum(id => weights.weight_of(state, viewer, id))

  Weights { total_kg: weights.total_kg(state, viewer), stages: weights.load_order(state, viewer) }
}

fn show_record(caller: SignedIn<Text>, request: Request, id: Str) -> Record {
  database.read(request, state => access.record(state, access.viewer_for(caller), id))
}
