// What's on the bridge, and how things stood when each weight went on.
import json { Json }
import server/http { Request, SignedIn }
import server/verbs { Verbs }
import ./access { Viewer }
import ./record { Record }
import ./state { database, State }

pub fn add_routes(edit router: http.Router<Text>) {
  router.read("GET /bridge", show_weights)
  router.read("GET /stages/:id/record", show_record)
}

pub data Weights is Json { total_kg: Size, stages: List<Text> }

fn show_weights(caller: SignedIn<Text>, request: Request) -> Weights {
  database.read(request, state => weights_for(state, access.viewer_for(caller)))
}

pub fn weights_for(state: State, viewer: Viewer) -> Weights {
  claim every id: Text { result.stages.has(id) == state.carries(viewer.team(), id) }
  claim every i, id in result.stages { not result.stages[..i].has(id) }
  claim result.total_kg == result.stages.sum(id => access.weight_of(state, viewer, id))

  Weights { total_kg: access.total_kg(state, viewer), stages: access.load_order(state, viewer) }
}

fn show_record(caller: SignedIn<Text>, request: Request, id: Str) -> Record {
  database.read(request, state => access.record(state, access.viewer_for(caller), id))
}
