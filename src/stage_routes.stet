// The captain's routes for loading stages.
import error
import json { Json }
import server/http { Created, Reply, Request, Response, SignedIn }
import server/verbs { Verbs }
import ./access { Viewer }
import ./bridge { Stamp }
import ./stage { Correction, CriticalBeams, Stage, StageName, WeightKg }
import ./state { database, stamp, State }
import ./timetable { Brief }

pub fn add_routes(edit router: http.Router<Text>) {
  router.read("GET /stages", list)
  router.write("POST /stages", create)
  router.write("DELETE /stages/:id", delete)
}

// A correction can make a timetable, so main.stet adds it along with the other routes that can.
pub fn add_correction_route(edit router: http.Router<Text>) {
  router.write("PATCH /stages/:id", correct)
}

// A stage that has been loaded can't be loaded again, corrected or deleted.
pub fn refuse_if_loaded(stage: Stage) {
  if stage.loaded_at is not none {
    fail error.conflict("the stage is already loaded", code: "already_loaded")
  }
}

data StageView {
  id: Text,
  name: Text,
  critical_beams: CriticalBeams,
  weight_kg: WeightKg,
  loaded_at: Moment?,
  unloaded_at: Moment?,
}

StageView is Json { writes_null = true }

fn view_of(id: Str, stage: Stage) -> StageView {
  StageView {
    id,
    name: stage.name,
    critical_beams: stage.critical_beams,
    weight_kg: stage.weight_kg,
    loaded_at: stage.loaded_at,
    unloaded_at: stage.unloaded_at,
  }
}

data StageList { stages: List<StageView>, next: Text? }
StageList is Json { writes_null = true }

type PageSize = Int where 1 <= it <= 200
data Wanted is http.Query { from: Text = "", limit: PageSize = 50 }

fn list(caller: SignedIn<Text>, request: Request, wanted: Wanted) -> StageList {
  database.read(request, state => {
    viewer = access.viewer_for(caller)
    page = state.stages.all()
      .under(viewer.team())
      .page(wanted.from, wanted.limit, ((_, id), stored) => {
        view_of(id, try access.read_stage(viewer, stored))
      })

    StageList { stages: page.items, next: page.next }
  })
}

data NewStage is Json { name: StageName, critical_beams: CriticalBeams, weight_kg: WeightKg = 0 }

fn create(caller: SignedIn<Text>, request: Request, new: NewStage) -> Response {
  database.write(request, caller, (state, tx) => {
    id = tx.new_id()
    stage = Stage { name: new.name, critical_beams: new.critical_beams, weight_kg: new.weight_kg }
    access.add_stage(edit state, access.writer_for(tx), id, stage)
    Created(view_of(id, stage)).respond()
  })
}

fn correct(caller: SignedIn<Text>, request: Request, id: Str, correction: Correction) -> Response {
  database.write(request, caller, (state, tx) => {
    corrected = save_correction(edit state, access.writer_for(tx), id, correction, stamp(edit tx))
    http.json_of(200, view_of(id, corrected))
  })
}

fn save_correction(
  edit state: State,
  viewer: Viewer,
  id: Str,
  correction: Correction,
  at: Stamp,
) -> Stage {
  spec found = access.stored_stage(old state, viewer, id)
  claim succeeds
    == (found is some(was) and (was.loaded_at is none or was.corrected(correction) == was))
  claim if fails { identical(state, old state) }
  claim if succeeds {
    found?.corrected(correction) == result and access.stored_stage(state, viewer, id) == result
  }

  claim state.stages.differs_only_at((old state).stages, (viewer.team(), id))

  // No zero, check-in or known interference is lost.
  claim identical(state.bridges, (old state).bridges)
    or (identical(access.bridge(state, viewer).sensors, access.bridge(old state, viewer).sensors)
      and identical(access.bridge(state, viewer).survey, access.bridge(old state, viewer).survey))

  // A name or a weight never makes the sensors confirm again.
  claim if correction.critical_beams is none { identical(state.bridges, (old state).bridges) }

  // Nor does anything else but new beams for the timetable's own stage.
  claim if succeeds {
    if found?.critical_beams != result.critical_beams
        and access.bridge(old state, viewer).timetable?.brief is some(brief)
        and brief.stage == id {
      access.bridge(state, viewer).timetable is some(replaced)
        and replaced.id == at.new_id
        and replaced.brief == Brief { ..brief, critical_beams: result.critical_beams }
    } else {
      identical(state.bridges, (old state).bridges)
    }
  }

  stage = access.stage(state, viewer, id)
  corrected = stage.corrected(correction)
  if corrected == stage { return stage }  // Even a loaded stage accepts this.

  refuse_if_loaded(stage)
  access.save_stage(edit state, viewer, id, corrected)
  if corrected.critical_beams != stage.critical_beams {
    replan_if_current(edit state, viewer, id, corrected.critical_beams, at)
  }

  corrected
}

// If the timetable is this stage's, replaces it with one for these beams, in the same frame.
fn replan_if_current(
  edit state: State,
  viewer: Viewer,
  id: Str,
  critical_beams: CriticalBeams,
  at: Stamp,
) {
  var bridge = access.bridge(state, viewer)
  brief = bridge.timetable?.brief else return
  if brief.stage != id { return }
  bridge.plan(Brief { ..brief, critical_beams }, at)
  access.save_bridge(edit state, viewer, bridge)
}

fn delete(caller: SignedIn<Text>, request: Request, id: Str) -> Response {
  database.write(request, caller, (state, tx) => {
    viewer = access.writer_for(tx)
    refuse_if_loaded(access.stage(state, viewer, id))
    if access.bridge(state, viewer).current_stage() == id {
      fail error.conflict(
        "the timetable is this stage's, so plan another first",
        code: "stage_is_current",
      )
    }

    state.stages.remove((viewer.team(), id))
    http.empty(204)
  })
}
