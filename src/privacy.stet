// Proves that what a team is shown doesn't depend on another team's data. Nothing calls this code.
import error
import server/private_rows { Private }
import ./access { Viewer }
import ./bridge { Bridge }
import ./readiness_routes { Report }
import ./record { Record }
import ./sensor_routes { SensorList }
import ./stage { Stage }
import ./state { State }
import ./timetable_routes { TimetableView }

// Add a case for each new GET. `GET /stages` and `GET /bridge` are left out, since a proof can't
// tell that a walk finds the same rows in a table that has changed.
pub type Get = sensors | timetable | readiness(stage_id: Text) | record(stage_id: Text)

type Outcome =
  | sensors(SensorList)
  | timetable(TimetableView)
  | report(Report)
  | record(Record)
  | refused(error.Error)

fn outcome_of(state: State, viewer: Viewer, get: Get, now: Moment) -> Outcome {
  match get {
    :sensors => :sensors(sensor_routes.list_for(state, viewer, now))
    :timetable =>
      :timetable(timetable_routes.view_for(state, viewer) catch e { return :refused(e) })
    :readiness(id) =>
      :report(readiness_routes.report_for(state, viewer, id, now) catch e { return :refused(e) })
    :record(id) => :record(access.record(state, viewer, id) catch e { return :refused(e) })
  }
}

// A row that's none is removed.
pub type Edit =
  | bridge(Private<Bridge>?)
  | stage(id: Text, row: Private<Stage>?)
  | record(id: Text, row: Private<Record>?)

pub fn another_team_changes_no_reply(
  edit state: State,
  viewer: Viewer,
  get: Get,
  now: Moment,
  team: Text,
  take change: Edit,
) -> ProofOnly<Bool> fails nothing {
  claim result

  if team == viewer.team() { return proof_only(true) }
  before = outcome_of(state, viewer, get, now)
  match take change {
    :bridge(some(row)) => state.bridges.put(team, row)
    :bridge(none) => state.bridges.remove(team)
    :stage(id, some(row)) => state.stages.put((team, id), row)
    :stage(id, none) => state.stages.remove((team, id))
    :record(id, some(row)) => state.records.put((team, id), row)
    :record(id, none) => state.records.remove((team, id))
  }

  after = outcome_of(state, viewer, get, now)
  proof_only(identical(before, after))
}
