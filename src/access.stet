// Who may do what. Handlers look inside rows only through these functions, and don't test the
// caller themselves.
//
// An account is a team, which may do anything with its own rows.

import error
import server/http
import server/private_rows { Private, Reader }
import server/saved_state { Tx }
import ./bridge { Bridge }
import ./record { Record }
import ./stage { Stage }
import ./state { State }
import ./weights

// Who is asking. The field is private, so that handlers can't test a role or read a row themselves.
pub check Viewer { reader: Reader }

pub fn viewer_for(caller: http.SignedIn<Text>) -> Viewer {
  claim result.reader.owner == caller.id

  Viewer { reader: private_rows.read_as(caller.id) }
}

// Who a change is for, which a handler can't set. Use this inside a change, so that a proof of the
// rules knows it too.
pub fn writer_for(tx: Tx) -> Viewer {
  claim result.reader.owner == tx.user_id

  Viewer { reader: private_rows.read_as(tx.user_id) }
}

pub fn Viewer.team(self) -> Str { @reader.owner }

// A team's bridge has no sensors until something is saved for it.
pub fn bridge(state: State, viewer: Viewer) -> Bridge {
  stored = state.bridges.get(viewer.team()) else return Bridge()
  stored.read(viewer.reader) else panic("a bridge is stored under its owner's id")
}

pub fn save_bridge(edit state: State, viewer: Viewer, take changed: Bridge) {
  state.bridges.put(viewer.team(), Private(viewer.team(), changed))
}

// Returns none if the stage is another team's.
pub fn read_stage(viewer: Viewer, stored: Private<Stage>) -> Stage? {
  claim if result is not none { stored.owner == viewer.reader.owner }

  stored.read(viewer.reader)
}

pub spec fn stored_stage(state: State, viewer: Viewer, id: Str) -> Stage? {
  state.stages.row((viewer.team(), id))?.read(viewer.reader)
}

// Another team's stage gets 404, as if it didn't exist.
pub fn stage(state: State, viewer: Viewer, id: Str) -> Stage {
  error.found(read_stage(viewer, error.found(state.stages.get((viewer.team(), id)))))
}

// Reads part of a stage that's known to exist, without copying its beams.
pub fn stage_part<T: Owned>(state: State, viewer: Viewer, id: Str, part: fn(Stage) -> T) -> T {
  found = state.stages.read((viewer.team(), id), stored => {
    part(stored.read(viewer.reader) else panic("a stage is stored under its owner's id"))
  })

  found else panic("the stage exists")
}

pub fn add_stage(edit state: State, viewer: Viewer, id: Str, take new: Stage) {
  state.stages.insert((viewer.team(), id), Private(viewer.team(), new))
}

pub fn save_stage(edit state: State, viewer: Viewer, id: Str, take changed: Stage) {
  claim state.stages.row((viewer.team(), id))?.read(viewer.reader) == old changed
  claim state.stages.differs_only_at((old state).stages, (viewer.team(), id))

  state.stages.put((viewer.team(), id), Private(viewer.team(), changed))
}

pub fn record(state: State, viewer: Viewer, stage_id: Str) -> Record {
  stored = error.found(state.records.get((viewer.team(), stage_id)))
  stored.read(viewer.reader) else panic("a record is stored under its owner's id")
}

pub fn add_record(edit state: State, viewer: Viewer, stage_id: Str, take new: Record) {
  // The record's total includes its own stage's weight.
  proved require state.carries(viewer.team(), stage_id)
  proved require new.total_kg == weights.total_kg(state, viewer)
  claim state.records.row((viewer.team(), stage_id))?.read(viewer.reader)?.loaded_at
    == (old new).loaded_at
  claim state.records.differs_only_at((old state).records, (viewer.team(), stage_id))
  claim (old state).records.row((viewer.team(), stage_id)) is none

  state.records.insert((viewer.team(), stage_id), Private(viewer.team(), new))
}
