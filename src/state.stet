// The stored data, and the rules that every change to it follows.
import error
import server/private_rows { Private, Reader }
import server/rules
import server/saved_state { Tx }
import server/store
import ./bridge { Bridge, Stamp }
import ./readiness
import ./record { Record }
import ./stage { Stage }

// Finds the stages whose weight is on each team's bridge.
pub data StageIndexes { on_bridge: store.Index<Text> }

pub StageIndexes is store.Indexes<(Text, Text), Private<Stage>> {
  fn add_keys(edit self, key: (Text, Text), stored: Private<Stage>) {
    (team, _) = key
    if stored.read_for_index(@on_bridge).is_on() { @on_bridge.add(team) }
  }
}

// An account is a team.
pub type State {
  // by team
  pub bridges: store.Table<Text, Private<Bridge>> = store.Table(),
  // by team and id
  pub stages: store.Table<(Text, Text), Private<Stage>, store.InMemory, StageIndexes> =
    store.Table(),
  // By team and stage. A record is large, so it's kept apart from its stage, which is read often.
  pub records: store.Table<(Text, Text), Private<Record>> = store.Table(),
}

pub State is store.Tables

pub const database = saved_state.Database<State>.new()

// The time that a change would be given now. It stands still when the machine's clock is set back a
// little, so a reply that went by that clock could disagree with a load. This saves nothing, but
// only a `write` route may call it.
pub fn current_time() -> Moment {
  database.change(rules.no_caller(), (_, tx) => {
    tx.rollback()
    tx.now
  }) catch error.Error { status: 503 | 507, .. } {
    Clock.now()  // The store can't take a change, so it can't take a load either.
  }
}

pub fn stamp(edit tx: Tx) -> Stamp { Stamp { now: tx.now, new_id: tx.new_id() } }

// Whether the team has such a stage, and it was loaded and not unloaded.
pub spec fn State.carries(self, team: Str, id: Str) -> Bool {
  @stages.row((team, id)) is some(stored)
    and stored.read(private_rows.read_as(stored.owner)) is some(stage)
    and stage.loaded_at is not none
    and stage.unloaded_at is none
}

pub fn State.is_bare(self, team: Str) -> Bool {
  claim result == every id: Text { not @carries(team, id) }

  @stages.count_by(it => it.on_bridge, team) == 0
}

// The ids of the stages whose weight is on.
pub fn State.stages_on(self, team: Str) -> List<Text> {
  claim every id: Text { result.has(id) == @carries(team, id) }
  claim every i, id in result { not result[..i].has(id) }

  @stages.all_with_key(it => it.on_bridge, team).keys().map(((_, id)) => id)
}

// A change holds the rows that it removes in memory, and a stage with its record can take 65 KB.
const stages_per_removal = 50

// Deletes some of a removed team's data, and returns whether there's more. The library calls it as
// that team until there isn't, even across a restart.
pub fn State.remove_member(edit self, edit tx: Tx, _member_id: Str) -> Bool {
  require tx.members.get(tx.user_id) is none

  // A new table won't compile until it's listed here.
  State { bridges: _, stages: _, records: _ } = self
  tx.allow_when_full()
  @bridges.remove(tx.user_id)
  for key in @stages.all().under(tx.user_id).limit(stages_per_removal).keys() {
    @stages.remove(key)
    @records.remove(key)
  }

  @stages.count_under(tx.user_id) > 0
}

pub State is saved_state.Stored {
  keeps_members = true

  fn rules(before: State, after: State, edit tx: Tx) {
    // A new table won't compile until it's listed here.
    State { bridges: _, stages: _, records: _ } = after
    (reader, now) = (private_rows.read_as(tx.user_id), tx.now)
    team = reader.owner

    own_bridge = tx.keeps_rule(
      "a team can change only its own bridge",
      changes_only_own_bridge(before, after, team),
    )
    proved require own_bridge

    own_stages = tx.keeps_rule(
      "a team can change only its own stages",
      changes_only_own_stages(before, after, team),
    )
    proved require own_stages

    own_records = tx.keeps_rule(
      "a team can change only its own records",
      changes_only_own_records(before, after, team),
    )
    proved require own_records

    interference = tx.keeps_rule(
      "interference is remembered until a sensor is deleted",
      remembers_interference(before, after, reader),
    )
    proved require interference

    true_zeros = tx.keeps_rule(
      "a true zero is taken only on a bare bridge",
      takes_true_zeros_when_bare(before, after, reader),
    )
    proved require true_zeros

    // A proof starts from any rows at all, so the rule is that a match is never lost.
    planned_beams = tx.keeps_rule(
      "the timetable is planned for its stage's critical beams",
      after.timetable_matches_stage(reader) or not before.timetable_matches_stage(reader),
    )
    proved require planned_beams

    ready_loads = tx.keeps_rule(
      "a stage is loaded only while it's ready",
      all_loads(before, after, reader, (key, stage) => after.is_ready(key, stage, reader, now)),
    )
    proved require ready_loads

    dated_loads = tx.keeps_rule(
      "a load is dated when it's recorded",
      all_loads(before, after, reader, (_, stage) => stage.loaded_at == now),
    )
    proved require dated_loads

    recorded_loads = tx.keeps_rule(
      "each load is given a record",
      all_loads(before, after, reader, (key, stage) => after.has_record(key, stage, reader)),
    )
    proved require recorded_loads

    unloadings = tx.keeps_rule(
      "an unloading is of a weight that's on, and is dated when it's recorded",
      unloads_only_what_is_on(before, after, reader, now),
    )
    proved require unloadings

    // Only these two rules are waived for a team that leaves, since they'd keep its rows for ever.
    is_leaving = clears_removed_team(before, after, tx)
    final_stages = tx.keeps_rule(
      "a loaded stage is only ever unloaded, and is kept until its team leaves",
      is_leaving or only_unloads_loaded_stages(before, after, reader, now),
    )
    proved require final_stages

    final_records = tx.keeps_rule(
      "a record is made only by its load, and is kept until its team leaves",
      is_leaving or only_adds_records_of_loads(before, after, reader),
    )
    proved require final_records

    tx.guard_rule(
      "a team has at most 10,000 stages",
      after.stages.count_under(team) <= 10_000,
      message: "You have too many stages.",
    )
  }
}

fn changes_only_own_bridge(before: State, after: State, team: Str) -> Bool {
  after.bridges.all_changes(before.bridges, (key, _, _) => key == team)
    and after.bridges.all_new_values(before.bridges, row => row.owner, owner => owner == team)
}

fn changes_only_own_stages(before: State, after: State, team: Str) -> Bool {
  after.stages.all_changes(before.stages, (key, _, _) => key.0 == team)
    and after.stages.all_new_values(before.stages, row => row.owner, owner => owner == team)
}

fn changes_only_own_records(before: State, after: State, team: Str) -> Bool {
  after.records.all_changes(before.records, (key, _, _) => key.0 == team)
    and after.records.all_new_values(before.records, row => row.owner, owner => owner == team)
}

fn remembers_interference(before: State, after: State, reader: Reader) -> Bool {
  after.bridges.all_changes(before.bridges, (_, old_row, new_row) => {
    old_bridge = old_row?.read(reader) else return true
    new_bridge = new_row?.read(reader) else return true
    new_bridge.survey.remembers(
      old_bridge.survey,
      address => old_bridge.has_sensor(address) and not new_bridge.has_sensor(address),
    )
  })
}

fn takes_true_zeros_when_bare(before: State, after: State, reader: Reader) -> Bool {
  after.bridges.all_changes(before.bridges, (team, old_row, new_row) => {
    new_bridge = new_row?.read(reader) else return true
    after.is_bare(team) or new_bridge.sensors.all((id, sensor) => {
      not sensor.has_true_zero() or old_row?.read(reader)?.sensors.get(id)?.has_true_zero() == true
    })
  })
}

// Whether a team's timetable, if it has one, is for one of its stages and just that stage's beams.
fn State.timetable_matches_stage(self, reader: Reader) -> Bool {
  // This runs at every change, so it doesn't copy the bridge.
  found = @bridges.read(reader.owner, row => copy row.read(reader)?.timetable?.brief)
  brief = (found else none) else return true
  stored_stage = @stages.get((reader.owner, brief.stage)) else return false
  stored_stage.read(reader)?.critical_beams == brief.critical_beams
}

// Whether a change from one of these rows to the other loads the stage.
fn is_load(old_row: Private<Stage>?, new_row: Private<Stage>?, reader: Reader) -> Bool {
  old_row?.read(reader)?.loaded_at is none and new_row?.read(reader)?.loaded_at is not none
}

// Whether the rule holds of each stage that the change loads. A row that the team can't read might
// be a load, so it fails.
inline fn all_loads(
  before: State,
  after: State,
  reader: Reader,
  rule: fn((Text, Text), Stage) -> Bool,
) -> Bool {
  after.stages.all_changes(before.stages, (key, old_row, new_row) => {
    stored = new_row else return true
    new_stage = stored.read(reader) else return false
    not is_load(old_row, new_row, reader) or rule(key, new_stage)
  })
}

fn State.is_ready(self, key: (Text, Text), stage: Stage, reader: Reader, now: Moment) -> Bool {
  (team, id) = key
  stored = @bridges.get(team) else return false
  bridge = stored.read(reader) else return false
  readiness.is_ready(bridge, id, stage.critical_beams, now)
}

fn State.has_record(self, key: (Text, Text), stage: Stage, reader: Reader) -> Bool {
  @records.get(key)?.read(reader)?.loaded_at == stage.loaded_at
}

fn unloads_only_what_is_on(before: State, after: State, reader: Reader, now: Moment) -> Bool {
  after.stages.all_changes(before.stages, (_, old_row, new_row) => {
    unloaded_at = new_row?.read(reader)?.unloaded_at else return true
    old_row?.read(reader) is some(old_stage) and old_stage.is_on() and unloaded_at == now
  })
}

// Whether the team's account and bridge are gone, and the change only removes stages, each with its
// record.
fn clears_removed_team(before: State, after: State, tx: Tx) -> Bool {
  State { bridges, stages, records } = after
  not bridges.has(tx.user_id)
    and tx.members.get(tx.user_id) is none
    and stages.all_changes(before.stages, (key, _, new_row) => {
      new_row is none and not records.has(key)
    })
    and records.all_changes(before.records, (key, _, new_row) => {
      new_row is none and not stages.has(key)
    })
}

fn only_unloads_loaded_stages(before: State, after: State, reader: Reader, now: Moment) -> Bool {
  after.stages.all_changes(before.stages, (_, old_row, new_row) => {
    old_stage = old_row?.read(reader) else return true
    old_stage.loaded_at is none or new_row?.read(reader) == Stage { ..old_stage, unloaded_at: now }
  })
}

fn only_adds_records_of_loads(before: State, after: State, reader: Reader) -> Bool {
  after.records.all_changes(before.records, (key, old_row, _) => {
    old_row is none and is_load(before.stages.get(key), after.stages.get(key), reader)
  })
}
