// The stored data, and the rules that every change to it follows.
import error
import server/private_rows { Private, Reader }
import server/rules
import server/saved_state { Tx }
import server/store
import ./bridge { Bridge, Stamp }
import ./readiness
import ./record { Record }
import ./stage { Stage }

// Finds the stages whose weight is on each team's bridge.
pub data StageIndexes { on_bridge: store.Index<Text> }

pub StageIndexes is store.Indexes<(Text, Text), Private<Stage>> {
  fn add_keys(edit self, key: (Text, Text), stored: Private<Stage>) {
    (team, _) = key
    if stored.read_for_index(@on_bridge).is_on() { @on_bridge.add(team) }
  }
}

// An account is a team.
pub type State {
  // by team
  pub bridges: store.Table<Text, Private<Bridge>> = store.Table(),
  // by team and id
  pub stages: store.Table<(Text, Text), Private<Stage>, store.InMemory, StageIndexes> =
    store.Table(),
  // By team and stage. A record is large, so it's kept apart from its stage, which is read often.
  pub records: store.Table<(Text, Text), Private<Record>> = store.Table(),
}

pub State is store.Tables

pub const database = saved_state.Database<State>.new()

// The time that a change would be given now. It stands still when the machine's clock is set back a
// little, so a reply that went by that clock could disagree with a load. This saves nothing, but
// only a `write` route may call it.
pub fn current_time() -> Moment {
  database.change(rules.no_caller(), (_, tx) => {
    tx.rollback()
    tx.now
  }) catch error.Error { status: 503 | 507, .. } {
    Clock.now()  // The store can't take a change, so it can't take a load either.
  }
}

pub fn stamp(edit tx: Tx) -> Stamp { Stamp { now: tx.now, new_id: tx.new_id() } }

// Whether the team has such a stage, and it was loaded and not unloaded.
pub spec fn State.carries(self, team: Str, id: Str) -> Bool {
  @stages.row((team, id)) is some(stored)
    and stored.read(private_rows.read_as(stored.owner)) is some(stage)
    and stage.loaded_at is not none
    and stage.unloaded_at is none
}

pub fn State.is_bare(self, team: Str) -> Bool {
  claim result == every id: Text { not @carries(team, id) }

  @stages.count_by(it => it.on_bridge, team) == 0
}

// The ids of the stages whose weight is on.
pub fn State.stages_on(self, team: Str) -> List<Text> {
  claim every id: Text { result.has(id) == @carries(team, id) }
  claim every i, id in result { not result[..i].has(id) }

  @stages.all_with_key(it => it.on_bridge, team).keys().map(((_, id)) => id)
}

// A change holds the rows that it removes in memory, and a stage with its record can take 65 KB.
const stages_per_removal = 50

// Deletes some of a removed team's data, and returns whether there's more. The library calls it as
// that team until there isn't, even across a restart.
pub fn State.remove_member(edit self, edit tx: Tx, _member_id: Str) -> Bool {
  require tx.members.get(tx.user_id) is none

  // A new table won't compile until it's listed here.
  State { bridges: _, stages: _, records: _ } = self
  tx.allow_when_full()
  @bridges.remove(tx.user_id)
  for key in @stages.all().under(tx.user_id).limit(stages_per_removal).keys() {
    @stages.remove(key)
    @records.remove(key)
  }

  @stages.count_under(tx.user_id) > 0
}

// Whether a team's timetable, if it has one, is for one of its stages and just that stage's beams.
fn State.timetable_matches_stage(self, reader: Reader) -> Bool {
  // This runs at every change, so it doesn't copy the bridge.
  found = @bridges.read(reader.owner, row => copy row.read(reader)?.timetable?.brief)
  brief = (found else none) else return true
  stored_stage = @stages.get((reader.owner, brief.stage)) else return false
  stored_stage.read(reader)?.critical_beams == brief.critical_beams
}

pub State is saved_state.Stored {
  keeps_members = true

  fn rules(before: State, after: State, edit tx: Tx) {
    State { bridges, stages, records } = after  // A new table won't compile until it's listed here.

    only_own_bridge = bridges.all_changes(before.bridges, (team, _, _) => team == tx.user_id)
      and bridges.all_new_values(before.bridges, row => row.owner, team => team == tx.user_id)
    kept_only_own_bridge = tx.keeps_rule("a team can change only its own bridge", only_own_bridge)
    proved require kept_only_own_bridge

    only_own_stages = stages.all_changes(before.stages, ((team, _), _, _) => team == tx.user_id)
      and stages.all_new_values(before.stages, row => row.owner, team => team == tx.user_id)
    kept_only_own_stages = tx.keeps_rule("a team can change only its own stages", only_own_stages)
    proved require kept_only_own_stages

    only_own_records = records.all_changes(before.records, ((team, _), _, _) => team == tx.user_id)
      and records.all_new_values(before.records, row => row.owner, team => team == tx.user_id)
    kept_only_own_records =
      tx.keeps_rule("a team can change only its own records", only_own_records)
    proved require kept_only_own_records

    // Once a team's account and bridge are gone, its stages may be removed, each with its record.
    has_left = not bridges.has(tx.user_id)
      and tx.members.get(tx.user_id) is none
      and stages.all_changes(before.stages, (key, _, row) => row is none and not records.has(key))
      and records.all_changes(before.records, (key, _, row) => row is none and not stages.has(key))
    if has_left { return }

    reader = private_rows.read_as(tx.user_id)

    remembers_interference = bridges.all_changes(before.bridges, (_, old_row, new_row) => {
      was = old_row?.read(reader) else return true
      now = new_row?.read(reader) else return true
      now.survey.remembers(
        was.survey,
        address => was.has_sensor(address) and not now.has_sensor(address),
      )
    })

    kept_remembers_interference =
      tx.keeps_rule("interference is remembered until a sensor is deleted", remembers_interference)
    proved require kept_remembers_interference

    true_zeros_when_bare = bridges.all_changes(before.bridges, (team, old_row, new_row) => {
      now = new_row?.read(reader) else return true
      after.is_bare(team) or now.sensors.all((id, sensor) => {
        not sensor.has_true_zero()
          or old_row?.read(reader)?.sensors.get(id)?.has_true_zero() == true
      })
    })

    kept_true_zeros_when_bare =
      tx.keeps_rule("a true zero is taken only on a bare bridge", true_zeros_when_bare)
    proved require kept_true_zeros_when_bare

    // A proof starts from any rows at all, so the rule is that a match is never lost.
    planned_for_stage =
      after.timetable_matches_stage(reader) or not before.timetable_matches_stage(reader)
    kept_planned_for_stage =
      tx.keeps_rule("the timetable is planned for its stage's critical beams", planned_for_stage)
    proved require kept_planned_for_stage

    loaded_when_ready = stages.all_changes(before.stages, ((team, id), old_row, row) => {
      if old_row?.read(reader)?.loaded_at is not none { return true }
      stored = row else return true
      stage = stored.read(reader) else return false
      if stage.loaded_at is none { return true }
      stored_bridge = bridges.get(team) else return false
      bridge = stored_bridge.read(reader) else return false
      readiness.is_ready(bridge, id, stage.critical_beams, tx.now)
    })

    kept_loaded_when_ready =
      tx.keeps_rule("a stage is loaded only while it's ready", loaded_when_ready)
    proved require kept_loaded_when_ready

    loaded_now = stages.all_changes(before.stages, (_, old_row, row) => {
      if old_row?.read(reader)?.loaded_at is not none { return true }
      loaded_at = row?.read(reader)?.loaded_at else return true
      loaded_at == tx.now
    })

    kept_loaded_now = tx.keeps_rule("a load is dated when it's recorded", loaded_now)
    proved require kept_loaded_now

    unloaded_when_on = stages.all_changes(before.stages, (_, old_row, row) => {
      unloaded_at = row?.read(reader)?.unloaded_at else return true
      old_row?.read(reader) is some(was) and was.is_on() and unloaded_at == tx.now
    })

    kept_unloaded_when_on = tx.keeps_rule(
      "an unloading is of a weight that's on, and is dated when it's recorded",
      unloaded_when_on,
    )
    proved require kept_unloaded_when_on

    loaded_is_final = stages.all_changes(before.stages, (_, old_row, row) => {
      was = old_row?.read(reader) else return true
      was.loaded_at is none or row?.read(reader) == Stage { ..was, unloaded_at: tx.now }
    })

    kept_loaded_is_final = tx.keeps_rule(
      "a loaded stage is only ever unloaded, and is kept until its team leaves",
      loaded_is_final,
    )
    proved require kept_loaded_is_final

    load_has_record = stages.all_changes(before.stages, (key, old_row, row) => {
      if old_row?.read(reader)?.loaded_at is not none { return true }
      loaded_at = row?.read(reader)?.loaded_at else return true
      records.get(key)?.read(reader)?.loaded_at == loaded_at
    })

    kept_load_has_record = tx.keeps_rule("each load is given a record", load_has_record)
    proved require kept_load_has_record

    record_is_final = records.all_changes(before.records, (key, old_row, _) => {
      old_row is none
        and before.stages.get(key)?.read(reader)?.loaded_at is none
        and stages.get(key)?.read(reader)?.loaded_at is not none
    })

    kept_record_is_final = tx.keeps_rule(
      "a record is made only by its load, and is kept until its team leaves",
      record_is_final,
    )
    proved require kept_record_is_final

    tx.guard_rule(
      "a team has at most 10,000 stages",
      stages.count_under(tx.user_id) <= 10_000,
      message: "You have too many stages.",
    )
  }
}
