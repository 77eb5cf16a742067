// Runs random steps of a test in the lab, and compares the service with the team's own notebook.
// The notebook is a model, so it has its own rules and numbers, and shares none with the service.
import json
import server/scenarios { Reply, wait }
import ../main { with_server }
import ../radio { Address }
import ../samples { healthy }
import ../sensor { CheckIn, SensorId }
import ../stage { WeightKg }
import ./helpers { id_in, new_team, restart, Team }

with scenarios

type Radio = SensorId where it <= 4
type Part = deck | arch | leg

table Weight | kg: Int {
  hanger     | 0
  light      | 25
  heavy      | 100
}

table Traffic | sent: u32 | missed: u32 {
  clear       | 100       | 0
  idle        | 0         | 0
  lossy       | 100       | 50
  all_lost    | 100       | 100
}

type Step =
  | move(Radio, Part)
  | delete(Radio)
  | restart(Radio)
  | overhear(Radio, Radio)
  | fall_behind(Radio, Traffic)
  | count(Radio, Traffic)
  | zero(Radio)
  | plan(Weight)
  | correct_kg(Weight, WeightKg)
  | correct_beams(Weight, Part)
  | check_in
  | empty_batch
  | load(Weight)
  | prepare_and_load(Weight)
  | unload(Weight)
  | pause
  | crash

type Steps = List<Step> where it.size <= 12

// By address. Sensor 1 relays for sensor 2, and sensor 3 for sensor 4.
const usual_neighbors: List<List<Address>> = [[1, 3], [0, 2], [1], [0, 4], [3]]

fn Weight.critical_beams(self) -> List<Text> {
  if self is :heavy { ["deck", "arch"] } else { ["deck"] }
}

data Hop { sender: Address, receiver: Address }
data Given { id: SensorId, route: List<Address>, readings_per_frame: Int }
data Served is json.Json { id: Text, stage: Text, sensors: List<Given>, slots: List<List<Hop>> }

data Noted {
  beam: Text,
  is_zeroed: Bool = false,
  zeroed_under: List<Weight> = [],
  heard_at: Moment? = none,
  runs: Text? = none,
  traffic: Traffic = :clear,
}

fn Noted.has_true_zero(self) -> Bool { @is_zeroed and @zeroed_under.is_empty() }
fn Noted.is_responding(self) -> Bool { @heard_at is some(at) and Clock.now() - at < 30s }

data Lab {
  team: Team,
  stages: List<Text>,  // each weight's path
  sensors: Map<Address, Noted> = Map(),
  restarts: Map<Address, u32> = Map(),
  hears: Set<(Address, Address)> = Set(),
  ever_heard: Set<(Address, Address)> = Set(),
  corrected_kg: Map<Weight, Int> = Map(),
  corrected_beams: Map<Weight, List<Text>> = Map(),
  on_bridge: List<Weight> = [],
  records: Map<Weight, Text> = Map(),  // as each was first shown
  last_batch_at: Moment? = none,
  last_reports: Map<Address, (Moment, Text?)> = Map(),  // from every radio, mounted or not
}

fn Lab.kg(self, weight: Weight) -> Int { @corrected_kg.get(weight) else weight.kg }

fn Lab.critical_beams(self, weight: Weight) -> List<Text> {
  @corrected_beams.get(weight) else weight.critical_beams()
}

fn Lab.served(self) -> Served? {
  json.try_decode<Served>(@team.gateway.get("/timetable").body)
}

fn Lab.note_neighbors(edit self, listener: Address, speakers: [Address]) {
  @hears.retain(((who, _)) => who != listener)
  for speaker in speakers {
    @hears.add((listener, speaker))
    @ever_heard.extend([(listener, speaker), (speaker, listener)])
  }
}

fn Lab.send_batch(edit self, reports: [CheckIn]) {
  expect @team.send_batch(usual_neighbors[0], reports).status() == 200
  @note_neighbors(0, usual_neighbors[0])
  @last_batch_at = Clock.now()
}

fn Lab.report(
  edit self,
  id: SensorId,
  runs: Text?,
  overheard: List<Address> = [],
  traffic: Traffic = :clear,
) {
  hears = usual_neighbors[id] + overheard
  report = CheckIn {
    ..healthy(id, hears),
    boot: @restarts.get(id) else 0,
    timetable: runs,
    messages_sent: traffic.sent,
    messages_missed: traffic.missed,
  }

  @send_batch([report])
  @last_reports[id] = (Clock.now(), runs)
  noted = @sensors.get(id) else return
  @sensors[id] = Noted { ..noted, heard_at: Clock.now(), runs, traffic }
  @note_neighbors(id, hears)
}

fn Lab.expect_sensors(self, shown: Reply) {
  expect shown.int_at("sensors.size") == @sensors.size
  for i, id in @sensors.keys().sorted() {
    Noted { beam, zeroed_under, .. } = @sensors[id]
    expect shown.int_at("sensors.{i}.id") == id and shown.text_at("sensors.{i}.beam") == beam
    expect shown.json_at("sensors.{i}.zeroed_under_kg")
      == if zeroed_under.is_empty() { "null" } else { "{zeroed_under.sum(weight => @kg(weight))}" }
  }
}

fn Lab.total_kg(self) -> Int { @on_bridge.sum(weight => @kg(weight)) }

fn Lab.note_load(edit self, weight: Weight) {
  @on_bridge.push(weight)
  record = @team.record(@stages[Int(weight)])
  expect record.int_at("total_kg") == @total_kg() and @served()?.id == record.text_at("timetable")
  @expect_sensors(record)
  @records[weight] = record.body
}

// Sends a correction that would give the stage these values.
fn Lab.correct(edit self, weight: Weight, correction: Str, kg: Int, beams: List<Text>) {
  (path, before) = (@stages[Int(weight)], @served())
  has_new_beams = beams != @critical_beams(weight)
  is_refused = @records.has(weight) and (has_new_beams or kg != @kg(weight))
  expect @team.captain.patch(path, correction).status() == if is_refused { 409 } else { 200 }
  if not is_refused and has_new_beams and before?.stage == id_in(path) {
    expect @served()?.stage == id_in(path) and @served()?.id != before?.id
  } else {
    expect @served() == before
  }

  if is_refused { return }
  @corrected_kg[weight] = kg
  @corrected_beams[weight] = beams
}

fn Lab.take_step(edit self, step: Step) {
  match step {
    :move(id, part) => {
      @team.mount(id, part.name)
      if @sensors.get(id)?.beam != part.name { @sensors[id] = Noted { beam: part.name } }
    }
    :delete(id) => {
      was_mounted = @sensors.swap_remove(id) is not none
      expect @team.captain.delete("/sensors/{id}").status() == if was_mounted { 204 } else { 404 }
      if not was_mounted { return }
      @hears.retain(((a, b)) => a != id and b != id)
      @ever_heard.retain(((a, b)) => a != id and b != id)
    }
    :restart(id) => {
      @restarts.get_or_insert(id, 0) += 1
      if edit @sensors.get(id) is some(noted) {
        noted.is_zeroed = false
        noted.zeroed_under = []
      }

      @report(id, runs: none)
    }
    :overhear(id, other) => @report(id, @served()?.id, [other])
    :fall_behind(id, traffic) => @report(id, runs: "an old timetable", traffic: traffic)
    :count(id, traffic) => @report(id, @served()?.id, traffic: traffic)
    :zero(id) => {
      status = @team.try_zero(id).status()
      edit noted = @sensors.get(id) else {
        expect status == 404
        return
      }

      expect status == if noted.is_responding() { 204 } else { 409 }
      if status == 204 {
        noted.is_zeroed = true
        noted.zeroed_under = @on_bridge
      }
    }
    :plan(weight) => {
      before = @served()
      is_refused = before is not none and not @hears_gateway()
      expect @team.try_plan(@stages[Int(weight)], `{"slot_count":16}`).status()
        == if is_refused { 409 } else { 201 }
      expect (@served() == before) == is_refused
    }
    :correct_kg(weight, kg) => {
      correction = json.object().put("weight_kg", kg).finish()
      @correct(weight, correction, kg, @critical_beams(weight))
    }
    :correct_beams(weight, part) => {
      beams: List<Text> = [part.name]
      @correct(weight, json.object().put("critical_beams", beams).finish(), @kg(weight), beams)
    }
    :check_in => {
      runs = @served()?.id
      for id in 1..=4 { @report(id, runs) }
    }
    :empty_batch => @send_batch([])
    :load(weight) => {
      may_load = @status(weight) == "ready"
      expect @team.try_load(@stages[Int(weight)]).status() == if may_load { 204 } else { 409 }
      if may_load { @note_load(weight) }
    }
    :prepare_and_load(weight) => for part in [Step.plan(weight), :check_in, :load(weight)] {
      @take_step(part)
    }
    :unload(weight) => {
      expect @team.try_unload(@stages[Int(weight)]).status()
        == if @on_bridge.has(weight) { 204 } else { 409 }
      @on_bridge.retain(other => other != weight)
    }
    :pause => wait(20s)
    :crash => restart()
  }
}

fn Lab.is_getting_through(self, route: [Address], timetable: Str) -> Bool {
  every i in 1..route.size {
    @sensors.get(route[i - 1]) is some(noted)
      and noted.is_responding()
      and noted.runs == timetable
      and noted.traffic is not :all_lost
      and @hears.has_all(Set.of([(route[i - 1], route[i]), (route[i], route[i - 1])]))
  }
}

fn Lab.has_just_reported(self, id: Address) -> Bool {
  @last_reports.get(id) is some((at, _)) and Clock.now() - at < 30s
}

fn Lab.out_of_step(self) -> List<Address> {
  current = @served()?.id
  @last_reports.keys().sorted().filter(id => {
    (_, runs) = @last_reports[id]
    @has_just_reported(id) and runs is not none and runs != current
  })
}

fn Lab.status(self, weight: Weight) -> Text {
  if @on_bridge.has(weight) { return "loaded" }
  if @records.has(weight) { return "unloaded" }
  served = @served() else return "needs_timetable"
  if "/stages/{served.stage}" != @stages[Int(weight)] { return "needs_timetable" }
  if not @out_of_step().is_empty() { return "not_ready" }

  covered = served.sensors
    .filter(given => given.readings_per_frame > 0 and @sensors[given.id].has_true_zero())
    .filter(given => @sensors[given.id].traffic is not :idle)
    .filter(given => @is_getting_through(given.route, served.id))
    .map(given => @sensors[given.id].beam)
  if @critical_beams(weight).all(beam => covered.has(beam)) { "ready" } else { "not_ready" }
}

fn Lab.hears_gateway(self) -> Bool { @last_batch_at is some(at) and Clock.now() - at < 30s }

fn Lab.is_to_blame(self, id: Address) -> Bool {
  noted = @sensors[id]
  if @hears_gateway() and not @has_just_reported(id) { return true }
  if noted.traffic.missed == 0 or not @out_of_step().is_empty() { return false }

  served = @served() else return true
  route = served.sensors.first_where(given => given.id == id)?.route else return false
  @hears.has_all(Set.of([(id, route[1]), (route[1], id)]))
    and @is_getting_through(route[1..], served.id)
    and route[1..route.size - 1].all(relay => @sensors[relay].traffic.missed == 0)
}

fn Lab.expect_stage(self, weight: Weight) {
  report = @team.readiness(@stages[Int(weight)])
  expect report.text_at("status") == @status(weight)

  with_true_zeros =
    @sensors.values().filter(noted => noted.has_true_zero()).map(noted => noted.beam)
  can_go_on =
    @on_bridge.is_empty() or @critical_beams(weight).all(beam => with_true_zeros.has(beam))
  expect report.json_at("needs_unloading") == "{not can_go_on}"

  record = @team.record(@stages[Int(weight)])
  expect if @records.get(weight) is some(first) {
    record.body == first
  } else {
    record.status() == 404
  }
}

fn Lab.is_worth_zeroing(self, id: Address) -> Bool {
  if @on_bridge.is_empty() { not @sensors[id].has_true_zero() } else { not @sensors[id].is_zeroed }
}

fn Lab.expect_agreement(self) {
  for weight in Weight.all { @expect_stage(weight) }
  @team.expect_weights(@total_kg(), @on_bridge.map(weight => @stages[Int(weight)]))

  report = @team.readiness(@stages[0])
  expect report.json_at("on_old_timetable") == json.encode(@out_of_step())
  expect report.json_at("gateway_silent") == "{not @hears_gateway()}"
  expect report.json_at("needs_replacement")
    == json.encode(@sensors.keys().sorted().filter(id => @is_to_blame(id)))
  expect report.json_at("needs_zeroing")
    == json.encode(@sensors.keys().sorted().filter(id => @is_worth_zeroing(id)))

  listed = @team.captain.get("/sensors")
  @expect_sensors(listed)
  for i, id in @sensors.keys().sorted() {
    expect listed.json_at("sensors.{i}.zeroed") == "{@sensors[id].is_zeroed}"
  }

  served = @served() else return
  for slot in served.slots {
    expect Set.of(slot.flat_map(hop => [hop.sender, hop.receiver])).size == 2 * slot.size
    for hop in slot {
      expect slot.all(other => other == hop or not @ever_heard.has((other.sender, hop.receiver)))
    }
  }
}

test "the service agrees with the team's notebook" (first_on: Weight?, steps: Steps) {
  set_time_limit(120s)
  with_server(() => {
    team = new_team("ann", [])
    var lab = Lab {
      team,
      stages: Weight.all.map(weight => team.add_stage(weight.critical_beams(), weight.kg)),
    }

    setting_up: List<Step> = [
      :move(1, :leg),
      :move(2, :deck),
      :move(3, :leg),
      :move(4, :arch),
      :check_in,
      :zero(2),
      :zero(4),
      :plan(:heavy),
      :check_in,
    ]

    for step in setting_up { lab.take_step(step) }
    expect lab.status(:heavy) == "ready"
    if first_on is some(weight) { lab.take_step(:prepare_and_load(weight)) }
    for step in steps {
      lab.take_step(step)
      lab.expect_agreement()
    }
  })
}
