// What's shown and what's accepted go by the same time, even when the clock is set back.
import server/scenarios { move_clock, set_disk_fault, wait }
import ../main { with_server }
import ./helpers { is_conflict, restart, sign_up, Team, zeroed_team }

with scenarios

test "a check-in counts though the clock has just been set back" {
  with_server(() => {
    team = zeroed_team("ann", ["deck", "leg"])
    stage = team.add_ready_stage()
    move_clock(-50s)
    team.confirm(team.timetable())
    expect team.status(stage) == "ready"
    expect team.readiness(stage).json_at("gateway_silent") == "false"
    expect team.captain.get("/sensors").body.count(`"responding":true`) == 2
    team.load(stage)
  })
}

test "setting the clock back a little doesn't undo a silence before the last change" {
  with_server(() => {
    team = zeroed_team("ann", ["deck", "leg"])
    stage = team.add_ready_stage()
    wait(45s)
    if each(true, false) { _ = team.add_stage(["leg"]) } else { _ = sign_up("bo") }
    move_clock(-40s)
    expect team.status(stage) == "not_ready"
    expect is_conflict(team.try_load(stage), "not_ready")
  })
}

type Interlude = nothing | check_in | save | refusal | restart

fn Team.go_through(self, interlude: Interlude, planned: Str, unplanned: Str) {
  match interlude {
    :nothing => {}
    :check_in => {
      @confirm(@timetable())
      expect @status(planned) == "ready"
    }
    :save => _ = @add_stage(["leg"])
    :refusal => expect is_conflict(@try_load(unplanned), "not_ready")
    :restart => restart()
  }
}

test "however the clock is set back, what's shown agrees with what's accepted" {
  set_time_limit(5m)
  with_server(() => {
    team = zeroed_team("ann", ["deck", "leg"])
    (planned, unplanned) = (team.add_ready_stage(), team.add_stage(["deck"]))
    move_clock(each(0s, 45s))
    team.go_through(each(Interlude.nothing, :save, :refusal), planned, unplanned)
    move_clock(each(-20s, -50s, -70s))
    team.go_through(each(Interlude.all), planned, unplanned)

    (report, responding) = (team.readiness(planned), team.first_sensor("responding"))
    expect team.try_load(planned).status()
      == if report.text_at("status") == "ready" { 204 } else { 409 }
    expect team.try_zero(1).status() == if responding == "true" { 204 } else { 409 }
    expect team.try_plan(unplanned).status()
      == if report.json_at("gateway_silent") == "true" { 409 } else { 201 }
  })
}

// These replies ask the store for the time, and mustn't fail along with it.
test "the captain can still see the sensors and the readiness while the disk fails" {
  with_server(() => {
    team = zeroed_team("ann", ["deck", "leg"])
    stage = team.add_ready_stage()
    is_full = each(true, false)
    set_disk_fault(if is_full { :full } else { :error })
    expect team.captain.put("/sensors/3", `{"beam":"leg"}`).status()
      == if is_full { 507 } else { 503 }
    wait(5s)
    expect team.status(stage) == "ready" and team.first_sensor("responding") == "true"
  })
}
