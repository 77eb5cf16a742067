// Sessions, the gateway's keys, and deleting a team. main.tests tries every route as every caller.
import server/scenarios { becomes_true, day, stored_rows, wait }
import ../main { with_server }
import ./helpers { new_team, sign_up, zeroed_team }

with scenarios

test "only a live key can check in, and it can't act as the captain" {
  with_server(() => {
    team = new_team("ann", ["deck"])
    expect team.captain.post("/check-ins", `{"gateway_hears":[],"sensors":[]}`).status() == 401
    expect team.gateway.put("/sensors/1", `{"beam":"leg"}`).status() == 401
    expect team.captain.get("/keys").text_at("keys.0.id") == team.key_id
    expect team.captain.delete("/keys/{team.key_id}").status() == 204
    expect team.check_in([]).status() == 401
  })
}

test "one team's weights are nothing to another team, or to a gateway" {
  with_server(() => {
    ann = zeroed_team("ann", ["deck", "leg"])
    stage = ann.add_loaded_stage(100)
    bo = zeroed_team("bo", ["deck", "leg"])
    bo.expect_weights(0, [])
    expect bo.first_sensor("zeroed") == "true" and bo.first_sensor("zeroed_under_kg") == "null"
    expect bo.record(stage).status() == 404
    expect bo.try_unload(stage).status() == 404

    gateway = ann.gateway
    expect gateway.get("/bridge").status() == 401 and gateway.get("{stage}/record").status() == 401
    expect gateway.post("{stage}/unload", "").status() == 401
    ann.expect_weights(100, [stage])
  })
}

test "an old session needs the password to delete the account" {
  with_server(() => {
    ann = sign_up("ann")
    wait(day)
    expect ann.delete("/me").status() == 403
    expect ann.call("DELETE", "/me", `{"password":"ann password"}`).status() == 204
  })
}

test "whatever fails, all of a deleted team's data goes, and no other's" {
  set_time_limit(120s)
  with_server(() => {
    ann = zeroed_team("ann", ["deck"])
    stage = ann.add_loaded_stage(100)
    for _ in 0..2 { _ = ann.add_stage(["deck"]) }
    bo = zeroed_team("bo", ["deck"])
    _ = bo.add_loaded_stage(100)
    for _ in 0..52 { _ = bo.add_stage(["deck"]) }
    _ = bo.add_loaded_stage()

    reply = simulate(() => {
      answer = bo.captain.delete("/me")
      wait(3s)
      answer
    })

    if reply.end is not :status(204) {
      _ = bo.captain.call("DELETE", "/me", `{"password":"bo password"}`)
    }

    expect becomes_true(
      1m,
      () => ["bridges", "stages", "records"].map(name => stored_rows(name).size) == [1, 3, 1],
    )
    ann.expect_weights(100, [stage])
  })
}
