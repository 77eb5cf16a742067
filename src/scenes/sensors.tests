// Mounting sensors, and their check-ins.
import json
import server/scenarios
import ../main { with_server }
import ../samples { healthy }
import ./helpers { new_team, restart, sign_up }

with scenarios

test "a sensor needs an address and a beam's name" {
  with_server(() => {
    ann = sign_up("ann")
    expect ann.put("/sensors/255", `{"beam":"top-chord_2"}`).status() == 204
    for id in ["0", "256", "one"] {
      expect ann.put("/sensors/{id}", `{"beam":"a"}`).status() == 404
    }

    for body in [`{}`, `{"beam":""}`, `{"beam":"Top chord"}`] {
      expect ann.put("/sensors/1", body).status() == 400
    }
  })
}

test "a check-in is shown to the captain, and survives a crash" {
  with_server(() => {
    team = new_team("ann", ["deck", "leg"])
    expect team.check_in([healthy(1, [0, 2]), healthy(7, [0])]).json_at("unknown_sensors") == "[7]"

    restart()
    listed = team.captain.get("/sensors")
    expect listed.int_at("sensors.size") == 2
    expect listed.json_at("sensors.0.last_check_in.report") == json.encode(healthy(1, [0, 2]))
    expect listed.json_at("sensors.0.responding") == "true"
    expect listed.json_at("sensors.1.responding") == "false"
  })
}

test "a batch with a bad report saves nothing" {
  with_server(() => {
    team = new_team("ann", ["deck", "leg"])
    (good, other) = (json.encode(healthy(1, [0])), json.encode(healthy(2, [0])))
    bad_reports = [
      good,
      other.replace(`"battery_percent":90`, `"battery_percent":101`),
      other.replace(`"messages_missed":0`, `"messages_missed":101`),
      other.replace("[0]", "[256]"),
    ]

    for bad in bad_reports {
      body = `{"gateway_hears":[1],"sensors":[` + "{good},{bad}" + `]}`
      expect team.gateway.post("/check-ins", body).status() == 400
    }

    expect team.first_sensor("last_check_in") == "null"
  })
}
