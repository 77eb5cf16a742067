// Adding, listing and deleting stages.
import server/scenarios
import ../main { with_server }
import ./helpers { new_team, sign_up }

with scenarios

test "stages are listed in the order that they were added, and need a critical beam" {
  with_server(() => {
    team = new_team("ann", [])
    (first, _) = (team.add_stage(["deck"]), team.add_stage(["leg"]))
    expect team.captain.post("/stages", `{"name":"empty","critical_beams":[]}`).status() == 400

    page = team.captain.get("/stages?limit=1")
    expect page.text_at("stages.0.critical_beams.0") == "deck"
    expect team.captain.get("/stages?from={page.text_at("next")}")
        .text_at("stages.0.critical_beams.0")
      == "leg"

    expect team.captain.delete(first).status() == 204
    expect team.captain.delete(first).status() == 404
    expect team.captain.get("/stages").int_at("stages.size") == 1
  })
}

test "a stage weighs a whole number of kilograms up to 10,000, or 0 if none is given" {
  with_server(() => {
    ann = sign_up("ann")
    opening = `{"name":"midspan","critical_beams":["deck"]`
    for bad in ["-1", "2.5", "10001"] {
      expect ann.post("/stages", opening + `,"weight_kg":` + bad + `}`).status() == 400
    }

    expect ann.post("/stages", opening + `,"weight_kg":10000}`).int_at("weight_kg") == 10_000
    expect ann.post("/stages", opening + `}`).int_at("weight_kg") == 0
    listed = ann.get("/stages")
    expect listed.int_at("stages.size") == 2 and listed.int_at("stages.0.weight_kg") == 10_000
  })
}
