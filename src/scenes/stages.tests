// Adding, listing and deleting stages.
import server/scenarios { Reply }
import ../main { with_server }
import ./helpers { id_in, new_team, sign_up }

with scenarios

test "stages are listed in the order that they were added, and need a critical beam" {
  with_server(() => {
    team = new_team("ann", [])
    (first, _) = (team.add_stage(["deck"]), team.add_stage(["leg"]))
    expect team.captain.post("/stages", `{"name":"empty","critical_beams":[]}`).status() == 400

    page = team.captain.get("/stages?limit=1")
    expect page.text_at("stages.0.critical_beams.0") == "deck"
    expect team.captain.get("/stages?from={page.text_at("next")}")
        .text_at("stages.0.critical_beams.0")
      == "leg"

    expect team.captain.delete(first).status() == 204
    expect team.captain.delete(first).status() == 404
    expect team.captain.get("/stages").int_at("stages.size") == 1
  })
}

test "a stage weighs a whole number of kilograms up to 10,000, or 0 if none is given" {
  with_server(() => {
    ann = sign_up("ann")
    opening = `{"name":"midspan","critical_beams":["deck"]`
    for bad in ["-1", "2.5", "10001"] {
      expect ann.post("/stages", opening + `,"weight_kg":` + bad + `}`).status() == 400
    }

    expect ann.post("/stages", opening + `,"weight_kg":10000}`).int_at("weight_kg") == 10_000
    expect ann.post("/stages", opening + `}`).int_at("weight_kg") == 0
    listed = ann.get("/stages")
    expect listed.int_at("stages.size") == 2 and listed.int_at("stages.0.weight_kg") == 10_000
  })
}

fn ids_in(page: Reply) -> List<Text> {
  List.filled_by(page.int_at("stages.size"), i => page.text_at("stages.{i}.id"))
}

test "stages are listed 50 at a time, or up to 200 if the captain asks" {
  with_server(() => {
    team = new_team("ann", [])
    ids = List.filled_by(51, _ => id_in(team.add_stage(["deck"])))
    first = team.captain.get("/stages")
    expect ids_in(first) == ids[..50]

    last = team.captain.get("/stages?from={first.text_at("next")}")
    expect ids_in(last) == ids[50..] and last.json_at("next") == "null"

    expect ids_in(team.captain.get("/stages?limit=200")) == ids
    for limit in [0, 201] {
      expect team.captain.get("/stages?limit={limit}").status() == 400
    }
  })
}
