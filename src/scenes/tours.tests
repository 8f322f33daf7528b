// Adding and listing tours.
import server/scenarios
import ../main { with_server }
import ../samples { fleet_of }
import ./client { add_tour, sign_up, tour_json }

with scenarios

test "a tour needs a stage, and only its promoter lists it" {
  with_server(() => {
    (ann, bo) = (sign_up("ann"), sign_up("bo"))
    no_stages = tour_json("Steel", fleet_of(2)).replace(`"stages":2`, `"stages":0`)
    expect ann.post("/tours", no_stages).text_at("field") == "fleet.stages"
    tour = add_tour(ann, "Steel", fleet_of(2))
    expect ann.get("/tours").text_at("tours.0.id") == tour
    expect bo.get("/tours").int_at("tours.size") == 0
  })
}

test "tours come in pages of 100" {
  with_server(() => {
    ann = sign_up("ann")
    var added = List<Text>()
    for _ in 0..101 {
      added.push(ann.post("/tours", tour_json("Steel", fleet_of(1))).body.trim())
    }

    first = ann.get("/tours")
    expect first.json_at("tours") == "[{added[..100].join(",")}]"
    last = ann.get("/tours?cursor={first.text_at("next")}")
    expect last.body.trim() == "\{\"tours\":[{added[100]}]}"
  })
}
