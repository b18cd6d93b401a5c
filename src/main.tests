// These tests run the real server on a simulated network, disk and clock. Each starts on Monday
// 2027-03-01, at 14:30 in India.
import json
import server/scenarios { Reply, TestClient, anonymous, as_user, kill, start }

const planner_settings: List<Text> = ["PLANNER_NAME=meera", "PLANNER_PASSWORD=meera password"]

fn with_server(scene: fn()) { scenarios.run(main, settings: planner_settings, scene) }

fn enter(path: Str, name: Str) -> TestClient {
  as_user(name).with_login(anonymous().post(path, "name={name}&password={name}+password", :form))
}

fn log_in_planner() -> TestClient { enter("/login", "meera") }

// Adds a village whose market is on one day of the week.
fn put_village(planner: TestClient, id: Str, day: Str, audience: Int, waiting_days: Int) -> Reply {
  market = "\{\"day\":\"{day}\",\"audience\":{audience}}"
  planner.put(
    "/villages/{id}",
    "\{\"name\":\"{id}\",\"waiting_days\":{waiting_days},\"markets\":[{market}]}",
  )
}

test "a planner enters a village, and it outlasts a crash" with scenarios {
  with_server(() => {
    planner = log_in_planner()
    expect put_village(planner, "rampur", "monday", 300, 13).status() == 200
    expect put_village(enter("/join", "ann"), "rampur", "monday", 1, 13).status() == 403
    expect put_village(planner, "Rampur", "monday", 300, 13).status() == 400
    expect put_village(planner, "rampur", "monday", 0, 13).status() == 400
    expect put_village(planner, "rampur", "monday", 300, -1).status() == 400

    kill()
    start([])
    listed = planner.get("/villages")
    expect listed.int_at("villages.size") == 1
    expect listed.int_at("villages.0.markets.0.audience") == 300
  })
}

fn give_role(planner: TestClient, name: Str, role: Str) -> Reply {
  planner.put("/people/{name}/role", json.object().put("role", role).finish())
}

fn join_as(planner: TestClient, name: Str, role: Str) -> TestClient {
  client = enter("/join", name)
  expect give_role(planner, name, role).status() == 204
  client
}

test "a newcomer sees nothing until a planner gives them a role" with scenarios {
  with_server(() => {
    planner = log_in_planner()
    ann = enter("/join", "ann")
    expect anonymous().get("/villages").status() == 401
    expect ann.get("/villages").status() == 403
    expect give_role(ann, "ann", "distributor").status() == 403
    expect give_role(join_as(planner, "bo", "crew"), "ann", "distributor").status() == 403

    expect give_role(planner, "ann", "distributor").status() == 204
    expect ann.get("/villages").status() == 200
    expect give_role(planner, "ann", "newcomer").status() == 204
    expect ann.get("/villages").status() == 403

    expect give_role(planner, "nobody", "crew").status() == 404
    expect give_role(planner, "meera", "crew").status() == 403
  })
}

test "a road is the same from either end, and joins two known villages" with scenarios {
  with_server(() => {
    planner = log_in_planner()
    for id in ["a", "b"] { _ = put_village(planner, id, "monday", 300, 13) }
    expect planner.put("/roads/a/b", `{"minutes":60}`).status() == 200
    monsoon = `{"minutes":90,"closed":[{"from":"07-01","through":"09-15"}]}`
    expect planner.put("/roads/b/a", monsoon).status() == 200
    expect planner.put("/roads/a/a", `{"minutes":60}`).status() == 400
    expect planner.put("/roads/a/b", `{"minutes":0}`).status() == 400
    expect planner.put("/roads/a/c", `{"minutes":60}`).status() == 404

    kill()
    start([])
    listed = planner.get("/roads")
    expect listed.int_at("roads.size") == 1 and listed.int_at("roads.0.minutes") == 90
    expect listed.text_at("roads.0.closed.0.through") == "09-15"

    expect planner.delete("/roads/b/a").status() == 204
    expect planner.delete("/roads/a/b").status() == 404
  })
}
