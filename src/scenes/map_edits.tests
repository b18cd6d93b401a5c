// Scenes in which a planner enters villages and roads.
import json
import server/scenarios { kill, start }
import ./client { enter, log_in_planner, put_village, refusal, with_server }

test "a planner enters a village, and it outlasts a crash" with scenarios {
  with_server(() => {
    planner = log_in_planner()
    expect put_village(planner, "rampur", "monday", 300, 13).status() == 200
    expect put_village(enter("/join", "ann"), "rampur", "monday", 1, 13).status() == 403
    expect put_village(planner, "Rampur", "monday", 300, 13).status() == 400
    expect put_village(planner, "rampur", "monday", 0, 13).status() == 400
    expect put_village(planner, "rampur", "monday", 300, -1).status() == 400

    kill()
    start([])
    listed = planner.get("/villages")
    expect listed.int_at("villages.size") == 1
    expect listed.int_at("villages.0.markets.0.audience") == 300
  })
}

test "a village's name can't be all white space" with scenarios {
  with_server(() => {
    planner = log_in_planner()
    body = json.object().put("waiting_days", 0)
    expect planner.put("/villages/a", body.put("name", " Ram pur ").finish()).status() == 200

    blank = each("", "   ", "\t\r\n", "\u{a0}\u{3000}")
    reply = planner.put("/villages/{each("a", "b")}", body.put("name", blank).finish())
    expect refusal(reply) == "400 bad_request" and reply.text_at("field") == "name"
    listed = planner.get("/villages")
    expect listed.int_at("villages.size") == 1 and listed.text_at("villages.0.name") == " Ram pur "
  })
}

test "a road is the same from either end, and joins two known villages" with scenarios {
  with_server(() => {
    planner = log_in_planner()
    for id in ["a", "b"] { _ = put_village(planner, id, "monday", 300, 13) }
    expect planner.put("/roads/a/b", `{"minutes":60}`).status() == 200
    monsoon = `{"minutes":90,"closed":[{"from":"07-01","through":"09-15"}]}`
    expect planner.put("/roads/b/a", monsoon).status() == 200
    expect planner.put("/roads/a/a", `{"minutes":60}`).status() == 400
    expect planner.put("/roads/a/b", `{"minutes":0}`).status() == 400
    expect planner.put("/roads/a/c", `{"minutes":60}`).status() == 404

    kill()
    start([])
    listed = planner.get("/roads")
    expect listed.int_at("roads.size") == 1 and listed.int_at("roads.0.minutes") == 90
    expect listed.text_at("roads.0.closed.0.through") == "09-15"

    expect planner.delete("/roads/b/a").status() == 200
    expect planner.delete("/roads/a/b").status() == 404
  })
}
