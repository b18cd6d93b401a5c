// Scenes in which a planner removes a village, and may add it again.
import tasks
import server/scenarios { anonymous, day, kill, start, TestClient, wait }
import ./client {
  book, booked, Fairs, fix_rest, put_date, put_fairs, put_road, put_tour, refusal, refused, report,
  rest_status, rota, status_of, todays_route, with_server,
}
import ./maps { fairs_in_c, set_up_crossing, set_up_pair, set_up_three_days }

// Returns the villages and then the roads, as in "a b a-b".
fn map_of(client: TestClient) -> Text {
  (places, ways) = (client.get("/villages"), client.get("/roads"))
  ids = List.filled_by(places.int_at("villages.size"), i => places.text_at("villages.{i}.id"))
  ends = List.filled_by(ways.int_at("roads.size"), i => {
    "{ways.text_at("roads.{i}.between.0")}-{ways.text_at("roads.{i}.between.1")}"
  })

  (ids + ends).join(" ")
}

fn refused_removal(planner: TestClient, id: Str) -> Text {
  refused(planner, () => planner.delete("/villages/{id}"))
}

test "a planner removes a village with its roads, and the tour is planned again" with scenarios {
  with_server(() => {
    (planner, _, crew) = set_up_three_days()
    (id, map, days) = each(("c", "a b a-b", "b* b* b*"), ("b", "a c", "a~ a~ a~"))
    removed = planner.delete("/villages/{id}")
    expect removed.status() == 200 and removed.body == `{"blocked_visits":[]}`
    expect map_of(crew) == map and rota(crew) == days

    kill()
    start([])
    expect map_of(crew) == map and rota(crew) == days
  })
}

test "a removed village is as unknown as any other" with scenarios {
  with_server(() => {
    (planner, ann, crew) = set_up_three_days()
    expect planner.delete("/villages/c").status() == 200
    for id in ["c", "z", "No-Id"] { expect refused_removal(planner, id) == "404 not_found" }
    expect book(ann, "c", 3).status() == 404
    expect put_road(planner, "b/c", 60).status() == 404
    expect fix_rest(planner, 3, "c").status() == 404
    expect put_tour(planner, "c", 2, 4, minutes: 60).status() == 404

    wait(day)
    expect crew.put("/roads/b/c/washout", "\{}").status() == 404
    expect crew.put("/roads/a/b/washout", `{"halt_at":"c"}`).status() == 404
  })
}

test "the base can't be removed until the tour has another" with scenarios {
  with_server(() => {
    (planner, _, crew) = set_up_three_days()
    expect refused_removal(planner, "a") == "409 in_use"
    expect put_tour(planner, "b", 2, 4, minutes: 60).status() == 200
    expect planner.delete("/villages/a").status() == 200
    expect map_of(crew) == "b c b-c" and rota(crew) == "b* c* c*"

    wait(5 * day)
    expect refused_removal(planner, "b") == "409 in_use"
  })
}

test "only a planner removes a village" with scenarios {
  with_server(() => {
    (_, ann, crew) = set_up_three_days()
    expect crew.delete("/villages/c").status() == 403 and ann.delete("/villages/c").status() == 403
    expect anonymous().delete("/villages/c").status() == 401
    expect rota(crew) == "b* c* c*"
  })
}

test "a village that's added again has no roads, and a new road has no washout" with scenarios {
  with_server(() => {
    (planner, _, crew) = set_up_three_days()
    report(crew, "b/c", "\{}")
    expect planner.delete("/villages/c").status() == 200
    expect put_fairs(planner, "c", fairs_in_c, waiting_days: 0).status() == 200
    expect map_of(crew) == "a b c a-b" and rota(crew) == "b* b* b*"

    expect put_road(planner, "b/c", 60).json_at("road")
      == `{"between":["b","c"],"minutes":60,"closed":[]}`
    expect rota(crew) == "b* c* c*"
  })
}

test "a removed village frees its place among the 500" with scenarios {
  set_time_limit(2m)
  with_server(() => {
    (planner, _, _) = set_up_three_days()
    for i in 3..500 { expect put_fairs(planner, "v{i}", []).status() == 200 }
    expect put_fairs(planner, "one-more", []).status() == 409
    expect planner.delete("/villages/c").status() == 200
    expect put_fairs(planner, "one-more", []).status() == 200
  })
}

test "a visit to a removed village is blocked, and only its distributor clears it" with scenarios {
  with_server(() => {
    (planner, ann, crew) = set_up_three_days()
    id = booked(ann, "c", 3).text_at("id")
    removed = planner.delete("/villages/c")
    expect removed.json_at("blocked_visits") == "[{ann.get("/visits/{id}").body}]"
    expect status_of(ann, id) == "blocked" and rota(crew) == "b* b* b*"
    expect refusal(book(ann, "b", 3)) == "409 date_taken"
    expect put_date(ann, "/visits/{id}/date", 4).status() == 404
    expect put_date(planner, "/visits/{id}/proposal", 4).status() == 404

    if each(false, true) {
      wait(3 * day)
      expect status_of(ann, id) == "missed" and rota(crew) == "b* b* b*"
    }

    expect ann.delete("/visits/{id}").status() == 204
  })
}

test "a rest in a removed village is blocked, and comes back with it as a visit does"
    with scenarios {
  with_server(() => {
    (planner, ann, crew) = set_up_three_days()
    id = booked(ann, "c", 3).text_at("id")
    expect fix_rest(planner, 4, "c").status() == 200
    expect planner.delete("/villages/c").status() == 200
    expect crew.get("/rests").json_at("rests")
      == `[{"date":"2027-03-04","village":"c","status":"blocked"}]`
    expect rota(crew) == "b* b* b~"

    _ = put_fairs(planner, "c", fairs_in_c, waiting_days: 0)
    expect put_road(planner, "b/c", 60).int_at("blocked_visits.size") == 0
    expect rota(crew) == "b* c! c~" and status_of(ann, id) == "confirmed"
    expect rest_status(crew) == "confirmed"
  })
}

test "a village is added again only with a waiting period that its old visits keep" with scenarios {
  with_server(() => {
    fairs: Fairs = [(2, 100), (4, 100)]
    (planner, ann, _) = set_up_pair(fairs, last: 4)
    ids = [2, 4].map(date => booked(ann, "b", date).text_at("id"))
    expect planner.delete("/villages/b").status() == 200

    expect refusal(put_fairs(planner, "b", fairs, waiting_days: 2)) == "409 too_soon"
    expect map_of(planner) == "a"
    expect put_fairs(planner, "b", fairs, waiting_days: 1).status() == 200
    for id in ids { expect status_of(ann, id) == "blocked" }

    expect put_road(planner, "a/b", 60).status() == 200
    for id in ids { expect status_of(ann, id) == "confirmed" }
  })
}

test "a village can't be removed while the van sets out from it or stops in it" with scenarios {
  with_server(() => {
    (planner, _, _) = set_up_three_days()
    wait(2 * day)
    for id in ["b", "c"] { expect refused_removal(planner, id) == "409 needed_today" }

    // The van stays in c on the tour's last day, and needs no road.
    wait(day)
    expect planner.delete("/villages/b").status() == 200
    expect refused_removal(planner, "c") == "409 needed_today"
    wait(day)
    expect planner.delete("/villages/c").status() == 200
  })
}

test "today's route goes round a removed village, if there's a way" with scenarios {
  with_server(() => {
    planner = set_up_crossing()
    expect planner.delete("/villages/b").status() == 200
    expect todays_route(planner) == `["a","e","c"]`
    expect refused_removal(planner, "e") == "409 needed_today"
  })
}

test "a removal doesn't send the van back past a washout that's behind it" with scenarios {
  with_server(() => {
    planner = set_up_crossing()
    crossed = each("a/b", "b/c")
    report(planner, crossed, `{"already_crossed":true}`)
    expect refused_removal(planner, "b") == "409 needed_today"
    expect planner.delete("/villages/e").status() == 200
    expect todays_route(planner) == `["a","b","c"]`

    wait(day)
    expect planner.delete("/villages/b").status() == 200
  })
}

test "the days in a removed village stay as they were, and count if it's added again"
    with scenarios {
  with_server(() => {
    (planner, ann, crew) = set_up_three_days()
    _ = planner.put(
      "/villages/c",
      `{"name":"Chandpur","waiting_days":0,"markets":[{"day":"wednesday","audience":500}]}`,
    )
    id = booked(ann, "c", 3).text_at("id")
    wait(4 * day)
    past = crew.get("/itinerary?from=2027-03-01").json_at("stops")
    expect past.contains("Chandpur")

    for _ in 0..2 {
      expect planner.delete("/villages/c").status() == 200
      kill()
      start([])
      expect crew.get("/itinerary?from=2027-03-01").json_at("stops") == past
      expect put_fairs(planner, "c", [(6, 500), (7, 400)], waiting_days: 3).status() == 200
      expect crew.get("/itinerary?from=2027-03-01").json_at("stops") == past
    }

    expect put_tour(planner, "c", 6, 7).status() == 200
    expect rota(crew) == "b* c! b* c~ c*" and status_of(ann, id) == "done"
    expect crew.get("/itinerary").text_at("stops.0.name") == "c"
  })
}

test "a request and a road that race with a removal leave nothing that leads there" with scenarios {
  with_server(() => {
    (planner, ann, crew) = set_up_three_days()
    replies = simulate(only: [], () => tasks.map_index(3, i => match i {
      0 => planner.delete("/villages/c")
      1 => book(ann, "c", 3)
      else => put_road(planner, "a/c", 60)
    }))

    is_booked = replies[1].status() == 201
    expect is_booked or replies[1].status() == 404
    expect replies[2].status() is 200 | 404
    expect replies[0].int_at("blocked_visits.size") == if is_booked { 1 } else { 0 }
    expect map_of(crew) == "a b a-b" and rota(crew) == "b* b* b*"
  })
}
