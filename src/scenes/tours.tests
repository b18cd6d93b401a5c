// Scenes about setting the tour, and how its open days are filled.
import server/scenarios { day, TestClient, wait }
import ./client { booked, put_road, put_tour, put_village, refusal, rota, stops, with_server }
import ./maps { set_up_fairs, set_up_map, set_up_valley }

fn minutes_driven(client: TestClient) -> Int {
  reply = client.get("/itinerary")
  List.filled_by(reply.int_at("stops.size"), i => reply.int_at("stops.{i}.minutes")).sum()
}

test "the open days are filled with markets, and follow the planner's changes" with scenarios {
  with_server(() => {
    planner = set_up_valley()
    expect stops(planner) == "a* b* c* c d*"
    expect planner.get("/itinerary").json_at("stops.1")
      == `{"date":"2027-03-03","village":"b","name":"b","purpose":"suggested","rest":false,"audience":300,"route":["a","b"],"minutes":60}`

    _ = put_village(planner, "b", "friday", 900, 13)
    expect stops(planner) == "a* b c* b* b"
    _ = planner.put("/roads/b/c", `{"minutes":60,"closed":[{"from":"03-04","through":"03-05"}]}`)
    expect stops(planner) == "a* a a b* b"
    _ = planner.delete("/roads/a/b")
    expect stops(planner) == "a* a a a a"
  })
}

test "the van isn't sent to a market that has given way to a fair" with scenarios {
  with_server(() => {
    (_, _, crew) = set_up_map(
      [("a", [(3, 100)]), ("b", [(2, 100), (4, 500)])],
      [("a/b", 240)],
      last: 4,
      minutes: 240,
      waiting_days: 13,
    )

    expect rota(crew) == "a~ a* b*" and minutes_driven(crew) == 240
  })
}

test "the van still drives to a halt on the way to a show" with scenarios {
  with_server(() => {
    (_, _, crew) = set_up_map(
      [("a", []), ("b", []), ("c", [(3, 500)])],
      [("a/b", 240), ("b/c", 240)],
      last: 3,
      minutes: 240,
    )

    expect rota(crew) == "b c*"
  })
}

test "a planner's change leaves today's stop and earlier ones alone" with scenarios {
  with_server(() => {
    planner = set_up_valley()
    wait(2 * day)
    expect planner.get("/itinerary").text_at("stops.0.date") == "2027-03-03"
    expect refusal(put_road(planner, "a/b", 101)) == "409 needed_today"
    expect refusal(put_tour(planner, "b", 2, 6)) == "409 under_way"
    expect refusal(put_tour(planner, "a", 2, 2)) == "409 under_way"

    expect put_village(planner, "a", "wednesday", 900, 0).status() == 200
    expect put_tour(planner, "a", 2, 4).status() == 200
    expect stops(planner) == "a* b* c*"
  })
}

test "a later tour starts from its own base, and remembers the waiting periods" with scenarios {
  with_server(() => {
    planner = set_up_valley()
    wait(6 * day)
    expect refusal(put_tour(planner, "a", 7, 10)) == "409 too_late"
    expect put_tour(planner, "a", 9, 8).status() == 400
    expect put_tour(planner, "a", 9, 9 + 366).status() == 400
    expect put_tour(planner, "e", 9, 10).status() == 404
    expect put_tour(planner, "a", 9, 9).status() == 200
    expect stops(planner) == "a* b* c* c d* a"
    expect put_tour(planner, "a", 16, 16).status() == 200
    expect stops(planner) == "a* b* c* c d* a*"
  })
}

test "a tour that's put off doesn't wait on the shows that it no longer gives" with scenarios {
  with_server(() => {
    planner = set_up_valley()
    expect put_tour(planner, "a", 9, 13).status() == 200
    expect stops(planner) == "a* b* c* c d*"
  })
}

test "the tour's dates can't leave out a blocked visit" with scenarios {
  with_server(() => {
    (planner, ann, crew) = set_up_fairs([(10, 300)])
    id = booked(ann, "b", 10).text_at("id")
    expect crew.put("/roads/a/b/washout", "\{}").text_at("blocked_visits.0.id") == id

    before = (planner.get("/tour").body, stops(planner))
    expect refusal(put_tour(planner, "a", 2, 9, minutes: 120)) == "409 loses_visit"
    expect refusal(put_tour(planner, "a", 11, 11, minutes: 120)) == "409 loses_visit"
    expect (planner.get("/tour").body, stops(planner)) == before

    expect put_tour(planner, "a", 2, 10, minutes: 120).status() == 200
    expect ann.delete("/visits/{id}").status() == 204
    expect put_tour(planner, "a", 2, 9, minutes: 120).status() == 200
  })
}
