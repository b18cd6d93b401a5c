// Scenes about washout reports, and what they do to the road and to today's stop. In order, they
// cover a washout's dates, today's route, halts that the crew names, and shows that come back.
import server/scenarios { day, kill, start, TestClient, wait }
import ./client {
  across_in_b, book, booked, first_washout, join_as, put_date, put_fairs, put_road, put_tour,
  put_village, refusal, refused, report, rota, status_of, stops, todays_route, with_server,
}
import ./maps {
  five_fairs, set_up_crossing, set_up_fairs, set_up_five_days, set_up_map, set_up_pair,
  set_up_valley,
}

// It's the 2nd, b is booked for the 6th, and the only road there is washed out through the 3rd.
// Returns the crew and the visit's id.
fn set_up_short_washout() -> (TestClient, Text) {
  (_, ann, crew) = set_up_pair([(6, 500)], last: 6)
  id = booked(ann, "b", 6).text_at("id")
  wait(day)
  report(crew, "a/b", `{"through":"2027-03-03"}`)
  expect status_of(crew, id) == "confirmed"
  (crew, id)
}

// The van sets out from a for c, and the crew halts in b. Returns the planner and the crew.
fn set_up_stuck_crew() -> (TestClient, TestClient) {
  (planner, _, crew) = set_up_map(
    [("a", []), ("b", []), ("c", [(2, 500)]), ("e", [(2, 100)])],
    [("a/b", 30), ("b/c", 30), ("a/e", 30)],
    last: 3,
    minutes: 60,
  )

  wait(day)
  expect todays_route(crew) == `["a","b","c"]`
  report(crew, "b/c", `{"halt_at":"b"}`)
  (planner, crew)
}

test "a washout has the rest planned again, and a visit that's cut off keeps its date"
    with scenarios {
  with_server(() => {
    planner = set_up_valley()
    (ann, crew) = (join_as(planner, "ann", "distributor"), join_as(planner, "raj", "crew"))
    id = book(ann, "d", 6).text_at("id")
    wait(2 * day)
    expect ann.put("/roads/b/c/washout", "\{}").status() == 403
    expect crew.put("/roads/a/c/washout", "\{}").status() == 404
    expect crew.put("/roads/b/c/washout", `{"through":"2027-03-02"}`).status() == 400

    expect crew.put("/roads/c/b/washout", `{"through":"2027-03-04"}`).int_at("blocked_visits.size")
      == 0
    expect stops(crew) == "a* b* b c d!"
    expect crew.put("/roads/c/b/washout", "\{}").text_at("blocked_visits.0.id") == id
    expect stops(crew) == "a* b* b b b" and status_of(ann, id) == "blocked"
    expect crew.get("/itinerary").text_at("blocked_visits.0.date") == "2027-03-06"

    // A new driving time doesn't mend the road.
    expect put_road(planner, "b/c", 70).int_at("blocked_visits.size") == 1
    expect crew.delete("/roads/b/c/washout").int_at("blocked_visits.size") == 0
    expect stops(crew) == "a* b* c* c d!" and status_of(ann, id) == "confirmed"
  })
}

test "a second report that says where the crew is keeps the washout's end" with scenarios {
  with_server(() => {
    (crew, id) = set_up_short_washout()
    report(crew, "a/b", each(`{"halt_at":"a"}`, `{"already_crossed":false}`))
    expect first_washout(crew) == `{"from":"2027-03-02","through":"2027-03-03"}`
    expect status_of(crew, id) == "confirmed"

    report(crew, "a/b", "\{}")
    expect first_washout(crew) == `{"from":"2027-03-02"}` and status_of(crew, id) == "blocked"
  })
}

test "a washout's end is passed on as if it were repeated, until it's over" with scenarios {
  with_server(() => {
    (crew, _) = set_up_short_washout()
    wait(day)
    expect crew.put("/roads/a/b/washout", across_in_b).status() == 400

    wait(day)
    report(crew, "a/b", `{"halt_at":"a"}`)
    expect first_washout(crew) == `{"from":"2027-03-04"}`
  })
}

test "a washout on today's route leads to a detour, or else to another stop" with scenarios {
  with_server(() => {
    planner = set_up_valley()
    ann = join_as(planner, "ann", "distributor")
    _ = put_village(planner, "e", "wednesday", 10, 13)
    for ends in ["a/e", "e/b"] { _ = put_road(planner, ends, 50) }
    _ = put_tour(planner, "a", 2, 10)
    id = book(ann, "b", 3).text_at("id")
    wait(2 * day)

    _ = planner.put("/roads/a/b/washout", `{"through":"2027-03-03"}`)
    expect planner.get("/itinerary").json_at("stops.0.route") == `["a","e","b"]`
    _ = planner.put("/roads/e/b/washout", `{"through":"2027-03-03"}`)
    expect stops(planner).starts_with("a* e* ") and status_of(ann, id) == "blocked"

    // The show was never given, so no waiting period stands in the way of another date.
    wait(day)
    expect status_of(ann, id) == "missed"
    expect put_date(ann, "/visits/{id}/date", 10).text_at("status") == "confirmed"
  })
}

test "the van isn't sent back over a road that has washed out behind it" with scenarios {
  with_server(() => {
    planner = set_up_crossing()
    report(planner, "a/b", `{"already_crossed":true}`)

    // The way by e is now quicker, but starts on the other side of the washout.
    expect put_road(planner, "a/e", 10).status() == 200
    expect todays_route(planner) == `["a","b","c"]`
    expect refusal(put_road(planner, "b/c", 61)) == "409 needed_today"
    expect put_road(planner, "b/c", 60).status() == 200
    expect planner.get("/itinerary").int_at("stops.0.minutes") == 100
  })
}

test "the road that washed out behind the van can't be deleted until the next day" with scenarios {
  with_server(() => {
    (planner, _, crew) = set_up_map(
      [("a", []), ("b", []), ("c", [(2, 500)]), ("e", [])],
      [("a/b", 40), ("b/c", 40), ("a/e", 45), ("e/c", 45)],
      last: 3,
      minutes: 100,
    )

    wait(day)
    report(crew, "a/b", `{"already_crossed":true}`)
    expect refused(planner, () => planner.delete("/roads/a/b")) == "409 needed_today"
    expect todays_route(crew) == `["a","b","c"]` and first_washout(crew) == `{"from":"2027-03-03"}`

    wait(day)
    expect planner.delete("/roads/a/b").status() == 200
    expect crew.get("/itinerary?from=2027-03-02").json_at("stops.0.route") == `["a","b","c"]`
  })
}

test "a crew that's caught between two washouts is asked where they'll halt" with scenarios {
  with_server(() => {
    planner = set_up_crossing()
    report(planner, "a/b", `{"already_crossed":true}`)
    second = planner.put("/roads/b/c/washout", "\{}")
    expect todays_route(planner) == `["a","b","c"]`
    expect refusal(second) == "409 halt_needed"

    report(planner, "b/c", `{"halt_at":"b"}`)
    expect stops(planner) == "b b"
  })
}

test "the crew can correct a report that left the van on the wrong side" with scenarios {
  with_server(() => {
    planner = set_up_valley()
    (ann, crew) = (join_as(planner, "ann", "distributor"), join_as(planner, "raj", "crew"))
    id = book(ann, "b", 3).text_at("id")
    wait(2 * day)
    _ = crew.put("/roads/a/b/washout", "\{}")
    if each(false, true) { expect crew.delete("/roads/a/b/washout").status() == 200 }
    expect stops(crew).starts_with("a* a ")

    across = crew.put("/roads/a/b/washout", `{"already_crossed":true}`)
    expect across.status() == 409 and refusal(across) == "409 halt_needed"
    report(crew, "a/b", `{"already_crossed":true,"halt_at":"b"}`)
    expect stops(crew) == "a* b! c* c d*" and status_of(ann, id) == "confirmed"
  })
}

test "the crew can say that they didn't get across after all" with scenarios {
  with_server(() => {
    planner = set_up_valley()
    wait(2 * day)
    _ = planner.put("/roads/a/b/washout", `{"already_crossed":true}`)
    report(planner, "a/b", `{"already_crossed":false}`)
    expect stops(planner) == "a* a a a a"
  })
}

test "the crew can say that they got across, or where they've had to halt" with scenarios {
  with_server(() => {
    planner = set_up_valley()
    crew = join_as(planner, "raj", "crew")
    expect refusal(crew.put("/roads/a/b/washout", `{"halt_at":"a"}`)) == "409 outside_tour"
    wait(2 * day)
    for body in [`{"already_crossed":true}`, `{"through":"2027-03-09"}`, `{"halt_at":"b"}`] {
      expect crew.put("/roads/a/b/washout", body).text_at("road.washout.from") == "2027-03-04"
      expect stops(crew) == "a* b* c* c d*"
    }

    wait(day)
    expect crew.put("/roads/c/d/washout", `{"halt_at":"z"}`).status() == 404
    expect refusal(crew.put("/roads/c/d/washout", `{"halt_at":"a"}`)) == "409 unreachable"
    report(crew, "c/d", `{"through":"2027-03-04","halt_at":"b"}`)
    expect stops(crew) == "a* b* b c d*"
  })
}

test "a report is refused whole if its halt is more than a day's drive away" with scenarios {
  with_server(() => {
    (_, _, crew) = set_up_map(
      [("a", []), ("b", []), ("c", [(2, 500)]), ("d", [])],
      [("a/b", 30), ("b/c", 30), ("b/d", 31)],
      last: 3,
      minutes: 60,
    )

    wait(day)
    expect refused(crew, () => crew.put("/roads/b/c/washout", `{"halt_at":"d"}`))
      == "409 unreachable"
    expect not crew.get("/roads").contains("washout")
    expect stops(crew).starts_with("c* ") and todays_route(crew) == `["a","b","c"]`
  })
}

test "a later report doesn't overrule the halt that the crew named" with scenarios {
  with_server(() => {
    (planner, crew) = set_up_stuck_crew()
    expect refused(planner, () => planner.put("/roads/a/b/washout", "\{}")) == "409 halt_needed"
    expect rota(crew) == "b b~"

    report(planner, "a/b", `{"already_crossed":true}`)
    expect rota(crew) == "b b~"
  })
}

test "a later report takes a detour to the halt that the crew named, while there is one"
    with scenarios {
  with_server(() => {
    (_, _, crew) = set_up_map(
      [("a", []), ("b", []), ("c", [(2, 500)]), ("e", [])],
      [("a/b", 30), ("b/c", 30), ("a/e", 25), ("e/b", 25)],
      last: 3,
      minutes: 60,
    )

    wait(day)
    report(crew, "b/c", `{"halt_at":"b"}`)
    report(crew, "a/b", "\{}")
    expect rota(crew) == "b b~" and todays_route(crew) == `["a","e","b"]`
    expect crew.get("/itinerary").int_at("stops.0.minutes") == 50
    expect refusal(crew.put("/roads/e/b/washout", "\{}")) == "409 halt_needed"
  })
}

test "a named halt outlasts its washout and a restart, until the crew names another"
    with scenarios {
  with_server(() => {
    (planner, crew) = set_up_stuck_crew()
    first_road = "/roads/b/c/washout"
    again = if each(false, true) { crew.put(first_road, "\{}") } else { crew.delete(first_road) }
    expect again.status() == 200
    kill()
    start([])
    expect refused(planner, () => planner.put("/roads/a/b/washout", "\{}")) == "409 halt_needed"
    report(planner, "a/e", "\{}")
    expect rota(crew) == "b b~"

    report(crew, "a/b", `{"halt_at":"a"}`)
    expect rota(crew) == "a~ a~"
  })
}

test "a named halt binds no report after midnight" with scenarios {
  with_server(() => {
    (planner, crew) = set_up_stuck_crew()
    expect put_fairs(planner, "e", [(3, 100)]).status() == 200
    wait(day)
    expect rota(crew) == "b e*"
    report(planner, "a/b", "\{}")
    expect rota(crew) == "b b~"
  })
}

test "today's blocked visit comes back if the van goes to its village after all" with scenarios {
  with_server(() => {
    planner = set_up_valley()
    ann = join_as(planner, "ann", "distributor")
    _ = put_village(planner, "e", "wednesday", 10, 13)
    _ = put_road(planner, "a/e", 60)
    id = book(ann, "b", 3).text_at("id")
    wait(2 * day)

    // The first report names the wrong road.
    _ = planner.put("/roads/a/b/washout", "\{}")
    _ = planner.delete("/roads/a/b/washout")
    expect stops(planner).starts_with("a* e* ") and status_of(ann, id) == "blocked"

    report(planner, "a/e", each("\{}", `{"halt_at":"b"}`))
    expect stops(planner) == "a* b! c* c d*"
    expect status_of(ann, id) == "confirmed"
  })
}

test "today's blocked visit stays blocked if a later one has taken its waiting period"
    with scenarios {
  with_server(() => {
    planner = set_up_valley()
    ann = join_as(planner, "ann", "distributor")
    _ = put_tour(planner, "a", 2, 10)
    id = book(ann, "b", 3).text_at("id")
    wait(2 * day)
    _ = planner.put("/roads/a/b/washout", "\{}")
    _ = planner.delete("/roads/a/b/washout")
    expect book(ann, "b", 10).status() == 201

    report(planner, "c/d", `{"halt_at":"b"}`)
    expect stops(planner).starts_with("a* b ") and status_of(ann, id) == "blocked"
  })
}

test "a corrected report brings back the show that the crew gave" with scenarios {
  with_server(() => {
    (_, _, crew) = set_up_fairs([(2, 500), (5, 300)])
    wait(day)
    expect stops(crew).starts_with("b* ")
    report(crew, "a/b", "\{}")
    expect stops(crew).starts_with("a ")
    if each(false, true) {
      kill()
      start([])
    }

    report(crew, "a/b", across_in_b)
    expect stops(crew) == "b* b b b b b b b b b"
    expect crew.get("/itinerary").json_at("stops.0")
      == `{"date":"2027-03-02","village":"b","name":"b","purpose":"suggested","rest":false,"audience":500,"route":["a","b"],"minutes":60}`
  })
}

test "a show that's brought back frees the village whose show had replaced it" with scenarios {
  with_server(() => {
    (_, _, crew) = set_up_fairs([(2, 500), (5, 300)], in_a: [(2, 100), (6, 80)])
    wait(day)
    report(crew, "a/b", "\{}")
    expect stops(crew).starts_with("a* ")
    report(crew, "a/b", across_in_b)
    expect crew.delete("/roads/a/b/washout").status() == 200
    expect stops(crew) == "b* b b b a* a a a a a"

    // That one was taken off by a report too.
    report(crew, "a/b", `{"halt_at":"a"}`)
    expect stops(crew) == "a* a a a a a a a a a"
    report(crew, "a/b", across_in_b)
    expect stops(crew) == "b* b b b b b b b b b"
  })
}

test "a show isn't brought back while a visit that was booked since is too near" with scenarios {
  with_server(() => {
    (_, ann, crew) = set_up_fairs([(2, 500), (5, 300)])
    wait(day)
    report(crew, "a/b", `{"through":"2027-03-03"}`)
    id = booked(ann, "b", 5).text_at("id")
    correction = `{"through":"2027-03-03","already_crossed":true,"halt_at":"b"}`
    report(crew, "a/b", correction)
    expect stops(crew) == "b b b b! b b b b b b" and status_of(ann, id) == "confirmed"

    expect ann.delete("/visits/{id}").status() == 204
    report(crew, "a/b", correction)
    expect stops(crew) == "b* b b b b b b b b b"
  })
}

test "a show that's brought back has the crowd as it now is, and needs one" with scenarios {
  with_server(() => {
    (planner, _, crew) = set_up_fairs([(2, 500)])
    wait(day)
    report(crew, "a/b", "\{}")
    (fair_day, purpose, audience) = each((2, "suggested", 700), (3, "halt", 0))
    expect put_fairs(planner, "b", [(fair_day, 700)]).status() == 200
    report(crew, "a/b", across_in_b)
    shown = crew.get("/itinerary")
    expect shown.text_at("stops.0.village") == "b" and shown.text_at("stops.0.purpose") == purpose
    expect shown.int_at("stops.0.audience") == audience
  })
}

test "the crew's halt has no show if none was taken off there today" with scenarios {
  with_server(() => {
    (_, _, crew) = set_up_fairs([(2, 500), (3, 9), (5, 300)], in_a: [(2, 100), (6, 80)])
    wait(day)
    report(crew, "a/b", `{"halt_at":"a"}`)
    expect stops(crew).starts_with("a ")

    // The show in b was yesterday's.
    wait(day)
    expect crew.delete("/roads/a/b/washout").status() == 200
    report(crew, "a/b", across_in_b)
    expect stops(crew).starts_with("a b ")
  })
}

test "a firm show that was taken off comes back as suggested once its visit is canceled"
    with scenarios {
  with_server(() => {
    (planner, ann, crew) = set_up_five_days()
    expect put_fairs(planner, "b", five_fairs, waiting_days: 13).status() == 200
    id = booked(ann, "b", 2).text_at("id")
    wait(day)
    report(crew, "a/b", "\{}")
    expect status_of(ann, id) == "blocked" and ann.delete("/visits/{id}").status() == 204

    report(crew, "a/b", across_in_b)
    expect stops(crew) == "b* b b b b"
    expect crew.get("/itinerary").int_at("stops.0.audience") == 100
  })
}
