// Scenes in which visits are requested, moved, canceled and listed.
import server/scenarios { day, Reply, wait }
import ./client {
  book, booked, join_as, put_date, put_road, put_tour, put_village, refusal, status_of, stops,
  with_server,
}
import ./maps { set_up_pair, set_up_valley }

// Returns each listed visit's date and status.
fn visits_in(page: Reply) -> List<Text> {
  List.filled_by(page.int_at("visits.size"), i => {
    "{page.text_at("visits.{i}.date")} {page.text_at("visits.{i}.status")}"
  })
}

test "suggested stops give way to a firm request" with scenarios {
  with_server(() => {
    planner = set_up_valley()
    ann = join_as(planner, "ann", "distributor")
    _ = planner.put(
      "/villages/c",
      `{"name":"c","waiting_days":13,"markets":[{"day":"thursday","audience":900}],"fairs":[{"date":"2027-03-06","audience":5}]}`,
    )
    expect stops(planner) == "a* b* c* c d*"

    // It takes d's day, and c's own market is then within its waiting period.
    booked = book(ann, "c", 6)
    expect booked.status() == 201 and booked.text_at("status") == "confirmed"
    expect stops(planner) == "a* b* b b c!"

    wait(6 * day)
    expect status_of(ann, booked.text_at("id")) == "done"
    expect ann.get("/visits").int_at("visits.size") == 0
    expect ann.get("/visits?from=2027-03-06").text_at("visits.0.distributor") == "ann"
  })
}

test "a request that can't be met says why, and changes nothing" with scenarios {
  with_server(() => {
    planner = set_up_valley()
    ann = join_as(planner, "ann", "distributor")
    _ = put_village(planner, "e", "friday", 300, 0)
    _ = put_village(planner, "f", "wednesday", 300, 0)
    _ = put_road(planner, "a/e", 60)
    _ = put_tour(planner, "a", 2, 14)
    expect book(ann, "b", 3).status() == 201 and book(ann, "d", 6).status() == 201

    before = stops(planner)
    expect book(planner, "c", 4).status() == 403
    expect book(ann, "z", 4).status() == 404
    expect refusal(book(ann, "a", 1)) == "409 too_late"
    expect refusal(book(ann, "a", 16)) == "409 outside_tour"
    expect refusal(book(ann, "c", 5)) == "409 no_market"
    expect refusal(book(ann, "f", 3)) == "409 date_taken"
    expect refusal(book(ann, "b", 10)) == "409 too_soon"
    expect refusal(book(ann, "f", 10)) == "409 unreachable"
    expect refusal(book(ann, "e", 5)) == "409 unreachable"  // It could, but would then miss d.
    expect stops(planner) == before and ann.get("/visits").int_at("visits.size") == 2
  })
}

test "a planner's choices can't cost a firm visit, but a closed road blocks it" with scenarios {
  with_server(() => {
    planner = set_up_valley()
    ann = join_as(planner, "ann", "distributor")
    _ = put_tour(planner, "a", 2, 20)
    id = book(ann, "d", 6).text_at("id")
    expect book(ann, "d", 20).status() == 201
    expect refusal(put_tour(planner, "a", 2, 19)) == "409 loses_visit"
    expect refusal(put_tour(planner, "a", 2, 20, minutes: 59)) == "409 loses_visit"
    expect refusal(put_village(planner, "d", "saturday", 300, 14)) == "409 too_soon"
    expect put_village(planner, "d", "sunday", 300, 13).status() == 200
    expect status_of(ann, id) == "confirmed"

    _ = planner.put("/roads/c/d", `{"minutes":60,"closed":[{"from":"03-01","through":"03-06"}]}`)
    expect status_of(ann, id) == "blocked"
      and ann.get("/visits/{id}").text_at("date") == "2027-03-06"
    _ = put_road(planner, "c/d", 60)
    expect status_of(ann, id) == "confirmed"
  })
}

test "a planner can propose a new date, but only the distributor moves the visit" with scenarios {
  with_server(() => {
    planner = set_up_valley()
    (ann, bo) = (join_as(planner, "ann", "distributor"), join_as(planner, "bo", "distributor"))
    _ = put_tour(planner, "a", 2, 20)
    visit = "/visits/{book(ann, "b", 3).text_at("id")}"
    expect put_date(planner, "{visit}/date", 10).status() == 403
      and planner.delete(visit).status() == 403
    expect put_date(bo, "{visit}/date", 10).status() == 404 and bo.delete(visit).status() == 404

    before = stops(planner)
    expect refusal(put_date(planner, "{visit}/proposal", 11)) == "409 no_market"
    expect put_date(planner, "{visit}/proposal", 17).status() == 200
    expect bo.delete("{visit}/proposal").status() == 404
    expect ann.delete("{visit}/proposal").status() == 204
    expect put_date(planner, "{visit}/proposal", 10).status() == 200
    expect ann.get(visit).text_at("proposed_date") == "2027-03-10"
    expect ann.get(visit).text_at("date") == "2027-03-03" and stops(planner) == before

    // A visit's old date doesn't count against its new one.
    expect refusal(put_date(ann, "{visit}/date", 11)) == "409 no_market"
    moved = put_date(ann, "{visit}/date", 10)
    expect moved.text_at("status") == "confirmed" and not moved.contains("proposed_date")
    expect stops(planner).split(' ').list().find("b!") == 8
  })
}

test "a proposed date isn't held, and the proposal stays when agreeing to it is refused"
    with scenarios {
  with_server(() => {
    (planner, ann, _) = set_up_pair([(2, 100), (4, 100)], last: 4)
    visit = "/visits/{booked(ann, "b", 2).text_at("id")}"
    expect put_date(planner, "{visit}/proposal", 4).status() == 200
    _ = booked(join_as(planner, "bo", "distributor"), "b", 4)

    expect refusal(put_date(ann, "{visit}/date", 4)) == "409 date_taken"
    shown = ann.get(visit)
    expect shown.text_at("status") == "confirmed" and shown.text_at("date") == "2027-03-02"
    expect shown.text_at("proposed_date") == "2027-03-04"
  })
}

test "a distributor can cancel a visit until its day" with scenarios {
  with_server(() => {
    planner = set_up_valley()
    ann = join_as(planner, "ann", "distributor")
    (first, second) = (book(ann, "a", 2).text_at("id"), book(ann, "b", 3).text_at("id"))
    wait(day)
    expect refusal(ann.delete("/visits/{first}")) == "409 begun"
    expect refusal(put_date(ann, "/visits/{first}/date", 4)) == "409 begun"
    expect ann.delete("/visits/{second}").status() == 204
    expect stops(planner) == "a! b* c* c d*" and ann.get("/visits/{second}").status() == 404
  })
}

test "a distributor pages through past visits by repeating `from` with the cursor" with scenarios {
  with_server(() => {
    (_, ann, _) = set_up_pair([(2, 100), (3, 100), (4, 100), (5, 100)], last: 5)
    for date in 2..=5 { _ = booked(ann, "b", date) }
    wait(4 * day)

    path = "/visits?from=2027-03-02&limit=2"
    first = ann.get(path)
    expect visits_in(first) == ["2027-03-02 done", "2027-03-03 done"]
    second = ann.get("{path}&cursor={first.text_at("next")}")
    expect visits_in(second) == ["2027-03-04 done", "2027-03-05 confirmed"]
  })
}
