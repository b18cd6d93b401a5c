// Scenes about what one distributor can learn of another's visits (rule 6 in NOTES.md).
import server/scenarios { anonymous, move_clock, TestClient }
import server/two_worlds
import ./client {
  book, booked, join_as, put_date, put_road, put_tour, put_village, refusal, with_server,
}
import ./maps { set_up_valley }

// A request for a date has to depend on other visits. The tests below say how much it may tell.
const asks_for_a_date = ["POST /visits", "PUT /visits/:id/date"]

// The valley with a longer tour, and two more villages: e is beside a, and f is beside d.
fn set_up_rivals() -> (TestClient, TestClient, TestClient) {
  planner = set_up_valley()
  for (id, ends) in [("e", "a/e"), ("f", "d/f")] {
    expect put_village(planner, id, "friday", 300, 0).status() == 200
    expect put_road(planner, ends, 60).status() == 200
  }

  expect put_tour(planner, "a", 2, 20).status() == 200
  (planner, join_as(planner, "ann", "distributor"), join_as(planner, "bo", "distributor"))
}

test "a distributor sees only their own visits" with scenarios {
  with_server(() => {
    planner = set_up_valley()
    (ann, bo) = (join_as(planner, "ann", "distributor"), join_as(planner, "bo", "distributor"))
    (anns, bos) = (book(ann, "b", 3).text_at("id"), book(bo, "c", 4).text_at("id"))
    expect bo.get("/visits/{anns}").status() == 404 and bo.get("/itinerary").status() == 403
    expect not ann.get("/visits").contains(bos) and not bo.get("/visits").contains(anns)

    first = planner.get("/visits?limit=1")
    expect first.text_at("visits.0.id") == anns
    expect planner.get("/visits?cursor={first.text_at("next")}").text_at("visits.0.id") == bos
    expect not ann.get("/visits?cursor={first.text_at("next")}").contains(bos)
    expect ann.get("/visits").text_at("visits.0.id") == anns
  })
}

test "Bo can't tell that Ann has a visit that isn't in his way" with scenarios {
  set_time_limit(5m)
  two_worlds.run(with_server, except: asks_for_a_date, scene: worlds => {
    (_, ann, bo) = set_up_rivals()

    // An id that's made from the time counts the changes while the clock stands still.
    move_clock(-30s)
    anns = worlds.secretly(owner: ann, outsiders: [bo, anonymous()], () => booked(ann, "b", 3))
    expect put_date(bo, "/visits/{anns.text_at("id")}/date", 10).status() == 404

    bos = "/visits/{booked(bo, "c", 4).text_at("id")}"
    expect put_date(bo, "{bos}/date", 11).status() == 200
    _ = booked(bo, "d", 20)
    worlds.also_get(["/visits?limit=1", "/visits?from=2027-03-01"])
  })
}

test "Bo can't tell whose visit is in his way, or that a planner proposed to move it"
    with scenarios {
  set_time_limit(5m)
  two_worlds.run(with_server, worlds => {
    (planner, ann, bo) = set_up_rivals()
    cy = join_as(planner, "cy", "distributor")
    bos = "/visits/{booked(bo, "c", 18).text_at("id")}"
    _ = worlds.secretly_either(
      owner: ann,
      outsiders: [bo],
      () => booked(ann, "d", 6),
      () => {
        cys = booked(cy, "d", 6)
        expect put_date(planner, "/visits/{cys.text_at("id")}/proposal", 13).status() == 200
        cys
      },
    )

    expect refusal(book(bo, "d", 6)) == "409 date_taken"
    expect refusal(book(bo, "d", 13)) == "409 too_soon"
    expect refusal(book(bo, "e", 5)) == "409 unreachable"
    expect put_date(bo, "{bos}/date", 4).status() == 200
  })
}

test "a refusal doesn't say where or when the visit in the way is" with scenarios {
  set_time_limit(5m)

  // Ann books one of two visits, and each is in the way of Bo's.
  (one, other, bos, code) = each(
    (("e", 12), ("f", 12), ("e", 12), "date_taken"),
    (("b", 3), ("b", 17), ("b", 10), "too_soon"),
    (("d", 13), ("c", 11), ("e", 12), "unreachable"),
  )

  two_worlds.run(with_server, except: asks_for_a_date, scene: worlds => {
    (_, ann, bo) = set_up_rivals()
    _ = worlds.secretly_either(
      owner: ann,
      outsiders: [bo],
      () => booked(ann, one.0, one.1),
      () => booked(ann, other.0, other.1),
    )
    expect refusal(book(bo, bos.0, bos.1)) == "409 {code}"
  })
}
