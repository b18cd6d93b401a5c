// Scenes about which visits are blocked when not all can be kept, and what happens when a blocked
// visit's day comes.
import server/scenarios { becomes_true, day, kill, set_disk_fault, start, TestClient, wait }
import ./client {
  book, booked, Fairs, fix_rest, join_as, put_fairs, put_road, put_village, report, rota, status_of,
  stops, with_server,
}
import ./maps { set_up_fairs, set_up_map, set_up_valley, Team }

// Without the road from b to c, the van can't be in one of them on the day after the other.
fn set_up_triangle(in_b: Fairs, in_c: Fairs, last: Int) -> Team {
  ways = [("a/b", 60), ("b/c", 60), ("a/c", 30)]
  set_up_map([("a", []), ("b", in_b), ("c", in_c)], ways, last, minutes: 60)
}

// Ann's visit to b on the 3rd is blocked, and b has another fair on this day.
fn block_visit(later_fair: Int) -> (TestClient, Text) {
  (_, ann, crew) = set_up_fairs([(3, 500), (later_fair, 300)])
  id = booked(ann, "b", 3).text_at("id")
  report(crew, "a/b", `{"through":"2027-03-04"}`)
  expect status_of(crew, id) == "blocked"
  (crew, id)
}

test "of two visits that can't both be kept, the one with the larger crowd is" with scenarios {
  with_server(() => {
    (in_b, in_c, expected) = each((50_000, 100, "b! b~"), (100, 50_000, "a~ c!"))
    (planner, ann, crew) = set_up_triangle([(2, in_b)], [(3, in_c)], last: 3)
    for (village, date) in each([("b", 2), ("c", 3)], [("c", 3), ("b", 2)]) {
      _ = booked(ann, village, date)
    }

    changed = match each("washout", "deletion", "slower") {
      "washout" => crew.put("/roads/b/c/washout", "\{}")
      "deletion" => planner.delete("/roads/b/c")
      else => put_road(planner, "b/c", 61)
    }

    expect changed.int_at("blocked_visits.size") == 1 and rota(crew) == expected
  })
}

test "a visit whose fair is taken away stays confirmed, but has no crowd to keep it"
    with scenarios {
  with_server(() => {
    (planner, ann, crew) = set_up_triangle([(2, 50_000)], [(3, 100)], last: 3)
    (in_b, in_c) = (booked(ann, "b", 2).text_at("id"), booked(ann, "c", 3).text_at("id"))
    expect put_fairs(planner, "b", [], waiting_days: 0).status() == 200
    expect status_of(ann, in_b) == "confirmed" and status_of(ann, in_c) == "confirmed"
    expect crew.get("/itinerary").int_at("stops.0.audience") == 0

    report(crew, "b/c", "\{}")
    expect status_of(ann, in_b) == "blocked" and status_of(ann, in_c) == "confirmed"
  })
}

// Staying in c would keep two visits as well, so the crowd decides (rule 7 in NOTES.md).
test "the larger crowd is kept if a day's halt then leads to as many visits" with scenarios {
  with_server(() => {
    (_, ann, crew) = set_up_triangle([(2, 50_000)], [(3, 100), (4, 100)], last: 4)
    for (village, date) in [("b", 2), ("c", 3), ("c", 4)] { _ = booked(ann, village, date) }
    expect crew.put("/roads/b/c/washout", "\{}").int_at("blocked_visits.size") == 1
    expect rota(crew) == "b! a c!"
  })
}

test "two visits come before one with a larger crowd" with scenarios {
  with_server(() => {
    (_, ann, crew) = set_up_triangle([(3, 50_000)], [(2, 100), (4, 100)], last: 4)
    for (village, date) in [("c", 2), ("b", 3), ("c", 4)] { _ = booked(ann, village, date) }
    expect crew.put("/roads/b/c/washout", "\{}").int_at("blocked_visits.size") == 1
    expect rota(crew) == "c! c~ c!"
  })
}

test "a confirmed rest comes before a larger crowd" with scenarios {
  with_server(() => {
    (planner, ann, crew) = set_up_triangle([(2, 50_000)], [(3, 100)], last: 4)
    for (village, date) in [("b", 2), ("c", 3)] { _ = booked(ann, village, date) }
    expect fix_rest(planner, 4, "c").status() == 200
    expect crew.put("/roads/b/c/washout", "\{}").int_at("blocked_visits.size") == 1
    expect rota(crew) == "a~ c! c~"
  })
}

test "of two blocked visits, the larger crowd comes back, but displaces nothing" with scenarios {
  with_server(() => {
    (planner, ann, crew) = set_up_triangle([(2, 50_000)], [(3, 100)], last: 3)
    for (village, date) in [("b", 2), ("c", 3)] { _ = booked(ann, village, date) }
    for ends in ["a/c", "b/c", "a/b"] { _ = planner.delete("/roads/{ends}") }
    expect rota(crew) == "a~ a~"

    // Both become possible at once, by way of e.
    expect put_fairs(planner, "e", []).status() == 200
    for (ends, minutes) in [("e/b", 45), ("e/c", 30), ("a/e", 10)] {
      expect put_road(planner, ends, minutes).status() == 200
    }

    expect rota(crew) == "b! b~"
    _ = put_road(planner, "e/b", 51)
    expect rota(crew) == "a~ c!"
    _ = put_road(planner, "e/b", 45)
    expect rota(crew) == "a~ c!"
  })
}

test "blocked visits don't come back at the cost of one that's confirmed" with scenarios {
  with_server(() => {
    planner = set_up_valley()
    ann = join_as(planner, "ann", "distributor")
    _ = put_village(planner, "e", "friday", 10, 13)
    _ = put_road(planner, "a/e", 60)
    expect book(ann, "c", 4).status() == 201 and book(ann, "d", 6).status() == 201
    expect planner.put("/roads/b/c/washout", "\{}").int_at("blocked_visits.size") == 2

    id = book(ann, "e", 5).text_at("id")
    expect planner.delete("/roads/b/c/washout").int_at("blocked_visits.size") == 2
    expect status_of(ann, id) == "confirmed"
  })
}

test "a missed visit's village gets its show without anyone making a change" with scenarios {
  with_server(() => {
    (crew, id) = block_visit(10)
    (days, is_stopped) = (each(3, 5), each(false, true))
    if is_stopped { kill() }
    wait(days * day)
    if is_stopped { start([]) }

    expect stops(crew) == "a a a a a a a a b* b" and status_of(crew, id) == "missed"
    expect crew.get("/itinerary?from=2027-03-10").int_at("stops.0.audience") == 300
  })
}

test "the server starts on a full disk, and catches up once there's room" with scenarios {
  with_server(() => {
    (crew, _) = block_visit(10)
    kill()
    wait(3 * day)
    set_disk_fault(:full)
    start([])
    expect stops(crew) == "a a a a a a a a a a"

    set_disk_fault(:ok)
    expect becomes_true(2m, () => stops(crew) == "a a a a a a a a b* b")
  })
}

test "a blocked visit that comes back still keeps its village's later fair from a show"
    with scenarios {
  with_server(() => {
    (crew, id) = block_visit(10)
    wait(day)
    expect crew.delete("/roads/a/b/washout").status() == 200
    expect status_of(crew, id) == "confirmed"
    wait(4 * day)
    expect stops(crew) == "a b! b b b b b b b b" and status_of(crew, id) == "done"
  })
}

test "a fair on the day after a missed visit gets its show" with scenarios {
  with_server(() => {
    (crew, _) = block_visit(4)
    report(crew, "a/b", `{"through":"2027-03-03"}`)
    wait(3 * day)
    expect stops(crew) == "a a b* b b b b b b b"
  })
}

test "today's visit holds nothing if the van passes it up for a confirmed one" with scenarios {
  with_server(() => {
    (planner, ann, crew) = set_up_fairs([(2, 500), (10, 300)], in_a: [(2, 100)])
    for (id, fair_day) in [("c", 2), ("d", 3)] { _ = put_fairs(planner, id, [(fair_day, 200)]) }
    for ends in ["a/c", "a/d", "c/d"] { _ = put_road(planner, ends, 120) }
    id = booked(ann, "b", 2).text_at("id")
    report(crew, "a/b", "\{}")
    expect booked(ann, "d", 3).text_at("status") == "confirmed"
    expect crew.delete("/roads/a/b/washout").status() == 200
    wait(day)
    expect stops(crew).starts_with("c* d! ")

    // Today is chosen again. The van could get to b, but not from there to d by tomorrow.
    report(crew, "a/c", `{"through":"2027-03-02"}`)
    expect stops(crew).starts_with("a* d! ") and status_of(ann, id) == "blocked"
    expect crew.get("/itinerary?from=2027-03-10").text_at("stops.0.purpose") == "suggested"
  })
}
