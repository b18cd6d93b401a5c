// These tests run the real server, with the helpers in scenes/.
import tasks
import server/access_test { Customer }
import server/request_search
import server/scenarios { day, Reply, TestClient, wait }
import ./scenes/client {
  book, booked, enter, fix_rest, join_as, log_in_planner, put_date, put_tour, put_village, refusal,
  rota, status_of, stops, with_server,
}
import ./scenes/maps { put_limit, set_up_five_days, set_up_valley }

test "of several requests at once for the same date, one is accepted" with scenarios {
  with_server(() => {
    planner = set_up_valley()
    clients = ["ann", "bo", "cy"].map(name => join_as(planner, name, "distributor"))
    statuses = simulate(only: [], () => tasks.map_index(3, i => book(clients[i], "c", 4).status()))
    expect statuses.sorted() == [201, 409, 409]
  })
}

fn book_once(client: TestClient, i: Int) -> Reply {
  book(client.with_header("idempotency-key", "key-{i}"), ["b", "c"][i], 3 + i)
}

test "whatever fails, an accepted visit is kept and a retry gets the same answer" with scenarios {
  set_time_limit(5m)
  with_server(() => {
    planner = set_up_valley()
    ann = join_as(planner, "ann", "distributor")
    replies = simulate(() => tasks.map_index(2, i => book_once(ann, i)))
    for reply in replies {
      if reply.end is :status(201) { expect status_of(ann, reply.text_at("id")) == "confirmed" }
    }

    expect tasks.map_index(2, i => book_once(ann, i).status()) == [201, 201]
    expect ann.get("/visits").int_at("visits.size") == 2 and stops(planner) == "a* b! c! c d*"
  })
}

test "a request that races with a washout is refused or blocked, and never driven" with scenarios {
  with_server(() => {
    planner = set_up_valley()
    (ann, crew) = (join_as(planner, "ann", "distributor"), join_as(planner, "raj", "crew"))
    replies = simulate(only: [], () => tasks.map_index(2, i => {
      if i == 0 { book(ann, "d", 6) } else { crew.put("/roads/c/d/washout", "\{}") }
    }))

    is_booked = replies[0].status() == 201
    expect is_booked or refusal(replies[0]) == "409 unreachable"
    expect replies[1].int_at("blocked_visits.size") == if is_booked { 1 } else { 0 }
    expect stops(crew) == "a* b* c* c c"
  })
}

test "of a request, a fixed rest and a limit that can't all be met at once, two are"
    with scenarios {
  with_server(() => {
    (planner, ann, crew) = set_up_five_days()
    _ = booked(ann, "b", 2)

    // The rest in c needs a drive on the 4th, which would be a third working day after the visits.
    replies = simulate(only: [], () => tasks.map_index(3, i => match i {
      0 => book(ann, "b", 3)
      1 => fix_rest(planner, 5, "c")
      else => put_limit(planner, 2)
    }))

    expect replies.count(reply => reply.status() < 300) == 2
    for i, code in ["unreachable", "unreachable", "loses_rest"] {
      expect replies[i].status() < 300 or refusal(replies[i]) == "409 {code}"
    }

    days = rota(crew).split(' ').list()
    expect (days[1] == "b!") == (replies[0].status() == 201)
    expect (days[3] == "c~") == (replies[1].status() == 200)
    expect planner.get("/tour").contains("max_work_days") == (replies[2].status() == 200)
  })
}

fn with_valley(scene: fn()) {
  with_server(() => {
    planner = set_up_valley()
    _ = put_tour(planner, "a", 2, 31)
    _ = join_as(planner, "raj", "crew")
    wait(day)
    scene()
  })
}

// Each distributor is a customer, with a visit in a village of their own.
fn set_up_customer(name: Str) -> Customer {
  (planner, crew) = (log_in_planner(), enter("/login", "raj"))
  distributor = join_as(planner, name, "distributor")
  (village, date) = if name == access_test.names[0] { ("b", 3) } else { ("c", 4) }
  visit = "/visits/{book(distributor, village, date).text_at("id")}"
  _ = put_date(distributor, "{visit}/date", date + 7)
  _ = put_date(planner, "{visit}/proposal", date + 14)
  _ = distributor.delete("/visits/{book(distributor, "d", 13).text_at("id")}")
  _ = planner.put("/roads/c/d", `{"minutes":60,"closed":[{"from":"03-20","through":"03-21"}]}`)
  _ = crew.put("/roads/c/d/washout", `{"through":"2027-03-04","halt_at":"a"}`)
  for rest_day in [25, 26] { _ = fix_rest(planner, rest_day, "b") }
  _ = planner.delete("/rests/2027-03-26")
  for id in ["e", "f"] { _ = put_village(planner, id, "friday", 300, 0) }
  _ = planner.delete("/villages/f")

  spare = enter("/login", name)
  Customer {
    people: [distributor],
    staff: [planner, crew],
    staff_only: [
      "/people/*",
      "/roads/*",
      "/itinerary",
      "/rests/*",
      "PUT /villages/:id",
      "DELETE /villages/:id",
      "PUT /tour",
      "PUT /visits/:id/proposal",
    ],
    leavers: [(spare, spare.new_request("POST", "/logout", ""))],
  }
}

test "each route keeps distributors apart" with scenarios {
  set_time_limit(5m)
  access_test.run(with_valley, set_up_customer, [:shared_table("stops"), :shared("GET /villages")])
}

// This fails if a generated request breaks a rule in state.stet, causes a panic or gets a 500.
test "no sequence of requests breaks a rule" (seed: request_search.Seed) with scenarios {
  set_time_limit(5m)
  request_search.run(with_valley, seed, set_up_customer)
}
