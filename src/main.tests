// These try every route of the real server, as every kind of caller and with generated requests.
// The scenes that are written by hand are in scenes/, by subject.
import server/access_test { Customer }
import server/request_search
import server/scenarios { day, wait }
import ./scenes/client {
  book, enter, fix_rest, join_as, log_in_planner, put_date, put_tour, put_village, with_server,
}
import ./scenes/maps { set_up_valley }

fn with_valley(scene: fn()) {
  with_server(() => {
    planner = set_up_valley()
    _ = put_tour(planner, "a", 2, 31)
    _ = join_as(planner, "raj", "crew")
    wait(day)
    scene()
  })
}

// Each distributor is a customer, with a visit in a village of their own.
fn set_up_customer(name: Str) -> Customer {
  (planner, crew) = (log_in_planner(), enter("/login", "raj"))
  distributor = join_as(planner, name, "distributor")
  (village, date) = if name == access_test.names[0] { ("b", 3) } else { ("c", 4) }
  visit = "/visits/{book(distributor, village, date).text_at("id")}"
  _ = put_date(distributor, "{visit}/date", date + 7)
  _ = put_date(planner, "{visit}/proposal", date + 14)
  _ = distributor.delete("/visits/{book(distributor, "d", 13).text_at("id")}")
  _ = planner.put("/roads/c/d", `{"minutes":60,"closed":[{"from":"03-20","through":"03-21"}]}`)
  _ = crew.put("/roads/c/d/washout", `{"through":"2027-03-04","halt_at":"a"}`)
  for rest_day in [25, 26] { _ = fix_rest(planner, rest_day, "b") }
  _ = planner.delete("/rests/2027-03-26")
  for id in ["e", "f"] { _ = put_village(planner, id, "friday", 300, 0) }
  _ = planner.delete("/villages/f")

  spare = enter("/login", name)
  Customer {
    people: [distributor],
    staff: [planner, crew],
    staff_only: [
      "/people/*",
      "/roads/*",
      "/itinerary",
      "/rests/*",
      "PUT /villages/:id",
      "DELETE /villages/:id",
      "PUT /tour",
      "PUT /visits/:id/proposal",
    ],
    leavers: [(spare, spare.new_request("POST", "/logout", ""))],
  }
}

test "each route keeps distributors apart" with scenarios {
  set_time_limit(5m)
  access_test.run(with_valley, set_up_customer, [:shared_table("stops"), :shared("GET /villages")])
}

// This fails if a generated request breaks a rule in state.stet, causes a panic or gets a 500.
test "no sequence of requests breaks a rule" (seed: request_search.Seed) with scenarios {
  set_time_limit(5m)
  request_search.run(with_valley, seed, set_up_customer)
}
