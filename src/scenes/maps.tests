// The maps and tours that several files of scenes start from.
import server/scenarios { day, Reply, TestClient, wait }
import ./client {
  Fairs, join_as, log_in_planner, put_fairs, put_road, put_tour, put_village, rota, todays_route,
}

// Four villages in a line, each a day's drive from the next, and a tour from Tuesday to Saturday.
pub fn set_up_valley() -> TestClient {
  planner = log_in_planner()
  for (id, weekday) in [
    ("a", "tuesday"),
    ("b", "wednesday"),
    ("c", "thursday"),
    ("d", "saturday"),
  ] {
    expect put_village(planner, id, weekday, 300, 13).status() == 200
  }

  for ends in ["a/b", "b/c", "c/d"] { expect put_road(planner, ends, 60).status() == 200 }
  expect put_tour(planner, "a", 2, 6).status() == 200
  planner
}

// On Tuesday the van drives from a to c by way of b. There's a slower way round by e.
pub fn set_up_crossing() -> TestClient {
  planner = log_in_planner()
  for (id, audience) in [("a", 20), ("b", 10), ("c", 300), ("e", 10)] {
    expect put_village(planner, id, "tuesday", audience, 13).status() == 200
  }

  for (ends, minutes) in [("a/b", 40), ("b/c", 40), ("a/e", 45), ("e/c", 45)] {
    expect put_road(planner, ends, minutes).status() == 200
  }

  expect put_tour(planner, "a", 2, 3).status() == 200
  wait(day)
  expect todays_route(planner) == `["a","b","c"]`
  planner
}

// A planner, the distributor Ann and the crew.
pub type Team = (TestClient, TestClient, TestClient)

// Enters villages with their fairs, roads with their minutes, and a tour from a that begins on the
// 2nd.
pub fn set_up_map(
  fairs: [(Str, Fairs)],
  ways: [(Str, Int)],
  last: Int,
  minutes: Int,
  waiting_days: Int = 0,
) -> Team {
  planner = log_in_planner()
  for (id, listed) in fairs {
    expect put_fairs(planner, id, listed, waiting_days).status() == 200
  }

  for (ends, length) in ways { expect put_road(planner, ends, length).status() == 200 }
  expect put_tour(planner, "a", 2, last, minutes).status() == 200
  (planner, join_as(planner, "ann", "distributor"), join_as(planner, "raj", "crew"))
}

// One road of a whole day joins a to b.
pub fn set_up_pair(in_b: Fairs, last: Int) -> Team {
  set_up_map([("a", []), ("b", in_b)], [("a/b", 60)], last, minutes: 60)
}

// One road joins a to b, which both wait 13 days, and the tour is from the 2nd to the 11th.
pub fn set_up_fairs(in_b: Fairs, in_a: Fairs = []) -> Team {
  set_up_map([("a", in_a), ("b", in_b)], [("a/b", 60)], last: 11, minutes: 120, waiting_days: 13)
}

// Roads of a whole day join a to b and b to c.
fn set_up_line(in_b: Fairs, in_c: Fairs, last: Int) -> Team {
  set_up_map([("a", []), ("b", in_b), ("c", in_c)], [("a/b", 60), ("b/c", 60)], last, minutes: 60)
}

// That line, with a fair in b on each day from the 2nd to the 6th.
pub fn set_up_five_days() -> Team { set_up_line(five_fairs, [], last: 6) }

pub const five_fairs: Fairs = [(2, 100), (3, 500), (4, 200), (5, 400), (6, 50)]

// Sets a limit on the tour of `set_up_five_days`.
pub fn put_limit(planner: TestClient, days: Int) -> Reply {
  put_tour(planner, "a", 2, 6, minutes: 60, max_work_days: days)
}

pub const fairs_in_c: Fairs = [(3, 500), (4, 500)]

// The van has a show in b on the 2nd, and in c on the 3rd and the 4th.
pub fn set_up_three_days() -> Team {
  team = set_up_line([(2, 100), (3, 100), (4, 100)], fairs_in_c, last: 4)
  expect rota(team.0) == "b* c* c*"
  team
}
