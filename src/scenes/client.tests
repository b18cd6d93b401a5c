// What the scenes ask of the server, and how they read its replies. A scene runs the real server on
// a simulated network, disk and clock. Each starts on Monday 2027-03-01, at 14:30 in India, and a
// day here is a day of that March.
import json
import server/scenarios { anonymous, as_user, kill, Reply, start, TestClient }
import /src/helpers { march }
import /src/main

const planner_settings: List<Text> = ["PLANNER_NAME=meera", "PLANNER_PASSWORD=meera password"]

pub fn with_server(scene: fn()) { scenarios.run(main.main, settings: planner_settings, scene) }

pub fn enter(path: Str, name: Str) -> TestClient {
  as_user(name).with_login(anonymous().post(path, "name={name}&password={name}+password", :form))
}

pub fn log_in_planner() -> TestClient { enter("/login", "meera") }

pub fn give_role(planner: TestClient, name: Str, role: Str) -> Reply {
  planner.put("/people/{name}/role", json.object().put("role", role).finish())
}

pub fn join_as(planner: TestClient, name: Str, role: Str) -> TestClient {
  client = enter("/join", name)
  expect give_role(planner, name, role).status() == 204
  client
}

// Adds a village whose market is on one day of the week.
pub fn put_village(
  planner: TestClient,
  id: Str,
  weekday: Str,
  audience: Int,
  waiting_days: Int,
) -> Reply {
  market = "\{\"day\":\"{weekday}\",\"audience\":{audience}}"
  planner.put(
    "/villages/{id}",
    "\{\"name\":\"{id}\",\"waiting_days\":{waiting_days},\"markets\":[{market}]}",
  )
}

// Each fair is a day of March and its audience.
pub type Fairs = List<(Int, Int)>

pub fn put_fairs(planner: TestClient, id: Str, fairs: Fairs, waiting_days: Int = 13) -> Reply {
  listed = fairs.map(((date, audience)) => "\{\"date\":\"{march(date)}\",\"audience\":{audience}}")
  planner.put(
    "/villages/{id}",
    "\{\"name\":\"{id}\",\"waiting_days\":{waiting_days},\"fairs\":[{listed.join(",")}]}",
  )
}

pub fn put_road(planner: TestClient, ends: Str, minutes: Int) -> Reply {
  planner.put("/roads/{ends}", json.object().put("minutes", minutes).finish())
}

// The days are days of March.
pub fn put_tour(
  planner: TestClient,
  base: Str,
  first: Int,
  last: Int,
  minutes: Int = 100,
  max_work_days: Int? = none,
) -> Reply {
  dates = json.object().put("first_day", march(first)).put("last_day", march(last))
  var body = dates.put("base", base).put("daily_minutes", minutes)
  if max_work_days is some(days) { body = body.put("max_work_days", days) }
  planner.put("/tour", body.finish())
}

pub fn book(client: TestClient, village: Str, date: Int) -> Reply {
  client.post("/visits", json.object().put("village", village).put("date", march(date)).finish())
}

// Like `book`, but the request has to be accepted.
pub fn booked(client: TestClient, village: Str, date: Int) -> Reply {
  reply = book(client, village, date)
  expect reply.status() == 201
  reply
}

pub fn put_date(client: TestClient, path: Str, date: Int) -> Reply {
  client.put(path, json.object().put("date", march(date)).finish())
}

pub fn fix_rest(client: TestClient, date: Int, village: Str? = none) -> Reply {
  body = if village is some(id) { json.object().put("village", id).finish() } else { "\{}" }
  client.put("/rests/{march(date)}", body)
}

// Reports a washout, which has to be accepted.
pub fn report(client: TestClient, ends: Str, body: Str) {
  expect client.put("/roads/{ends}/washout", body).status() == 200
}

// A report that the van got over the road, and stays in b.
pub const across_in_b = `{"already_crossed":true,"halt_at":"b"}`

pub fn refusal(reply: Reply) -> Text { "{reply.status()} {reply.text_at("error")}" }

fn all_that_shows(client: TestClient) -> List<Text> {
  paths = ["/villages", "/roads", "/tour", "/itinerary?from=2027-03-01", "/visits", "/rests"]
  paths.map(path => client.get(path).body)
}

// Returns the refusal, once it's seen to have changed nothing, even after a restart.
pub fn refused(planner: TestClient, send: fn() -> Reply) -> Text {
  before = all_that_shows(planner)
  reply = send()
  expect all_that_shows(planner) == before
  kill()
  start([])
  expect all_that_shows(planner) == before
  refusal(reply)
}

// Returns every stop, with a * after a suggested show and a ! after a firm one.
pub fn stops(client: TestClient, rest_mark: Str = "") -> Text {
  reply = client.get("/itinerary?from=2027-03-01")
  var words = List<Text>()
  for i in 0..reply.int_at("stops.size") {
    words.push(
      reply.text_at("stops.{i}.village") + match reply.text_at("stops.{i}.purpose") {
        "suggested" => "*"
        "firm" => "!"
        else => ""
      }
    )
    if reply.json_at("stops.{i}.rest") == "true" { words[i].add(rest_mark) }
  }

  words.join(" ")
}

// The same, with a ~ after a rest.
pub fn rota(client: TestClient) -> Text { stops(client, rest_mark: "~") }

pub fn todays_route(client: TestClient) -> Text {
  client.get("/itinerary").json_at("stops.0.route")
}

pub fn status_of(client: TestClient, id: Str) -> Text {
  client.get("/visits/{id}").text_at("status")
}

pub fn rest_status(client: TestClient) -> Text { client.get("/rests").text_at("rests.0.status") }

pub fn first_washout(client: TestClient) -> Text { client.get("/roads").json_at("roads.0.washout") }
