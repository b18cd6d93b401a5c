// Scenes in which requests come at the same time, or the machine fails under them.
import tasks
import server/scenarios { Reply, TestClient }
import ./client { book, booked, fix_rest, join_as, refusal, rota, status_of, stops, with_server }
import ./maps { put_limit, set_up_five_days, set_up_valley }

fn book_once(client: TestClient, i: Int) -> Reply {
  book(client.with_header("idempotency-key", "key-{i}"), ["b", "c"][i], 3 + i)
}

test "of several requests at once for the same date, one is accepted" with scenarios {
  with_server(() => {
    planner = set_up_valley()
    clients = ["ann", "bo", "cy"].map(name => join_as(planner, name, "distributor"))
    statuses = simulate(only: [], () => tasks.map_index(3, i => book(clients[i], "c", 4).status()))
    expect statuses.sorted() == [201, 409, 409]
  })
}

test "a request that races with a washout is refused or blocked, and never driven" with scenarios {
  with_server(() => {
    planner = set_up_valley()
    (ann, crew) = (join_as(planner, "ann", "distributor"), join_as(planner, "raj", "crew"))
    replies = simulate(only: [], () => tasks.map_index(2, i => {
      if i == 0 { book(ann, "d", 6) } else { crew.put("/roads/c/d/washout", "\{}") }
    }))

    is_booked = replies[0].status() == 201
    expect is_booked or refusal(replies[0]) == "409 unreachable"
    expect replies[1].int_at("blocked_visits.size") == if is_booked { 1 } else { 0 }
    expect stops(crew) == "a* b* c* c c"
  })
}

test "of a request, a fixed rest and a limit that can't all be met at once, two are"
    with scenarios {
  with_server(() => {
    (planner, ann, crew) = set_up_five_days()
    _ = booked(ann, "b", 2)

    // The rest in c needs a drive on the 4th, which would be a third working day after the visits.
    replies = simulate(only: [], () => tasks.map_index(3, i => match i {
      0 => book(ann, "b", 3)
      1 => fix_rest(planner, 5, "c")
      else => put_limit(planner, 2)
    }))

    expect replies.count(reply => reply.status() < 300) == 2
    for i, code in ["unreachable", "unreachable", "loses_rest"] {
      expect replies[i].status() < 300 or refusal(replies[i]) == "409 {code}"
    }

    days = rota(crew).split(' ').list()
    expect (days[1] == "b!") == (replies[0].status() == 201)
    expect (days[3] == "c~") == (replies[1].status() == 200)
    expect planner.get("/tour").contains("max_work_days") == (replies[2].status() == 200)
  })
}

test "whatever fails, an accepted visit is kept and a retry gets the same answer" with scenarios {
  set_time_limit(5m)
  with_server(() => {
    planner = set_up_valley()
    ann = join_as(planner, "ann", "distributor")
    replies = simulate(() => tasks.map_index(2, i => book_once(ann, i)))
    for reply in replies {
      if reply.end is :status(201) { expect status_of(ann, reply.text_at("id")) == "confirmed" }
    }

    expect tasks.map_index(2, i => book_once(ann, i).status()) == [201, 201]
    expect ann.get("/visits").int_at("visits.size") == 2 and stops(planner) == "a* b! c! c d*"
  })
}
