// Scenes about the limit on work, and then about fixed rests.
import server/scenarios { day, kill, start, wait }
import ./client {
  book, booked, fix_rest, put_date, put_fairs, put_road, put_tour, refusal, report, rest_status,
  rota, status_of, with_server,
}
import ./maps { put_limit, set_up_five_days, set_up_pair }

test "a rest is a day with no show and no driving" with scenarios {
  with_server(() => {
    (planner, _, crew) = set_up_five_days()
    expect rota(crew) == "b* b* b* b* b*"
    expect put_fairs(planner, "b", []).status() == 200
    expect put_fairs(planner, "c", [(3, 100)]).status() == 200
    expect rota(crew) == "b c* c~ c~ c~"
  })
}

test "with a limit on work, the crew rests where that costs the least crowd" with scenarios {
  with_server(() => {
    (planner, ann, crew) = set_up_five_days()
    for days in [0, 14] { expect put_limit(planner, days).status() == 400 }
    expect put_limit(planner, 13).status() == 200
    expect put_limit(planner, 3).int_at("max_work_days") == 3
    expect ann.get("/tour").int_at("max_work_days") == 3
    expect rota(crew) == "a~ b* b* b* b~"

    expect not put_tour(planner, "a", 2, 6, minutes: 60).contains("max_work_days")
    expect rota(crew) == "b* b* b* b* b*"
  })
}

test "a rest moves to make way for a firm request, while there's a day for it" with scenarios {
  with_server(() => {
    (planner, ann, crew) = set_up_five_days()
    _ = put_limit(planner, 3)
    for date in [2, 6] { _ = booked(ann, "b", date) }
    expect rota(crew) == "b! b* b~ b* b!"
    _ = booked(ann, "b", 4)
    expect rota(crew) == "b! b* b! b~ b!"
    _ = booked(ann, "b", 5)
    expect rota(crew) == "b! b~ b! b! b!"

    expect refusal(book(ann, "b", 3)) == "409 unreachable"
    expect refusal(put_limit(planner, 2)) == "409 loses_visit"
  })
}

test "a day's drive with no show counts as work" with scenarios {
  with_server(() => {
    (planner, ann, crew) = set_up_five_days()
    _ = put_fairs(planner, "b", [], waiting_days: 0)
    _ = put_fairs(planner, "c", [(3, 100), (4, 100)], waiting_days: 0)
    _ = put_limit(planner, 1)
    expect refusal(book(ann, "c", 3)) == "409 unreachable"
    _ = booked(ann, "c", 4)
    expect rota(crew) == "b b~ c! c~ c~"
  })
}

test "a new limit counts today and the days gone by" with scenarios {
  with_server(() => {
    (planner, ann, crew) = set_up_five_days()
    id = booked(ann, "b", 5).text_at("id")
    wait(3 * day)
    expect refusal(put_limit(planner, each(1, 3))) == "409 loses_visit"
    expect ann.delete("/visits/{id}").status() == 204
    expect put_limit(planner, 2).status() == 200
    expect rota(crew) == "b* b* b* b~ b*"
  })
}

test "a crew that drove on its rest day rests tomorrow, even if that blocks a visit"
    with scenarios {
  with_server(() => {
    (planner, ann, crew) = set_up_five_days()
    _ = put_limit(planner, 1)
    _ = booked(ann, "b", 2)
    id = booked(ann, "b", 4).text_at("id")
    wait(2 * day)
    expect rota(crew).starts_with("b! b~ b! ")

    report(crew, "a/b", `{"halt_at":"c"}`)
    expect rota(crew).starts_with("b! c c~ ") and status_of(ann, id) == "blocked"
    report(crew, "a/b", `{"halt_at":"b"}`)
    expect rota(crew).starts_with("b! b~ b! ") and status_of(ann, id) == "confirmed"
  })
}

test "a planner fixes a rest, which holds its date and the drive to its village" with scenarios {
  with_server(() => {
    (planner, ann, crew) = set_up_five_days()
    in_a = `{"date":"2027-03-05","village":"a","status":"confirmed"}`
    fixed = fix_rest(planner, 5, "a")
    expect fixed.status() == 200 and fixed.body == in_a
    expect crew.get("/rests").json_at("rests") == "[{in_a}]"
    expect rota(crew) == "b* b* a a~ b*"
    expect refusal(book(ann, "b", 5)) == "409 date_taken"
    expect refusal(book(ann, "b", 4)) == "409 unreachable"

    expect planner.delete("/rests/2027-03-05").status() == 204
    expect planner.delete("/rests/2027-03-05").status() == 404
    visit = "/visits/{booked(ann, "b", 4).text_at("id")}"
    expect refusal(fix_rest(planner, 4)) == "409 date_taken"
    expect refusal(fix_rest(planner, 5, "a")) == "409 unreachable"
    expect refusal(fix_rest(planner, 1)) == "409 too_late"
    expect refusal(fix_rest(planner, 7)) == "409 outside_tour"
    expect fix_rest(planner, 1, "z").status() == 404

    expect fix_rest(planner, 5).body == `{"date":"2027-03-05","status":"confirmed"}`
    expect rota(crew) == "b* b* b! b~ b*"
    expect refusal(put_date(ann, "{visit}/date", 5)) == "409 date_taken"
    expect refusal(put_date(planner, "{visit}/proposal", 5)) == "409 date_taken"
    expect fix_rest(crew, 3).status() == 403 and crew.delete("/rests/2027-03-05").status() == 403
    expect ann.get("/rests").status() == 403
  })
}

test "a closed road blocks a rest before a visit, and the rest comes back by itself"
    with scenarios {
  with_server(() => {
    (planner, ann, crew) = set_up_five_days()
    _ = fix_rest(planner, 5, "a")
    id = booked(ann, "b", 6).text_at("id")
    closed = `{"minutes":60,"closed":[{"from":"03-05","through":"03-06"}]}`
    expect planner.put("/roads/a/b", closed).status() == 200
    expect status_of(ann, id) == "confirmed" and rest_status(crew) == "blocked"
    expect rota(crew) == "b* b* b* b~ b!"

    kill()
    start([])
    expect put_road(planner, "a/b", 60).status() == 200
    expect status_of(ann, id) == "confirmed" and rest_status(crew) == "confirmed"
    expect rota(crew) == "b* b* a a~ b!"
  })
}

test "a blocked rest can't be asked for again, but one with no village can replace it"
    with scenarios {
  with_server(() => {
    (planner, _, crew) = set_up_pair([], last: 4)
    expect fix_rest(planner, 4, "b").status() == 200
    report(crew, "a/b", "\{}")
    expect rest_status(crew) == "blocked"

    expect refusal(fix_rest(planner, 4, "b")) == "409 unreachable"
    expect crew.get("/rests").json_at("rests")
      == `[{"date":"2027-03-04","village":"b","status":"blocked"}]`

    expect fix_rest(planner, 4).status() == 200
    expect crew.get("/rests").json_at("rests") == `[{"date":"2027-03-04","status":"confirmed"}]`
  })
}

test "a change to the tour can't block a rest, but removes one that it leaves out" with scenarios {
  with_server(() => {
    (planner, _, crew) = set_up_five_days()
    _ = fix_rest(planner, 3, "b")
    before = (planner.get("/tour").body, rota(crew))
    expect refusal(put_tour(planner, "a", 2, 6, minutes: 30)) == "409 loses_rest"
    expect (planner.get("/tour").body, rota(crew)) == before and rest_status(crew) == "confirmed"

    expect put_tour(planner, "a", 2, 2, minutes: 60).status() == 200
    expect crew.get("/rests").int_at("rests.size") == 0
  })
}

test "a rest can be replaced until its day, when only the crew's halt changes it" with scenarios {
  with_server(() => {
    (planner, _, crew) = set_up_five_days()
    for village in ["a", "b"] { expect fix_rest(planner, 3, village).status() == 200 }
    expect refusal(fix_rest(planner, 3, "c")) == "409 unreachable"
    wait(2 * day)
    expect rota(crew) == "b* b~ b* b* b*" and rest_status(crew) == "confirmed"
    expect refusal(planner.delete("/rests/2027-03-03")) == "409 too_late"

    report(crew, "a/b", `{"halt_at":"c"}`)
    expect rota(crew) == "b* c b* b* b*" and rest_status(crew) == "blocked"

    // They can't get to c after all, and b's fair doesn't take their rest.
    expect refusal(crew.put("/roads/b/c/washout", "\{}")) == "409 halt_needed"
    report(crew, "b/c", `{"halt_at":"b"}`)
    expect rota(crew) == "b* b~ b* b* b*" and rest_status(crew) == "confirmed"

    wait(day)
    expect crew.get("/rests").int_at("rests.size") == 0
    expect refusal(planner.delete("/rests/2027-03-03")) == "409 too_late"
  })
}
