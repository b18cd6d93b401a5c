// The routes for firm visits.
import codec
import error
import json { Json }
import time { Date }
import server/http { Request, Response }
import server/verbs { Verbs }
import /src/access { AnyRole, Planner, Role }
import /src/booking
import /src/calendar
import /src/state { database, State }
import /src/visit { Status, Visit }

pub fn add_routes(edit router: http.Router<Text>) {
  router.read("GET /visits", list)
  router.read("GET /visits/:id", show)
  router.write("POST /visits", book)
  router.write("PUT /visits/:id/date", move)
  router.write("DELETE /visits/:id", cancel)
  router.write("PUT /visits/:id/proposal", propose)
  router.write("DELETE /visits/:id/proposal", drop_proposal)
}

pub data VisitView is Json {
  id: Text,
  distributor: Text,
  village: Text,
  date: Date,
  status: Status,
  proposed_date: Date?,
}

fn view(state: State, id: Str, stored: Visit, today: Date) -> VisitView {
  status = visit.status(state.is_firm_on(stored.date), stored.date < today)
  VisitView {
    id,
    distributor: stored.distributor_name,
    village: stored.village,
    date: stored.date,
    status,
    proposed_date: state.proposals.get(id),
  }
}

pub fn blocked(state: State, today: Date) -> List<VisitView> {
  coming = state.visits
    .all_by(it => it.date)
    .from(today)
    .map(row => view(state, row.key(), row.value(), today))
  coming.filter(shown => shown.status is :blocked)
}

data VisitList is Json { visits: List<VisitView>, next: Text? }

type PageSize = Int where 1 <= it <= 500
data Wanted is http.Query { from: Date?, cursor: Text = "", limit: PageSize = 100 }

fn list(reader: AnyRole, request: Request, wanted: Wanted) -> VisitList {
  today = calendar.today(Clock.now())
  database.read(request, state => page_for(state, reader, wanted, today))
}

fn page_for(state: State, reader: AnyRole, wanted: Wanted, today: Date) -> VisitList {
  claim if reader.caller.role < Role.crew.rank {
    every shown in result.visits { state.visits.row(shown.id)?.distributor == reader.caller.id }
  }

  (id, first) = (reader.caller.id, wanted.from else today)
  page = if access.sees_every_visit(reader) {
    state.visits
      .all_by(it => it.date)
      .from(first)
      .page(wanted.cursor, wanted.limit, (key, stored) => view(state, key, stored, today))
  } else {
    state.visits
      .all_by(it => it.distributor)
      .under(id)
      .from((id, first))
      .page(wanted.cursor, wanted.limit, (key, stored) => {
        // The index only finds their own, but the claim shouldn't rest on how it's narrowed.
        if access.may_see(reader, stored) { some(view(state, key, stored, today)) } else { none }
      })
  }

  VisitList { visits: page.items, next: page.next }
}

fn show(reader: AnyRole, request: Request, id: Str) -> VisitView {
  today = calendar.today(Clock.now())
  database.read(request, state => view(state, id, access.visit_to_see(state, reader, id), today))
}

data NewVisit is Json { village: Text, date: Date }

fn book(asker: AnyRole, request: Request, new: NewVisit) -> Response {
  access.check_may_book(asker)
  database.write(request, asker.caller, (state, tx) => {
    // An id from `tx.new_id()` could show how many others were made just before it.
    (id, today) = (codec.hex(Random.bytes(16)), calendar.today(tx.now))
    distributor_name = error.found(tx.members.get(tx.user_id)).name
    wanted = Visit {
      distributor: tx.user_id,
      distributor_name,
      village: new.village,
      date: new.date,
    }

    booking.book(edit state, id, wanted, today)
    http.json_of(201, view(state, id, wanted, today))
  })
}

data NewDate is Json { date: Date }

// This is also how a distributor agrees to a proposal. They name the date, so a proposal that has
// just been changed can't take them somewhere else.
fn move(asker: AnyRole, request: Request, id: Str, new: NewDate) -> Response {
  database.write(request, asker.caller, (state, tx) => {
    (current, today) = (access.own_visit(state, tx, id), calendar.today(tx.now))
    booking.move(edit state, id, current, new.date, today)
    http.json_of(200, view(state, id, Visit { ..current, date: new.date }, today))
  })
}

fn cancel(asker: AnyRole, request: Request, id: Str) -> Response {
  database.write(request, asker.caller, (state, tx) => {
    booking.cancel(edit state, id, access.own_visit(state, tx, id), calendar.today(tx.now))
    http.empty(204)
  })
}

fn propose(planner: Planner, request: Request, id: Str, new: NewDate) -> Response {
  database.write(request, planner.caller, (state, tx) => {
    (current, today) = (error.found(state.visits.get(id)), calendar.today(tx.now))
    booking.propose(edit state, id, current, new.date, today)
    http.json_of(200, view(state, id, current, today))
  })
}

// The distributor declines a proposal, or a planner withdraws it.
fn drop_proposal(asker: AnyRole, request: Request, id: Str) -> Response {
  database.write(request, asker.caller, (state, tx) => {
    access.check_may_drop_proposal(state, tx, id)
    if not state.proposals.has(id) { fail error.not_found() }
    state.proposals.remove(id)
    http.empty(204)
  })
}
