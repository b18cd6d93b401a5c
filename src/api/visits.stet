// The routes for firm visits.
import error
import json { Json }
import time { Date }
import server/http { Request, Response }
import server/verbs { Verbs }
import /src/access { AnyRole }
import /src/booking
import /src/calendar
import /src/state { database, State }
import /src/visit { Status, Visit }

pub fn add_routes(edit router: http.Router<Text>) {
  router.read("GET /visits", list)
  router.read("GET /visits/:id", show)
  router.write("POST /visits", book)
}

pub data VisitView is Json {
  id: Text,
  distributor: Text,
  village: Text,
  date: Date,
  status: Status,
}

fn view(state: State, id: Str, stored: Visit, today: Date) -> VisitView {
  status = visit.status(state.is_firm_on(stored.date), stored.date < today)
  VisitView {
    id,
    distributor: stored.distributor_name,
    village: stored.village,
    date: stored.date,
    status,
  }
}

data VisitList is Json { visits: List<VisitView>, next: Text? }

type PageSize = Int where 1 <= it <= 500
data Wanted is http.Query { from: Date?, cursor: Text = "", limit: PageSize = 100 }

fn list(reader: AnyRole, request: Request, wanted: Wanted) -> VisitList {
  today = calendar.today(Clock.now())
  database.read(request, state => {
    (id, first) = (reader.caller.id, wanted.from else today)
    page = if access.sees_every_visit(reader) {
      state.visits
        .all_by(it => it.date)
        .from(first)
        .page(wanted.cursor, wanted.limit, (key, stored) => view(state, key, stored, today))
    } else {
      state.visits
        .all_by(it => it.distributor)
        .under(id)
        .from((id, first))
        .page(wanted.cursor, wanted.limit, (key, stored) => view(state, key, stored, today))
    }

    VisitList { visits: page.items, next: page.next }
  })
}

fn show(reader: AnyRole, request: Request, id: Str) -> VisitView {
  today = calendar.today(Clock.now())
  database.read(request, state => view(state, id, access.visit_to_see(state, reader, id), today))
}

data NewVisit is Json { village: Text, date: Date }

fn book(asker: AnyRole, request: Request, new: NewVisit) -> Response {
  access.check_may_book(asker)
  database.write(request, asker.caller, (state, tx) => {
    (id, today) = (tx.new_id(), calendar.today(tx.now))
    distributor_name = error.found(tx.members.get(tx.user_id)).name
    wanted = Visit {
      distributor: tx.user_id,
      distributor_name,
      village: new.village,
      date: new.date,
    }

    booking.book(edit state, id, wanted, today)
    http.json_of(201, view(state, id, wanted, today))
  })
}
