// A firm visit, as its distributor asked for it. Planning never edits one: it only decides whether
// the itinerary's stop on that date is the visit.
import time { Date }
import server/store

// `distributor` is a member's id.
pub data Visit { distributor: Text, distributor_name: Text, village: Text, date: Date }

pub data VisitIndexes { date: store.Index<Date>, distributor: store.Index<(Text, Date)> }

pub VisitIndexes is store.Indexes<Text, Visit> {
  fn add_keys(edit self, _id: Text, visit: Visit) {
    @date.add_unique(visit.date)
    @distributor.add((visit.distributor, visit.date))
  }
}

// A visit is blocked if the van can no longer reach it, and missed once that day has passed.
pub type Status = confirmed | blocked | done | missed

pub table status(is_on_itinerary: Bool, has_passed: Bool) -> Status {
  true  | false => :confirmed
  false | false => :blocked
  true  | true  => :done
  false | true  => :missed
}
