// Checks for `State.rules` that a change which blocks visits keeps the best that it can of what was
// confirmed. Of the planning code, it uses only the road search.
import time { Date }
import ./atlas { Atlas }
import ./calendar
import ./state { State }
import ./tour { Tour }

// Of what was confirmed, the visits that a tour keeps, its rests, and those visits' crowd. They
// count in that order.
data Kept is Ordered { visits: Int = 0, rests: Int = 0, crowd: Int = 0 }

fn Kept.plus(self, more: Kept) -> Kept {
  Kept { visits: @visits + more.visits, rests: @rests + more.rests, crowd: @crowd + more.crowd }
}

// By village, the most that a tour which spends the night there can have kept.
type Night = List<Kept?>

// Returns whether no tour from tonight's stop would keep more than the itinerary does. That has to
// have passed the checks in audit.stet.
pub fn keeps_most(before: State, after: State, today: Date) -> Bool {
  tour = after.tour else return true
  dates = tour.days_from(calendar.next_day(today))
  first = dates.first() else return true
  atlas = Atlas(after, tour)
  start = (after.stops.get(first) else panic("each day of a tour has a stop")).route[0]
  worked = after.days_worked(calendar.previous_day(first))

  var nights = no_nights(atlas, tour), kept = Kept {}
  nights[min(worked, nights.size - 1)][atlas.number(start)] = kept
  for date in dates {
    stakes = stakes_on(before, after, atlas, date)
    nights = next_nights(after, atlas, tour, date, stakes, nights)
    stop = after.stops.get(date) else panic("each day of a tour has a stop")
    if stop.purpose is :firm or after.rests.has(date) {
      kept = kept.plus(stakes[atlas.number(stop.village)])
    }
  }

  nights.all(night => night.all(best => (best else kept) <= kept))
}

// There's one for each count of days worked in a row, up to the limit.
fn no_nights(atlas: Atlas, tour: Tour) -> List<Night> {
  List.filled((tour.max_work_days else 0) + 1, List<Kept?>.filled(atlas.villages.size, none))
}

// Returns what the van would keep in each village, by resting there on a fixed rest's date, or by
// working there on any other.
fn stakes_on(before: State, after: State, atlas: Atlas, date: Date) -> List<Kept> {
  var stakes = List<Kept>.filled(atlas.villages.size, Kept {})
  if before.rests_as_asked_on(date) and after.rests.get(date) is some(fixed) {
    id = fixed.village else return List<Kept>.filled(stakes.size, Kept { rests: 1 })
    if atlas.find(id) is some(village) { stakes[village] = Kept { rests: 1 } }
  } else if before.is_firm_on(date)
      and after.visit_on(date) is some(visit)
      and atlas.find(visit.village) is some(village) {
    stakes[village] = Kept { visits: 1, crowd: atlas.villages[village].audience_on(date) }
  }

  stakes
}

fn next_nights(
  state: State,
  atlas: Atlas,
  tour: Tour,
  date: Date,
  stakes: [Kept],
  nights: [Night],
) -> List<Night> {
  (open, is_fixed_rest) = (atlas.network.on(date), state.rests.has(date))
  var next = no_nights(atlas, tour), fresher = List<Kept?>.filled(stakes.size, none)
  for worked, night in nights {
    // A tour needn't be followed if a fresher crew in its village has kept as much.
    var starts = List<Size>()
    for village, best in night {
      so_far = best else continue
      if fresher[village] is some(rival) and rival >= so_far { continue }
      fresher[village] = so_far
      rested = if is_fixed_rest { so_far.plus(stakes[village]) } else { so_far }
      raise(edit next[0][village], rested)
      starts.push(village)
    }

    if is_fixed_rest or not tour.allows_work(worked + 1) { continue }
    starts.sort_by(village => kept_in(night, village))
    equals = starts.reversed().chunks_by(village => kept_in(night, village))
    for drive in open.drives_in_turn(equals.map(villages => copy villages)) {
      made = kept_in(night, drive.from).plus(stakes[drive.to])
      raise(edit next[min(worked + 1, nights.size - 1)][drive.to], made)
    }
  }

  next
}

fn kept_in(night: Night, village: Size) -> Kept {
  night[village] else panic("the van only sets out from a village that it has reached")
}

fn raise(edit best: Kept?, kept: Kept) {
  if kept >= (best else kept) { best = kept }
}
