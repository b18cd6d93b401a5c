// Chooses the van's village for each day. It goes through the days in order, and keeps the best
// tour so far that ends in each village, for each number of days that the crew has then worked.
//
// No tour keeps more firm visits and fixed rests than the one that it finds, or as many with larger
// crowds at those visits. That's because the van may halt anywhere, so where it can go next doesn't
// depend on its earlier shows. The audience of the suggested shows is good, but may not be the
// largest possible, since a show does rule out later ones.
//
// The best tour may still have a halt where a show would fit, or a drive that gains nothing. So it
// then goes through the two passes in search_repairs.stet.
part search_repairs

import time { Date }
import ./network { Drive, Network, OpenRoads }
import ./tour { Purpose, WorkDays }
import ./village { WaitingDays }

// A confirmed visit or rest is never given up for the sake of those that aren't.
pub data Firm { village: Size, is_confirmed: Bool, audience: Int = 0 }

// The day is a rest wherever the van is, but the rest counts as kept only in its `place`.
pub data Rest { place: RestPlace, is_confirmed: Bool }
pub type RestPlace = anywhere | village(Size) | removed_village

fn RestPlace.includes(self, village: Size) -> Bool {
  match self {
    :anywhere => true
    :village(asked) => asked == village
    :removed_village => false
  }
}

// `audiences` has one for each village, which is 0 where no show may be suggested. The limit on
// work and a fixed rest bind only the days after today. So today may be work in spite of them, for
// the sake of a visit or another rest, but not of a suggested show.
pub data Day {
  date: Date,
  audiences: List<Int>,
  firm: Firm? = none,
  rest: Rest? = none,
  is_today: Bool = false,
}

// On the night before the first day, the van is in `start`, and the crew has `worked` that many
// days in a row.
pub data Problem {
  network: Network,
  waiting_days: List<WaitingDays>,
  start: Size,
  days: List<Day>,
  max_work_days: WorkDays? = none,
  worked: Size = 0,
}

pub data Choice { village: Size, purpose: Purpose }

// `confirmed` and `others` are sums of the weights below, for the visits and rests that are kept.
// `audience` is that of the suggested shows.
data Score { confirmed: Int = 0, others: Int = 0, audience: Int = 0, minutes: Int = 0 }

// Each of these four weights outweighs a whole tour's worth of the ones after it.
const per_visit = 1 << 50
const per_rest = 1 << 40

// Working today when a rest is due has to cost less than one person at a visit, so that it's done
// for any larger crowd there. A person counts 2 to leave room for that cost of 1. It's taken from
// `others`, which ranks above `audience`, so no suggested show can pay for it.
const per_person_at_visit = 2
const overwork_today = -1

fn Score.keep(edit self, weight: Int, is_confirmed: Bool) {
  if is_confirmed { @confirmed += weight } else { @others += weight }
}

fn Score.kept(self) -> (Int, Int) { (@confirmed, @others) }

fn Score.gains(self) -> (Int, Int, Int) { (@confirmed, @others, @audience) }

// The best score has the lowest rank.
fn Score.rank(self) -> (Int, Int, Int, Int) { (-@confirmed, -@others, -@audience, @minutes) }

// The last day of a tour, which set out `from` a village when the crew had `worked` some days. A
// show may displace the village's previous one, whose day then becomes a halt. That's how a market
// gives way to a larger fair. Millions of these are kept, so their fields are small.
data Step { from: u16, worked: u8, purpose: Purpose, displaces: u16? }

// A step, with the score of all its tour's days.
data Offer { step: Step, score: Score }

// `last_show` has the day of each village's latest suggested show. It's copied for each village on
// each day, so its items are small.
data Trial { score: Score, last_show: List<u16?> }

// These are indexed by the days worked in a row, and then by the village where the day ends.
type Steps = List<List<Step?>>
type Offers = List<List<Offer?>>
type Trials = List<List<Trial?>>

// Days are counted only up to the limit, and not at all without one.
fn Problem.counted(self, worked: Size) -> Size { min(worked, @max_work_days else 0) }

fn Problem.is_within_limit(self, worked: Int) -> Bool { worked <= (@max_work_days else worked) }

// Returns one choice for each day.
pub fn best_tour(problem: Problem) -> List<Choice> {
  (village_count, counts) = (problem.waiting_days.size, (problem.max_work_days else 0) + 1)
  var trials = List.filled(counts, List<Trial?>.filled(village_count, none))
  trials[problem.counted(problem.worked)][problem.start] = Trial {
    score: Score {},
    last_show: List<u16?>.filled(village_count, none),
  }

  var history = List<Steps>()
  for index in 0..problem.days.size {
    offers = problem.best_offers(trials, index)
    trials = offers.map(row => List.filled_by(row.size, village => {
      row[village].map(offer => extend(trials, offer, village, index))
    }))

    history.push(offers.map(row => row.map(offer => offer?.step)))
  }

  var choices = trace_back(history, trials)
  problem.repair(edit choices)
  choices
}

// Returns the days of the best of these tours.
fn trace_back(history: [Steps], trials: Trials) -> List<Choice> {
  ends = List.filled_by(trials.size, worked => (worked, best_first(trials[worked]).first()))
  var (worked, at) = ends
      .filter_map(((count, village)) => some((count, try village)))
      .min_by(((count, village)) => trial_at(trials[count], village).score.rank())
    else panic("the van can always stay where it is")

  var choices = List<Choice>(), displaced = Set<Int>()
  for index, steps in reverse history {
    step = steps[worked][at] else panic("a tour has a step for each of its days")
    choices.push(Choice {
      village: at,
      purpose: if displaced.has(index) { :halt } else { step.purpose },
    })

    if step.displaces is some(earlier) { displaced.add(Int(earlier)) }
    worked = step.worked
    at = step.from
  }

  choices.reversed()
}

fn extend(trials: Trials, offer: Offer, village: Size, index: Int) -> Trial {
  var last_show = copy trial_at(trials[offer.step.worked], offer.step.from).last_show
  if offer.step.purpose is :suggested { last_show[village] = u16(index) }
  Trial { score: offer.score, last_show }
}

fn trial_at(trials: [Trial?], village: Size) -> read Trial {
  trials[village] else panic("the van only sets out from a village that it has reached")
}

// Returns the best way to end this day in each village with each count of days worked, or none if
// there's no way that's worth going on with.
fn Problem.best_offers(self, trials: Trials, index: Int) -> Offers {
  day = @days[index]
  open = @network.on(day.date)
  var best = trials.map(row => List<Offer?>.filled(row.size, none))
  var from_leaders = Map<Size, List<Drive>>()
  for worked, row in trials {
    // With no limit and no fixed rest, staying put is just another drive below.
    if @max_work_days is not none or day.rest is not none {
      for village in 0..row.size {
        trial = row[village] else continue
        keep_better(edit best[0][village], day.rest_in(village, trial, worked))
      }
    }

    is_due_rest = day.rest is not none or not @is_within_limit(worked + 1)
    if is_due_rest and not day.is_today { continue }
    edit after_work = best[@counted(worked + 1)]
    for drive in @drives_to_try(open, row, edit from_leaders) {
      var offer = @work(trial_at(row, drive.from), worked, drive, index)
      if is_due_rest { offer.score.others += overwork_today }
      keep_better(edit after_work[drive.to], offer)
    }
  }

  drop_needlessly_tired(edit best)
  best
}

fn keep_better(edit best: Offer?, offer: Offer) {
  if best is some(rival) and rival.score.rank() <= offer.score.rank() { return }
  best = offer
}

// Drops each tour that's no better than one that ends in its village with a fresher crew.
fn drop_needlessly_tired(edit offers: Offers) {
  for village in 0..offers[0].size {
    var fresher: Score? = none
    for edit row in offers {
      score = row[village]?.score else continue
      if fresher is some(rival) and rival.rank() <= score.rank() {
        row[village] = none
      } else {
        fresher = score
      }
    }
  }
}

// Adds a day on which the van stays where it is, and has no show.
fn halt(trial: Trial, village: Size, worked: Size) -> Offer {
  step = Step { from: u16(village), worked: u8(worked), purpose: :halt, displaces: none }
  Offer { step, score: trial.score }
}

fn Day.rest_in(self, village: Size, trial: Trial, worked: Size) -> Offer {
  var offer = halt(trial, village, worked)
  if @rest is some(fixed) and fixed.place.includes(village) {
    offer.score.keep(per_rest, fixed.is_confirmed)
  }

  offer
}

// Adds this drive to a tour, and a show if that gains anything.
fn Problem.work(self, trial: Trial, worked: Size, drive: Drive, index: Int) -> Offer {
  village = drive.to
  var offer = halt(trial, drive.from, worked)
  offer.score.minutes += drive.minutes
  if @days[index].firm is some(firm) and firm.village == village {
    offer.step.purpose = :firm
    offer.score.keep(per_visit + firm.audience * per_person_at_visit, firm.is_confirmed)
    return offer
  }

  var gain = @days[index].audiences[village], displaces: u16? = none
  if trial.last_show[village] is some(earlier) and @is_too_soon(village, earlier, index) {
    gain -= @days[earlier].audiences[village]
    displaces = earlier
  }

  if gain > 0 {
    offer.step.purpose = :suggested
    offer.step.displaces = displaces
    offer.score.audience += gain
  }

  offer
}

fn Problem.is_too_soon(self, village: Size, one: Int, other: Int) -> Bool {
  (one - other).abs() <= @waiting_days[village]
}

// Trying every drive from every village on every day would be too slow. So a tour isn't taken to a
// village that a better one reaches as quickly, which still tries the best tour that can get there.
// That one may have had its show there too lately, so the few best tours try every drive.
// `from_leaders` keeps those for the day, as the same villages lead for most counts of days worked.
fn Problem.drives_to_try(
  self,
  open: OpenRoads,
  trials: [Trial?],
  edit from_leaders: Map<Size, List<Drive>>,
) -> List<Drive> {
  ranked = best_first(trials)
  leaders = ranked.first_items(leader_count)
  others = ranked[leaders.size..]
  var drives = List<Drive>()
  for village in leaders {
    drives.extend(from_leaders.get_or_insert_by(village, () => open.drives_from([village])))
  }

  equals = others.chunks_by(village => trial_at(trials, village).score.gains())
  enough = @max_work_days.map(_ => Size(enough_drives))
  in_turn = open.drives_in_turn(equals.map(villages => copy villages), enough)
  drives.extend(in_turn)

  // Tours that were left out may have smaller crowds, but no way to a visit or a rest may be lost.
  if enough is some(count) and in_turn.size >= count {
    keeping_as_much = others.chunks_by(village => trial_at(trials, village).score.kept())
    drives.append(open.drives_in_turn(keeping_as_much.map(villages => copy villages)))
  }

  drives
}

// How many of the best tours try every drive. Each costs a road search a day.
const leader_count = 4

// A limit on work multiplies the search by up to 13, so it then stops telling crowds apart after
// this many drives. That takes a map of over 60 villages.
const enough_drives = 2_000

// Returns the villages that the van can be in, in the order of their tours' scores.
fn best_first(trials: [Trial?]) -> List<Size> {
  var villages = List<Size>()
  for village, trial in trials {
    if trial is not none { villages.push(village) }
  }

  villages.sort_by(village => trial_at(trials, village).score.rank())
  villages
}
