// Chooses the van's village for each day. It goes through the days in order, and keeps the best
// tour so far that ends in each village.
//
// No tour keeps more firm visits than the one that it finds, because the van may halt anywhere, so
// where it can go next doesn't depend on its earlier shows. The audience is good, but may not be
// the largest possible, since a show does rule out later ones.
import time { Date }
import ./network { Network, OpenRoads }
import ./tour { Purpose }
import ./village { WaitingDays }

// A promised visit is never given up for the sake of visits that aren't.
pub data Firm { village: Size, is_promised: Bool }

// `audiences` has one for each village, which is 0 where no show may be suggested.
pub data Day { date: Date, audiences: List<Int>, firm: Firm? = none }

// The van is in `start` on the night before the first day.
pub data Problem { network: Network, waiting_days: List<WaitingDays>, start: Size, days: List<Day> }

pub data Choice { village: Size, purpose: Purpose }

data Score { promised: Int = 0, unpromised: Int = 0, audience: Int = 0, minutes: Int = 0 }

fn Score.firm_visits(self) -> (Int, Int) { (@promised, @unpromised) }

// The best score has the lowest rank.
fn Score.rank(self) -> (Int, Int, Int, Int) { (-@promised, -@unpromised, -@audience, @minutes) }

// The last day of a tour, with the score of all its days.
data Step { from: Size, choice: Choice, score: Score }

// `free_from` is the first day on which each village may have another show. It's copied for each
// village on each day, so its items are small.
data Trial { score: Score, free_from: List<u16> }

// Returns one choice for each day.
pub fn best_tour(problem: Problem) -> List<Choice> {
  village_count = problem.waiting_days.size
  var trials = List<Trial?>.filled(village_count, none), history = List<List<Step?>>()
  trials[problem.start] = Trial { score: Score {}, free_from: List.filled(village_count, u16(0)) }
  for index, day in problem.days {
    steps = best_steps(trials, problem.network.on(day.date), day, index)
    trials = steps.map(step => step.map(found => problem.extend(trials, found, index)))
    history.push(steps)
  }

  var choices = List<Choice>(), at = best_first(trials)[0]
  for _, steps in reverse history {
    step = steps[at] else panic("a tour has a step for each of its days")
    choices.push(step.choice)
    at = step.from
  }

  choices.reversed()
}

fn Problem.extend(self, trials: [Trial?], step: Step, index: Int) -> Trial {
  var free_from = copy trial_at(trials, step.from).free_from
  Choice { village, purpose } = step.choice
  if purpose is :suggested { free_from[village] = u16(index + @waiting_days[village] + 1) }
  Trial { score: step.score, free_from }
}

fn trial_at(trials: [Trial?], village: Size) -> read Trial {
  trials[village] else panic("the van only sets out from a village that it has reached")
}

// Returns the best way to end this day in each village, or none if the van can't be there.
fn best_steps(trials: [Trial?], open: OpenRoads, day: Day, index: Int) -> List<Step?> {
  var best = List<Step?>.filled(trials.size, none)
  for band in bands(trials) {
    for drive in open.drives_from(band) {
      trial = trial_at(trials, drive.from)
      var score = trial.score, purpose = Purpose.halt
      score.minutes += drive.minutes
      if day.firm is some(firm) and firm.village == drive.to {
        purpose = :firm
        if firm.is_promised { score.promised += 1 } else { score.unpromised += 1 }
      } else if day.audiences[drive.to] > 0 and index >= trial.free_from[drive.to] {
        purpose = :suggested
        score.audience += day.audiences[drive.to]
      }

      if best[drive.to] is some(rival) and rival.score.rank() <= score.rank() { continue }
      best[drive.to] = Step {
        from: drive.from,
        choice: Choice { village: drive.to, purpose },
        score,
      }
    }
  }

  best
}

// Searching the roads from every village on every day would be too slow. So the tours are put in
// bands that grow as they get worse, and each band has one search, in which the nearest tour wins.
// A band's tours must all have the same count of firm visits, or a nearer one could lose a visit.
fn bands(trials: [Trial?]) -> List<List<Size>> {
  var found = List<List<Size>>(), placed = 0
  for equals in best_first(trials)
      .chunks_by(village => trial_at(trials, village).score.firm_visits()) {
    var at = 0
    while at < equals.size {
      band = equals[at..].first_items(if placed < 4 { 1 } else { placed * 2 })
      found.push(band)
      at += band.size
      placed += band.size
    }
  }

  found
}

// Returns the villages that the van can be in, in the order of their tours' scores.
fn best_first(trials: [Trial?]) -> List<Size> {
  var villages = List<Size>()
  for village, trial in trials {
    if trial is not none { villages.push(village) }
  }

  villages.sort_by(village => trial_at(trials, village).score.rank())
  villages
}
