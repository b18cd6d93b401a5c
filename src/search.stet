// Chooses the van's village for each day. It goes through the days in order, and keeps the best
// tour so far that ends in each village.
//
// No tour keeps more firm visits than the one that it finds, because the van may halt anywhere, so
// where it can go next doesn't depend on its earlier shows. The audience is good, but may not be
// the largest possible, since a show does rule out later ones.
import time { Date }
import ./network { Drive, Network, OpenRoads }
import ./tour { Purpose }
import ./village { WaitingDays }

// A promised visit is never given up for the sake of visits that aren't.
pub data Firm { village: Size, is_promised: Bool }

// `audiences` has one for each village, which is 0 where no show may be suggested.
pub data Day { date: Date, audiences: List<Int>, firm: Firm? = none }

// The van is in `start` on the night before the first day.
pub data Problem { network: Network, waiting_days: List<WaitingDays>, start: Size, days: List<Day> }

pub data Choice { village: Size, purpose: Purpose }

data Score { promised: Int = 0, unpromised: Int = 0, audience: Int = 0, minutes: Int = 0 }

fn Score.gains(self) -> (Int, Int, Int) { (@promised, @unpromised, @audience) }

// The best score has the lowest rank.
fn Score.rank(self) -> (Int, Int, Int, Int) { (-@promised, -@unpromised, -@audience, @minutes) }

// The last day of a tour, with the score of all its days. A show may displace the village's
// previous one, whose day then becomes a halt. That's how a market gives way to a larger fair.
data Step { from: Size, choice: Choice, displaces: Int?, score: Score }

// `last_show` has the day of each village's latest suggested show. It's copied for each village on
// each day, so its items are small.
data Trial { score: Score, last_show: List<u16?> }

// Returns one choice for each day.
pub fn best_tour(problem: Problem) -> List<Choice> {
  village_count = problem.waiting_days.size
  var trials = List<Trial?>.filled(village_count, none), history = List<List<Step?>>()
  trials[problem.start] = Trial {
    score: Score {},
    last_show: List<u16?>.filled(village_count, none),
  }

  for index in 0..problem.days.size {
    steps = problem.best_steps(trials, index)
    trials = steps.map(step => step.map(found => extend(trials, found, index)))
    history.push(steps)
  }

  var choices = trace_back(history, best_first(trials)[0])
  problem.fill_halts(edit choices)
  choices
}

fn trace_back(history: [List<Step?>], end: Size) -> List<Choice> {
  var choices = List<Choice>(), displaced = Set<Int>(), at = end
  for index, steps in reverse history {
    step = steps[at] else panic("a tour has a step for each of its days")
    choices.push(
      if displaced.has(index) { Choice { village: at, purpose: :halt } } else { step.choice }
    )
    if step.displaces is some(earlier) { displaced.add(earlier) }
    at = step.from
  }

  choices.reversed()
}

fn extend(trials: [Trial?], step: Step, index: Int) -> Trial {
  var last_show = copy trial_at(trials, step.from).last_show
  if step.choice.purpose is :suggested { last_show[step.choice.village] = u16(index) }
  Trial { score: step.score, last_show }
}

fn trial_at(trials: [Trial?], village: Size) -> read Trial {
  trials[village] else panic("the van only sets out from a village that it has reached")
}

// Returns the best way to end this day in each village, or none if the van can't be there.
fn Problem.best_steps(self, trials: [Trial?], index: Int) -> List<Step?> {
  open = @network.on(@days[index].date)
  var best = List<Step?>.filled(trials.size, none)
  for drive in drives_to_try(open, trials) {
    step = @step(trial_at(trials, drive.from), drive, index)
    if best[drive.to] is some(rival) and rival.score.rank() <= step.score.rank() { continue }
    best[drive.to] = step
  }

  best
}

// Returns what this drive adds to a tour.
fn Problem.step(self, trial: Trial, drive: Drive, index: Int) -> Step {
  village = drive.to
  var step = Step {
    from: drive.from,
    choice: Choice { village, purpose: :halt },
    displaces: none,
    score: trial.score,
  }

  step.score.minutes += drive.minutes
  if @days[index].firm is some(firm) and firm.village == village {
    step.choice.purpose = :firm
    if firm.is_promised { step.score.promised += 1 } else { step.score.unpromised += 1 }
    return step
  }

  var gain = @days[index].audiences[village], displaces: Int? = none
  if trial.last_show[village] is some(earlier) and @is_too_soon(village, earlier, index) {
    gain -= @days[earlier].audiences[village]
    displaces = Int(earlier)
  }

  if gain > 0 {
    step.choice.purpose = :suggested
    step.displaces = displaces
    step.score.audience += gain
  }

  step
}

fn Problem.is_too_soon(self, village: Size, one: Int, other: Int) -> Bool {
  (one - other).abs() <= @waiting_days[village]
}

// Replaces each halt with the largest show that fits between the stops on either side, if any does.
fn Problem.fill_halts(self, edit choices: List<Choice>) {
  var shows = List.filled(@waiting_days.size, List<Int>())
  for index, choice in choices {
    if choice.purpose is :suggested { shows[choice.village].push(index) }
  }

  // A new show moves the van, which may make room for one on the day before.
  for latest in 0..@days.size {
    for index in reverse 0..=latest {
      if choices[index].purpose is not :halt { break }
      audiences = @days[index].audiences
      fitting = @on_the_way(choices, index).filter(village => {
        audiences[village] > 0
          and not shows[village].any(other => @is_too_soon(village, other, index))
      })

      village = fitting.max_by(village => audiences[village]) else break
      choices[index] = Choice { village, purpose: :suggested }
      shows[village].push(index)
    }
  }
}

// Returns the villages where this day could end without changing any other day's stop.
fn Problem.on_the_way(self, choices: [Choice], index: Int) -> List<Size> {
  ahead = @within_a_day(if index == 0 { @start } else { choices[index - 1].village }, index)
  next = choices.get(index + 1) else return ahead

  // A road is the same in both directions.
  before_next = Set.of(@within_a_day(next.village, index + 1))
  ahead.filter(village => before_next.has(village))
}

fn Problem.within_a_day(self, village: Size, index: Int) -> List<Size> {
  @network.on(@days[index].date).drives_from([village]).map(drive => drive.to)
}

// Trying every drive from every village on every day would be too slow. So a tour isn't taken to a
// village that a better one reaches as quickly, which still tries the best tour that can get there.
// That one may have had its show there too lately, so the few best tours try every drive.
fn drives_to_try(open: OpenRoads, trials: [Trial?]) -> List<Drive> {
  ranked = best_first(trials)
  leaders = ranked.first_items(4)
  equals = ranked[leaders.size..].chunks_by(village => trial_at(trials, village).score.gains())
  leaders.flat_map(village => open.drives_from([village]))
    + open.drives_in_turn(equals.map(villages => copy villages))
}

// Returns the villages that the van can be in, in the order of their tours' scores.
fn best_first(trials: [Trial?]) -> List<Size> {
  var villages = List<Size>()
  for village, trial in trials {
    if trial is not none { villages.push(village) }
  }

  villages.sort_by(village => trial_at(trials, village).score.rank())
  villages
}
