// Two passes over the tour that the search found. When a fair displaces an earlier show, the search
// leaves that day as a halt in the same village. `fill_halts` gives such a day another show, and
// `drop_needless_drives` saves the drive there. Neither loses a show or a rest in its village.
part of search

fn Problem.repair(self, edit choices: List<Choice>) {
  @fill_halts(edit choices)

  // Either of these may make room for the other. Each adds to the crowd, or saves some driving.
  while @drop_needless_drives(edit choices) { @fill_halts(edit choices) }
}

// Replaces each halt with the largest show that fits between the stops on either side, if any does.
fn Problem.fill_halts(self, edit choices: List<Choice>) {
  var shows = List.filled(@waiting_days.size, List<Int>())
  for index, choice in choices {
    if choice.purpose is :suggested { shows[choice.village].push(index) }
  }

  var index = 0
  while index < @days.size {
    if choices[index].purpose is :halt and @largest_show(choices, shows, index) is some(village) {
      choices[index] = Choice { village, purpose: :suggested }
      shows[village].push(index)

      // A new show moves the van, which may make room for one on the day before. If that saves the
      // next day's drive, the crew may also have a day to spare before this run of work.
      index = max(index - (@max_work_days else 1), 0)
    } else {
      index += 1
    }
  }
}

// `shows` has the days of each village's suggested shows.
fn Problem.largest_show(self, choices: [Choice], shows: [List<Int>], index: Int) -> Size? {
  worked = @worked_before(choices, index) + 1
  if @days[index].rest is not none or not @is_within_limit(worked) { return none }
  may_work_next = index + 1 == @days.size
    or (@days[index + 1].rest is none
      and @is_within_limit(worked + 1 + @to_work_from(choices, index + 2)))

  audiences = @days[index].audiences
  fitting = @on_the_way(choices, index).filter(village => {
    audiences[village] > 0
      and not shows[village].any(other => @is_too_soon(village, other, index))
      and (may_work_next or choices[index + 1] == Choice { village, purpose: :halt })
  })

  fitting.max_by(village => audiences[village])
}

// Has the van stay put wherever that saves driving and loses nothing, as it may where a show was
// displaced. Returns whether there was any such drive.
fn Problem.drop_needless_drives(self, edit choices: List<Choice>) -> Bool {
  open = @days.map(day => @network.on(day.date))
  var has_dropped = false
  for index in 0..@days.size {
    if @needless_halt_end(open, choices, index) is some(end) {
      for day in index..end { choices[day].village = @night_before(choices, index) }
      has_dropped = true
    }
  }

  has_dropped
}

// If this day's drive to a halt is needless, returns the day until which the van can stay put. That
// may be past other halts. `open` has each day's roads.
fn Problem.needless_halt_end(self, open: [OpenRoads], choices: [Choice], index: Int) -> Int? {
  if choices[index].purpose is not :halt or @is_rest(choices, index) { return none }
  var driven = @minutes_on(open, choices, index)
  for end in index + 1..choices.size {
    if @is_rest(choices, end) {
      if @days[end].rest?.place == :village(choices[end].village) { return none }
      continue
    }

    driven += @minutes_on(open, choices, end)
    direct = open[end].route(@night_before(choices, index), choices[end].village)
    if direct is some(route) and route.minutes < driven { return end }
    if choices[end].purpose is not :halt { return none }
  }

  choices.size
}

fn Problem.minutes_on(self, open: [OpenRoads], choices: [Choice], index: Int) -> Int {
  route = open[index].route(@night_before(choices, index), choices[index].village)
  route?.minutes else panic("the search only takes drives that fit in a day")
}

fn Problem.night_before(self, choices: [Choice], index: Int) -> Size {
  if index == 0 { @start } else { choices[index - 1].village }
}

fn Problem.is_rest(self, choices: [Choice], index: Int) -> Bool {
  choices[index] == Choice { village: @night_before(choices, index), purpose: :halt }
}

// Returns how many working days in a row come just before this one.
fn Problem.worked_before(self, choices: [Choice], index: Int) -> Int {
  for earlier in reverse 0..index {
    if @is_rest(choices, earlier) { return index - earlier - 1 }
  }

  @worked + index
}

// Returns how many working days in a row begin with this one.
fn Problem.to_work_from(self, choices: [Choice], index: Int) -> Int {
  var end = index
  while end < choices.size and not @is_rest(choices, end) { end += 1 }
  end - index
}

// Returns the villages where this day could end without changing any other day's stop.
fn Problem.on_the_way(self, choices: [Choice], index: Int) -> List<Size> {
  ahead = @within_a_day(@night_before(choices, index), index)
  next = choices.get(index + 1) else return ahead

  // A road is the same in both directions.
  before_next = Set.of(@within_a_day(next.village, index + 1))
  ahead.filter(village => before_next.has(village))
}

fn Problem.within_a_day(self, village: Size, index: Int) -> List<Size> {
  @network.on(@days[index].date).drives_from([village]).map(drive => drive.to)
}
