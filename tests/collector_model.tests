// Compares a collector with a slow model, which keeps every time. The model is written from the
// rules in README.md and NOTES.md, and not from the collector's code.

import random
import ../collector { Collector, Owed, Window }
import ../outcomes { Problem, Verdict }
import ../periods { Name }
import ../proved
import ../roster { Roster, copy_name }
import ../summary { Summary }
import ../tally { Tally }

// Only the last of these is never on a roster.
const names: List<Text> = ["a", "ab", "b", "z"]

// At 10% a summary is small, and these are the ends of two buckets that are next to each other.
const error = 10
const times_to_draw: List<Int> = [0, 1024, 1100, 1151, 1152, 1279, Int.max_value()]

data Opened { number: Int, roster: List<Text> }
data Accepted { number: Int, name: Text, times: List<Int>, data: List<u8> }

// It forgets nothing, and works out what's kept.
type Model {
  keep: Int,
  opened: List<Opened> = [],
  accepted: List<Accepted> = [],
  retirements: List<(Text, Int)> = [],
}

fn summary_of(times: [Int]) -> Summary {
  var summary = Summary(error)
  summary.record(times)
  summary
}

fn Model.roster(self, number: Int) -> List<Text> fails Problem {
  period = @opened.last_items(@keep).first_where(it => it.number == number) else fail :not_kept
  period.roster
}

fn Model.could_open(self, number: Int) -> Bool {
  number >= 0 and @opened.all(it => it.number < number)
}

fn Model.open(edit self, number: Int, roster: [Text]) fails Problem {
  if not @could_open(number) { fail :bad_period }
  if roster.is_empty() or roster.has("") or Set.of(roster).size < roster.size { fail :bad_roster }
  @opened.push(Opened { number, roster })
}

fn Model.hand_in(edit self, report: Accepted, is_damaged: Bool) -> Bool fails Problem {
  if @could_open(report.number) { fail :not_open_yet }
  if not @roster(report.number).has(report.name) { fail :not_on_roster }
  if is_damaged { fail :damaged }
  for earlier in @accepted {
    if earlier.number == report.number and earlier.name == report.name {
      if earlier.data != report.data { fail :conflict }
      return true
    }
  }

  @accepted.push(report)
  false
}

fn Model.has_heard(self, number: Int, name: Str) -> Bool {
  @accepted.any(it => it.number == number and it.name == name)
}

fn Model.retire(edit self, name: Str, first: Int) -> Size fails Problem {
  if not @roster(first).any(other => other == name) { fail :not_on_roster }
  if @retirements.any(it => it.0 == name and it.1 == first) { fail :not_on_roster }
  listing = @opened.filter(it => it.number >= first and it.roster.any(other => other == name))

  // A server stays on each roster that it has reported for, since its report has to go on counting.
  unheard = listing.map(it => it.number).filter(number => not @has_heard(number, name))
  var after = @opened
  for edit period in after {
    if unheard.has(period.number) { period.roster.retain(other => other != name) }
  }

  if after.any(it => it.roster.is_empty()) { fail :bad_roster }
  @opened = after
  @retirements.push((name, first))
  unheard.size
}

fn Model.owed(self, window: Window) -> List<(Int, Text)> fails Problem {
  if window.first > window.last { fail :backward_window }
  var owed = List<(Int, Text)>()
  for number in window.first..=window.last {
    for name in @roster(number).sorted() { owed.push((number, name)) }
  }

  owed
}

fn Model.missing(self, window: Window) -> List<Owed> fails Problem {
  @owed(window)
    .filter(((number, name)) => not @has_heard(number, name))
    .map(((number, name)) => Owed { period: number, name: copy name.bytes })
}

fn Model.times(self, window: Window, from: [Text]) -> List<Int> fails Problem {
  if not @owed(window).any(((_, name)) => from.has(name)) { fail :not_on_roster }
  @accepted
    .filter(it => window.first <= it.number <= window.last and from.has(it.name))
    .flat_map(it => it.times)
}

fn Model.check(self, window: Window, limit: Int) -> Verdict fails Problem {
  if not @missing(window).is_empty() { return :incomplete }
  summary_of(@times(window, names)).check(50, limit)
}

fn Model.slowest(self, window: Window, limit: Int) -> List<Tally> fails Problem {
  owed = @owed(window)
  var tallies = List<Tally>()
  for name in names.filter(name => owed.any(it => it.1 == name)) {
    times = @times(window, [name])
    bounds = times.map(time => summary_of([time]).percentile(50))
    tally = Tally {
      name: copy name.bytes,
      heard: times.size,
      surely_over: bounds.count(it => it.at_least > limit),
      possibly_over: bounds.count(it => it.at_most > limit),
    }

    expect tally.surely_over <= times.count(time => time > limit) <= tally.possibly_over
    tallies.push(tally)
  }

  // The sort is stable, and the names are in order.
  tallies.sorted_by(it => (-it.surely_over, -it.possibly_over))
}

type Outcome<T> = answered(T) | refused(Problem)

fn outcome<T>(call: fn() -> T fails Problem) -> Outcome<T> {
  :answered(call() catch problem { return :refused(problem) })
}

type Run { real: Collector, model: Model, rng: random.Rng }

fn Run.newest(self) -> Int { @model.opened.last()?.number else 0 }

// Returns a number near the newest period's.
fn Run.draw_number(edit self, low: Int, high: Int) -> Int {
  @newest() + low + @rng.below(high - low + 1)
}

fn Run.draw<T: Copy>(edit self, choices: [T]) -> T { choices[@rng.below(choices.size)] }

fn Run.open(edit self) {
  number = @newest() + @draw([-1, 0, 1, 1, 1, 1, 2])
  wanted = List.filled_by(@rng.below(4), _ => @draw<Text>(["a", "a", "ab", "ab", "b", "b", ""]))
  var roster = Roster(wanted.size)
  for at, name in wanted { roster.set(at, copy_name(name)) }
  room = @real.room()
  expect outcome(() => @real.open(number, roster, room))
    == outcome(() => @model.open(number, wanted))
}

fn Run.hand_in(edit self) {
  times = List.filled_by(@rng.below(4), _ => @draw(times_to_draw))
  data = summary_of(times).to_bytes()
  fresh = Accepted { number: @draw_number(-3, 1), name: @draw(names), times, data }
  report = if @rng.below(4) == 0 { @model.accepted.last() else fresh } else { fresh }
  is_damaged = @rng.below(8) == 0
  sent = report.data[if is_damaged { 1 } else { 0 }..]
  real = outcome(() => {
    vetted = @real.vet(report.name, report.number, sent) else return true
    @real.file(report.name, report.number, vetted)
    false
  })

  expect real == outcome(() => @model.hand_in(report, is_damaged))
}

fn Run.retire(edit self) {
  name = @draw(names)
  first = @draw_number(-4, 1)
  expect outcome(() => @real.retire(name, first)) == outcome(() => @model.retire(name, first))
}

fn Run.rosters(self) -> List<List<Name>> {
  @real.periods().map(period => period.seats.map(seat => seat.name))
}

// This doesn't rely on the model's rules, which could share a mistake with the collector's.
fn Run.resend_retirements(edit self) {
  before = @rosters()
  for (name, first) in @model.retirements { _ = outcome(() => @real.retire(name, first)) }
  expect @rosters() == before
}

// Makes this many changes between each of a question's steps and the next.
fn Run.ask(edit self, changes: Size = 0) {
  window = Window { first: @draw_number(-3, 0), last: @draw_number(-2, 1) }
  limit = @draw(times_to_draw)
  name = @draw(names)
  real = @real
  model = @model
  var later: List<Collector> = [real]
  for _ in window.first..window.last {
    for _ in 0..changes { @change() }
    later.push(@real)
  }

  expect outcome(() => real.missing(window)) == outcome(() => model.missing(window))
  expect outcome(() => proved.heard(real, later, window))
    == outcome(() => summary_of(model.times(window, names)))
  expect outcome(() => proved.heard_from(real, later, window, name))
    == outcome(() => summary_of(model.times(window, [name])))
  expect outcome(() => proved.check(real, later, window, 50, limit))
    == outcome(() => model.check(window, limit))
  expect outcome(() => proved.slowest(real, later, window, limit))
    == outcome(() => model.slowest(window, limit))
}

fn Run.change(edit self) {
  match @rng.below(6) {
    0 => @open()
    1 => @retire()
    else => @hand_in()
  }
}

test "a collector agrees with its model, however reports are delayed and repeated" (seed: u64) {
  keep = each(1, 4)
  var run = Run { real: Collector(error, keep), model: Model { keep }, rng: random.new(seed) }
  for _ in 0..20 {
    run.open()
    for _ in 0..8 {
      run.hand_in()
      run.ask()
    }
  }
}

test "a collector agrees with its model while servers are retired and come back" (seed: u64) {
  keep = each(1, 4)
  var run = Run { real: Collector(error, keep), model: Model { keep }, rng: random.new(seed) }
  for _ in 0..30 {
    run.open()
    for _ in 0..4 {
      if run.rng.below(3) == 0 { run.retire() } else { run.hand_in() }
      run.resend_retirements()
      run.ask()
    }
  }
}

// Nothing is forgotten here, so every question has to give the model's answer.
test "a question is answered as of its beginning, whatever changes between its steps" (seed: u64) {
  keep = Int.max_value()
  var run = Run { real: Collector(error, keep), model: Model { keep }, rng: random.new(seed) }
  for _ in 0..20 {
    for _ in 0..3 { run.open() }
    for _ in 0..8 { run.hand_in() }
    run.ask(changes: 6)
  }
}
