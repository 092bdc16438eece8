// Draws a month at three sites, around a change of the clocks, and works out from the spec what
// each day held. It shares no code with the command, and doesn't use the library's zones.
import random { Rng }
import time

// Each zone's offset, in minutes, before and after one change.
pub table Clocks | zone: Str             | change: Str            | before: Int | after: Int {
  never_change   | "UTC"                 | "2026-03-15T00:00:00Z" | 0           | 0
  go_forward     | "Europe/Paris"        | "2026-03-29T01:00:00Z" | 60          | 120
  go_back        | "Europe/Paris"        | "2026-10-25T01:00:00Z" | 120         | 60
  move_half_hour | "Australia/Lord_Howe" | "2025-04-05T15:00:00Z" | 660         | 630
  skip_midnight  | "America/Santiago"    | "2025-09-07T04:00:00Z" | -240        | -180
  two_midnights  | "America/Havana"      | "2025-11-02T05:00:00Z" | -240        | -300
  repeat_a_date  | "America/St_Johns"    | "2010-11-07T02:31:00Z" | -150        | -210
  skip_a_date    | "Pacific/Apia"        | "2011-12-30T10:00:00Z" | -600        | 840
}

pub const size_names: List<Text> = ["S", "M", "L"]

// Time moves in ticks of half an hour, so every day begins on one.
const ticks_a_day = 48
const tick_count = 30 * ticks_a_day
const change_tick = 15 * ticks_a_day

// Days are numbered from 1970. `shown` is what the clocks show, as if that were UTC.
data Tick { moment: Moment, shown: Moment, is_repeat: Bool, day: Int }

fn ticks_around(clocks: Clocks) -> List<Tick> {
  change = time.parse(clocks.change) else panic("that's a time")
  var ticks = List<Tick>(), latest = Moment.epoch()
  for index in 0..tick_count {
    moment = change.round_up(30m) + 30m * (index - change_tick)
    shown = moment + 1m * if moment < change { clocks.before } else { clocks.after }
    is_repeat = shown <= latest
    latest = max(latest, shown)
    ticks.push(Tick { moment, shown, is_repeat, day: latest.seconds() / 86_400 })
  }

  ticks
}

fn weekday_of(day: Int) -> Int { (day + 3) % 7 }  // 1970 began on a Thursday.

pub fn date_text(day: Int) -> Text { "{time.date(Moment.from_seconds(day * 86_400))}" }

data Use { tick: Int, is_deposit: Bool, parcel_size: Int }

// `is_held` and `is_out` have the state after each tick.
data Door { size: Int, uses: List<Use>, is_held: List<Bool>, is_out: List<Bool> }

pub data Locker { name: Text, doors: List<Door>, closed_days: List<Int> = [] }

pub data Network {
  clocks: Clocks,
  ticks: List<Tick>,
  lockers: List<Locker>,
  from: Int?,
  to: Int?,
  outages: Text? = none,  // the file
  daily_limit: Int? = none,
}

// The chances are those of one door being used in one tick.
data Habits { opens: Int, deposit_chance: F64, pickup_chance: F64, is_closed: List<Bool> }

fn pick<T: Copy>(edit rng: Rng, choices: [T]) -> T { choices[rng.below(choices.size)] }

pub fn Network.draw(clocks: Clocks, seed: Int) -> Network {
  var rng = random.new(seed * 8 + Int(clocks)), lockers = List<Locker>()
  ticks = ticks_around(clocks)

  // Some logs begin or end just at the change.
  start = if rng.chance(0.15) { change_tick - rng.below(3) } else { rng.between(96, 400) }
  end = if rng.chance(0.25) { change_tick + rng.below(3) } else { rng.between(800, 1300) }
  for name in ["A", "B", "C"] {
    habits = Habits {
      opens: if rng.chance(0.4) { rng.between(start, end + 48) } else { start },
      deposit_chance: pick(edit rng, [0.003, 0.01, 0.03, 0.3]),
      pickup_chance: pick(edit rng, [0.01, 0.05, 0.2]),
      is_closed: List.filled_by(7, _ => rng.chance(0.2)),
    }

    doors = List.filled_by(rng.between(1, 4), _ => draw_door(edit rng, habits, ticks[..end + 1]))
    lockers.push(Locker { name, doors })
  }

  from = if rng.chance(0.5) { some(ticks[0].day + rng.between(1, 17)) } else { none }
  to = if rng.chance(0.5) { some(ticks[0].day + rng.between(13, 28)) } else { none }
  Network { clocks, ticks, lockers, from, to }
}

fn draw_door(edit rng: Rng, habits: Habits, ticks: [Tick]) -> Door {
  size = rng.below(3)
  var uses = List<Use>(), is_full = rng.chance(0.2)
  for tick in habits.opens..ticks.size {
    if not is_full and habits.is_closed[weekday_of(ticks[tick].day)] { continue }

    // Mistakes show at midnight and at the change, so those are busy.
    is_edge = ticks[tick].day != ticks[tick - 1].day or (tick - change_tick).abs() <= 2
    chance = if is_full { habits.pickup_chance } else { habits.deposit_chance }
    if not rng.chance(if is_edge { chance + 0.1 } else { chance }) { continue }
    parcel_size = if rng.chance(0.2) { rng.below(size + 1) } else { size }
    uses.push(Use { tick, is_deposit: not is_full, parcel_size })
    is_full = not is_full
  }

  door_with(size, uses, List.filled(tick_count, false))
}

fn door_with(size: Int, take uses: List<Use>, take is_out: List<Bool>) -> Door {
  // A door is full before each pickup, and after a deposit that's its last event.
  var is_held = List<Bool>()
  for use in uses { is_held.grow_to(use.tick, not use.is_deposit) }
  is_held.grow_to(tick_count, uses.last()?.is_deposit else false)
  Door { size, uses, is_held, is_out }
}

// A drawn door is seldom unused, so this gives each site up to two that are.
pub fn Network.add_unused_doors(edit self, seed: Int) {
  var rng = random.new(seed)
  for edit locker in @lockers {
    for _ in 0..rng.below(3) {
      locker.doors.push(door_with(rng.below(3), [], List.filled(tick_count, false)))
    }
  }
}

// Sets the limit near some full day's deposits, so that days fall on both sides of it.
pub fn Network.add_daily_limit(edit self, seed: Int) {
  var rng = random.new(seed)
  days = @lockers.flat_map(locker => [0, 1, 2].flat_map(size => @records(locker, size)))
  near = rng.choice(days.filter(day => day.is_full))?.deposits else 0
  @daily_limit = max(near + pick(edit rng, [-1, 0, 1, 2]), 1)
}

// Puts doors, sites or everything out of service, and takes away the parcels that can't go in.
pub fn Network.add_outages(edit self, seed: Int) {
  var rng = random.new(seed * 8 + Int(@clocks) + 1), rows = List<Text>(), last_end = change_tick
  for _ in 0..rng.below(12) {
    // Some begin just as the last one ended.
    start = if rng.chance(0.3) { last_end } else { @near_midnight(edit rng, rng.between(96, 1200)) }
    end = @near_midnight(edit rng, start + pick(edit rng, [1, 20, 48, 100, 400]))
    if end <= start { continue }
    last_end = end
    (from, to) =
      (if rng.chance(0.1) { 0 } else { start }, if rng.chance(0.1) { tick_count } else { end })
    site = if rng.chance(0.15) { none } else { some(rng.below(@lockers.size)) }
    door = if site is some(at) and rng.chance(0.7) {
      some(rng.below(@lockers[at].doors.size))
    } else {
      none
    }

    for at, edit locker in @lockers {
      for number, edit each_door in locker.doors {
        if (site else at) == at and (door else number) == number { each_door.put_out(from, to) }
      }
    }

    names = "{site.map(at => @lockers[at].name) else ""},{door.map(number => "{number}") else ""}"
    rows.push("{names},{@end_text(edit rng, from, from)},{@end_text(edit rng, to, to - 1)}\n")
  }

  for edit locker in @lockers { locker.closed_days = closed_days(locker.doors, @ticks) }
  rng.shuffle(edit rows)
  @outages = "site,compartment,from,to\n{rows.join("")}"
}

// Mistakes show at midnight, so this often moves a tick to the start of its day, or beside that.
fn Network.near_midnight(self, edit rng: Rng, wanted: Int) -> Int {
  tick = min(wanted, tick_count - 2)
  if rng.chance(0.4) { return tick }
  @ticks.partition_point(other => other.day < @ticks[tick].day) + pick(edit rng, [-1, 0, 0, 0, 1])
}

// Writes one end of an outage. `inside` is the outage's own tick at that end.
fn Network.end_text(self, edit rng: Rng, end: Int, inside: Int) -> Text {
  if end == 0 or end == tick_count { return "" }
  is_midnight = @ticks[end].day != @ticks[end - 1].day
  if is_midnight and rng.chance(0.6) { return date_text(@ticks[inside].day) }

  // An outage that runs to midnight may be written as ending at any time in the last minute.
  if is_midnight and inside < end and rng.chance(0.6) {
    later = 30m - pick(edit rng, [60s, 30s, 1s, 1ms])
    last = @ticks[inside]
    return Tick { ..last, moment: last.moment + later, shown: last.shown + later }.text(
      rng.below(3)
    )
  }

  @ticks[end].text(rng.below(3))
}

fn Door.put_out(edit self, from: Int, to: Int) {
  for tick in from..to { @is_out[tick] = true }
  var kept = List<Use>(), is_turned_away = false
  for use in @uses {
    if use.is_deposit { is_turned_away = @is_out[use.tick] }
    if not is_turned_away { kept.push(use) }
  }

  self = door_with(@size, kept, @is_out)
}

fn closed_days(doors: [Door], ticks: [Tick]) -> List<Int> {
  var is_closed = Map<Int, Bool>()
  for index, tick in ticks {
    is_closed[tick.day] =
      (is_closed.get(tick.day) else true) and doors.all(door => door.is_out[index])
  }

  is_closed.keys().filter(day => is_closed.get(day) == true)
}

// Returns a log's row for a deposit at a time when its door is out of service, if there's one.
pub fn Network.forbidden_deposit(self, seed: Int) -> Text? {
  var rows = List<Text>(), rng = random.new(seed)
  for locker in @lockers {
    for number, door in locker.doors {
      for tick in 1..tick_count - 1 {
        is_edge = not door.is_out[tick - 1] or not door.is_out[tick + 1]
        if door.is_out[tick] and (is_edge or tick == change_tick) {
          rows.push("{@ticks[tick].text(rng.below(3))},{locker.name},{number},deposit,\n")
        }
      }
    }
  }

  rng.choice(rows)
}

// Returns the two files, with their rows shuffled and their times written in three ways.
pub fn Network.files(self, seed: Int) -> (Text, Text) {
  var rng = random.new(seed), doors = List<Text>(), log = List<Text>()
  for locker in @lockers {
    for number, door in locker.doors {
      doors.push("{locker.name},{number},{size_names[door.size]}\n")
      for use in door.uses {
        event = if use.is_deposit { "deposit" } else { "pickup" }
        stated = if use.parcel_size < door.size { size_names[use.parcel_size] } else { "" }
        log.push("{@ticks[use.tick].text(rng.below(3))},{locker.name},{number},{event},{stated}\n")
      }
    }
  }

  rng.shuffle(edit doors)
  rng.shuffle(edit log)
  (
    "site,compartment,size\n{doors.join("")}",
    "time,site,compartment,event,parcel_size\n{log.join("")}",
  )
}

fn Tick.text(self, style: Int) -> Text {
  if style == 0 { return "{@moment}" }
  local = "{@shown}"
  if style == 1 and not @is_repeat { return local[..16] }
  offset = (@shown - @moment).seconds() / 60
  sign = if offset < 0 { "-" } else { "+" }
  "{local[..16]}{sign}{(offset.abs() / 60).zero_pad(2)}:{(offset.abs() % 60).zero_pad(2)}"
}

pub fn Network.options(self) -> Text {
  var options = "--zone {@clocks.zone}"
  if @from is some(day) { options.add(" --from {date_text(day)}") }
  if @to is some(day) { options.add(" --to {date_text(day)}") }
  if @outages is not none { options.add(" --outages outages") }
  if @daily_limit is some(limit) { options.add(" --daily-limit {limit}") }
  options
}

pub fn Network.event_days(self, lockers: [Locker]) -> List<Int> {
  doors = lockers.flat_map(locker => locker.doors)
  doors.flat_map(door => door.uses.map(use => @ticks[use.tick].day))
}

// Returns the first and the last day to analyze, or none if the log is empty.
pub fn Network.period(self) -> (Int, Int)? {
  days = @event_days(@lockers)
  (first, last) = (try days.min(), try days.max())
  (@from else first, @to else last)
}

// One day of one size at one site.
pub data Record { weekday: Int, deposits: Int, is_full: Bool, is_full_of_parcels: Bool = false }

pub fn Network.records(self, locker: Locker, size: Int) -> List<Record> {
  (first, last) = @period() else return []
  opened = @event_days([locker]).min() else return []
  fitting = locker.doors.filter(door => door.size >= size)
  var by_day = Map<Int, Record>()
  for index, tick in @ticks {
    if not (max(first, opened) <= tick.day <= last) or locker.closed_days.has(tick.day) { continue }
    blank = Record { weekday: weekday_of(tick.day), deposits: 0, is_full: false }
    edit record = by_day.get_or_insert(tick.day, blank)
    if fitting.all(door => door.is_held[index] or door.is_out[index]) { record.is_full = true }
    if fitting.all(door => door.is_held[index]) { record.is_full_of_parcels = true }
  }

  for door in locker.doors {
    for use in door.uses {
      edit record = by_day.get(@ticks[use.tick].day) else continue
      if use.is_deposit and use.parcel_size == size { record.deposits += 1 }
    }
  }

  by_day.values()
}

pub fn Network.has_opened(self, locker: Locker) -> Bool {
  (first, last) = @period() else return false
  opened = @event_days([locker]).min() else return false
  @ticks.any(tick => max(first, opened) <= tick.day <= last)
}

// Counts the weekdays, less each on which the site would have had days but is closed on them all.
pub fn Network.week(self, locker: Locker) -> Int {
  if_never_closed = @records(Locker { ..locker, closed_days: [] }, 0).map(day => day.weekday)
  open = @records(locker, 0).map(day => day.weekday)
  7 - Set.of(if_never_closed).difference(Set.of(open)).size
}

pub fn Locker.has_size(self, size: Int) -> Bool {
  @doors.any(door => {
    door.size == size or door.uses.any(use => use.is_deposit and use.parcel_size == size)
  })
}

pub fn Locker.without_unused(self) -> Locker {
  Locker { ..self, doors: @doors.filter(door => door.uses.size > 0) }
}

// A door is named by its position.
pub fn Locker.unused_doors(self) -> List<Text> {
  var names = List<Text>()
  for number, door in @doors {
    if door.uses.is_empty() { names.push("{number}") }
  }

  names
}

pub fn Network.always_filled(self, locker: Locker, size: Int) -> Bool {
  taken = [0, 1, 2].flat_map(other => @records(locker, other)).filter(day => day.deposits > 0)
  days = @records(locker, size)
  not days.is_empty() and days.all(day => {
    day.is_full or (not taken.is_empty() and taken.all(other => other.weekday != day.weekday))
  })
}

// The period's days that lie between one event and the next, if there's a next.
pub data Quiet { before: Int, after: Int?, days: List<Int> = [] }

// Finds the days on which none of these sites had an event, though one had before, and they
// weren't all closed.
pub fn Network.silences(self, lockers: [Locker]) -> List<Quiet> {
  (first, last) = @period() else return []
  events = @event_days(lockers)
  var by_start = Map<Int, Quiet>()
  for day in first..=last {
    if events.has(day) or lockers.all(locker => locker.closed_days.has(day)) { continue }
    before = events.filter(other => other < day).max() else continue
    after = events.filter(other => other > day).min()
    by_start.get_or_insert(before, Quiet { before, after }).days.push(day)
  }

  by_start.values()
}
