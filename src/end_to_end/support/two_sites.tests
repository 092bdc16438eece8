// A model of two sites, written from the spec. Time moves in ticks of 12 hours, so events often
// tie, or fall on midnight.
import random
import server/scenarios { CommandResult, run_command, write_file }
import ./tool { DayNumber }

pub table Door | site: Str | size: Int {
  a1           | "A"       | 0
  a2           | "A"       | 0
  a3           | "A"       | 1
  b1           | "B"       | 0
  b2           | "B"       | 2
}

pub const size_letters: List<Text> = ["S", "M", "L"]

// `use` empties a full compartment, or fills an empty one.
pub type Step = wait | use(door: Door, is_small_parcel: Bool)

pub data Deposit { site: Text, size: Int, day: Int }

pub data World {
  held: List<Bool>,              // by door
  ticks: List<List<Bool>> = [],  // `held` at the end of each tick
  rows: List<Text> = [],
  deposits: List<Deposit> = [],
}

fn World.today(self) -> Int { @ticks.size / 2 }  // Day 0 is Monday 2 March.

pub fn World.log(edit self, door: Door, event: Str, parcel_size: Str = "") {
  time = Moment.from_seconds(1_772_409_600) + 12h * @ticks.size
  @rows.push("{time},{door.site},{door.name},{event},{parcel_size}")
}

pub fn World.use(edit self, door: Door, is_small_parcel: Bool) {
  if @held[Int(door)] {
    @log(door, "pickup")
  } else {
    size = if is_small_parcel { 0 } else { door.size }
    @log(door, "deposit", size_letters[size])
    @deposits.push(Deposit { site: door.site, size, day: @today() })
  }

  @held[Int(door)] = not @held[Int(door)]
}

fn World.is_full(self, site: Str, size: Int, day: Int) -> Bool {
  fitting = Door.all.filter(door => door.site == site and door.size >= size)
  @ticks[2 * day..2 * day + 2].any(held => fitting.all(door => held[Int(door)]))
}

pub fn World.full_days(self, site: Str, size: Int) -> Int {
  List.filled_by(@today(), day => @is_full(site, size, day)).count(is_full => is_full)
}

// The period runs from day `first` to the world's last.
pub fn World.always_filled(self, site: Str, size: Int, first: Int) -> Bool {
  taken = @deposits.filter(deposit => deposit.site == site)
  opened = taken.first()?.day else return false
  weekdays = taken.filter(deposit => deposit.day >= first).map(deposit => deposit.day % 7)
  every day in max(first, opened)..@today() {
    if weekdays.is_empty() or weekdays.has(day % 7) { @is_full(site, size, day) }
  }
}

// Every door is used in the first tick, so that both sites are in service throughout, and the log
// ends in the second tick of a day.
pub fn play(steps: [Step]) -> World {
  var world = World { held: List.filled(5, false) }
  for door in Door.all { world.use(door, false) }
  for step in steps {
    match step {
      :wait => world.ticks.push(world.held)
      :use(door, is_small_parcel) => world.use(door, is_small_parcel)
    }
  }

  if world.ticks.size % 2 == 0 { world.ticks.push(world.held) }
  world.use(:a1, false)
  world.ticks.push(world.held)
  world
}

// What a site takes in a day. A pickup comes in the evening, except after `fill_and_keep`.
pub type Load = fill | fill_and_keep | fill_with_small | largest_only | smallest_only | nothing

// Random steps seldom fill a site for weeks on end, so here each site follows a routine.
pub data Routine { usual: Load, is_closed: [Bool; 7], exceptions: [(DayNumber, Load); 2] }

fn Routine.delivers(self, door: Door, day: Int) -> Bool {
  match @load(day) {
    :fill | :fill_and_keep | :fill_with_small => true
    :largest_only => door.size > 0
    :smallest_only => door.size == 0
    :nothing => false
  }
}

fn Routine.load(self, day: Int) -> Load {
  if @exceptions.first_where(exception => exception.0 == day) is some((_, load)) { return load }
  if @is_closed[day % 7] { :nothing } else { @usual }
}

pub fn follow(a: Routine, b: Routine, last_day: Int) -> World {
  var world = World { held: List.filled(5, false) }
  for day in 0..=last_day {
    for is_morning in [true, false] {
      for door in Door.all {
        routine = if door.site == "A" { a } else { b }
        is_used = if world.held[Int(door)] {
          not is_morning and routine.load(day) is not :fill_and_keep
        } else {
          is_morning and routine.delivers(door, day)
        }

        if is_used { world.use(door, routine.load(day) is :fill_with_small) }
      }

      world.ticks.push(world.held)
    }
  }

  world
}

pub fn run_rows(rows: [Text], seed: Int) -> CommandResult {
  var rng = random.new(seed), shuffled = copy rows
  var doors = Door.all.map(door => "{door.site},{door.name},{size_letters[door.size]}")
  rng.shuffle(edit shuffled)
  rng.shuffle(edit doors)
  write_file("doors", "site,compartment,size\n{doors.join("\n")}")
  write_file("log", "time,site,compartment,event,parcel_size\n{shuffled.join("\n")}")
  run_command("doors log --csv")
}
