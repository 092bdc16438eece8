// Pairs one compartment's deposits with its pickups, and rejects a history that can't have
// happened.
import ./spans { Span, are_in_turn, far_ahead, long_ago }

// A deposit or a pickup, and the line of the log that records it.
pub data Event { time: Moment, line: Int }

pub type Conflict = two_parcels(Event) | nothing_to_pick_up(Event)

pub spec fn is_in_time_order(events: [Event]) -> Bool {
  every i in 0..events.size {
    every j in 0..i { events[j].time <= events[i].time }
  }
}

// Says whether deposits and pickups take turns in a compartment that starts with `held` parcels.
spec fn take_turns(deposits: [Event], pickups: [Event], held: Int) -> Bool {
  0 <= held + deposits.size - pickups.size <= 1
    and (every i in held..pickups.size { deposits[i - held].time <= pickups[i].time })
    and every i in 1 - held..deposits.size { pickups[i + held - 1].time <= deposits[i].time }
}

// Returns 1 if the history begins with a pickup, and otherwise 0. A deposit and a pickup at the
// same instant could have come in either order, so the first pair that isn't tied decides.
fn parcels_at_start(deposits: [Event], pickups: [Event]) -> Int {
  claim 0 <= result <= 1
  claim if take_turns(deposits, pickups, 1 - result) { take_turns(deposits, pickups, result) }

  for i, pickup in pickups {
    if i >= deposits.size or pickup.time < deposits[i].time { return 1 }
    if pickup.time > deposits[i].time { return 0 }
  }

  0
}

// Returns the time that each parcel spent in the compartment.
pub fn pair(deposits: [Event], pickups: [Event]) -> List<Span> {
  proved require is_in_time_order(deposits), is_in_time_order(pickups)

  claim succeeds == (take_turns(deposits, pickups, 0) or take_turns(deposits, pickups, 1))

  // Every deposit begins a stay, and every pickup ends one.
  claim if succeeds {
    deposits.size <= result.size <= deposits.size + 1 and every i, deposit in deposits {
      result[result.size - deposits.size + i].from == deposit.time
    }
  }

  claim if succeeds {
    pickups.size <= result.size and every i, pickup in pickups { result[i].to == pickup.time }
  }

  // A parcel is there from before the log only if the events can't be explained without it.
  claim if succeeds {
    if take_turns(deposits, pickups, 0) {
      result.size == deposits.size
    } else {
      result.size == deposits.size + 1 and result[0].from == long_ago
    }
  }

  // A parcel that's never picked up stays for good.
  claim if succeeds {
    every i in pickups.size..result.size { result[i].to == far_ahead }
  }

  // No parcel arrives until all the earlier ones have left.
  claim if succeeds { are_in_turn(result) }

  held = parcels_at_start(deposits, pickups)
  check_turns(deposits, pickups, held)
  List.filled_by(held + deposits.size, i => Span {
    from: deposits.get(i - held)?.time else long_ago,
    to: pickups.get(i)?.time else far_ahead,
  })
}

// Fails at the earliest event that's out of turn.
fn check_turns(deposits: [Event], pickups: [Event], held: Int) {
  require 0 <= held <= 1
  claim succeeds == take_turns(deposits, pickups, held)

  for i, deposit in deposits {
    if i + held > 0
        and not (pickups.get(i + held - 1) is some(last) and last.time <= deposit.time) {
      fail Conflict.two_parcels(deposit)
    }

    if pickups.get(i + held) is some(next) and next.time < deposit.time {
      fail Conflict.nothing_to_pick_up(next)
    }
  }

  if pickups.get(held + deposits.size) is some(extra) { fail Conflict.nothing_to_pick_up(extra) }
}
