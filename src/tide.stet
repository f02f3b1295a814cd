// The height of the water and the strength of the tidal current, from a table of highs and lows.
import json { Json }
import math { pi }
import ./calendar { LocalTime }
import ./mistake { Mistake }

// No tide takes longer than this to rise or fall, so entries that are further apart have some left
// out between them, and nothing is known about that time.
const longest_rise_minutes = 10 * 60

// Nor does it take longer than this to do both. A gap of this size is one turn that was overlooked,
// and a longer one is taken to be meant.
const longest_cycle_minutes = 14 * 60

pub type Height = F64 where -20.0 <= it <= 20.0, "must be from -20 to 20"
pub type Range = F64 where 0.1 <= it <= 20.0, "must be from 0.1 to 20"
pub type Lag = Int where -360 <= it <= 360

// A high or a low water.
pub data Turn { time: LocalTime, height_m: Height }

pub data TideTable {
  measured_range_m: Range,       // the range of the tide on which the currents were measured
  current_lag_minutes: Lag = 0,  // how long after half tide the current runs hardest
  turns: List<Turn>,
}

pub Turn is Json
pub TideTable is Json

// `ebb` is 1 when the ebb runs as hard as it was measured to, and -1 when the flood does.
pub data Tide { height_m: F64, ebb: F64 }

// Fails unless the turns are in order, with highs and lows alternating and none overlooked.
pub fn TideTable.validate(self) {
  for i in 1..@turns.size {
    (earlier, turn) = (@turns[i - 1], @turns[i])
    minutes = turn.time.minutes - earlier.time.minutes
    if minutes <= 0 {
      fail Mistake { message: "the tide at {turn.time} isn't later than the one before it" }
    }

    if longest_rise_minutes < minutes <= longest_cycle_minutes {
      fail Mistake {
        message: "a high or low water is missing between {earlier.time} and {turn.time}",
      }
    }

    if not @follows_on(i) { continue }
    if @fall(i) == 0.0 or (@follows_on(i - 1) and (@fall(i) > 0.0) == (@fall(i - 1) > 0.0)) {
      fail Mistake { message: "high and low water don't alternate at {turn.time}" }
    }
  }
}

// The table with every turn this much later, or earlier if it's negative.
pub fn TideTable.later_by(self, minutes: Int) -> TideTable {
  claim result.turns.size == @turns.size and every i, turn in @turns {
    result.turns[i].time.minutes == turn.time.minutes + minutes
      and identical(result.turns[i].height_m, turn.height_m)
  }

  TideTable { ..self, turns: @turns.map(turn => Turn { ..turn, time: turn.time.plus(minutes) }) }
}

// Whether a time is between the table's first turn and its last.
pub fn TideTable.spans(self, time: LocalTime) -> Bool {
  @turns.size > 0 and @turns[0].time.minutes <= time.minutes <= @turns[@turns.size - 1].time.minutes
}

// Whether a moment is between two turns that are too close to have lost one between them. From one
// high water to the next, or one low to the next, takes at least 11 hours.
pub spec fn is_between_turns(turns: [Turn], now: F64) -> Bool {
  any i in 1..turns.size {
    (from, to) = (turns[i - 1].time.minutes, turns[i].time.minutes)
    F64(from) <= now < F64(to) and to - from < 11 * 60
  }
}

// Whether the table gives both the height and the current, some minutes after `start`.
pub spec fn is_tabled(tides: TideTable, start: LocalTime, minutes: F64) -> Bool {
  now = F64(start.minutes) + minutes
  is_between_turns(tides.turns, now)
    and is_between_turns(tides.turns, now - F64(tides.current_lag_minutes))
}

// The tide some minutes after `start`, or none if the table doesn't cover that time.
pub fn TideTable.at(self, start: LocalTime, minutes: F64) -> Tide? {
  claim if result is not none { is_tabled(self, start, minutes) }

  now = F64(start.minutes) + minutes
  (next, phase) = try @phase_at(now)
  (current_next, current_phase) = try @phase_at(now - F64(@current_lag_minutes))
  Tide {
    height_m: @turns[next].height_m + @fall(next) * (1.0 + phase.cos()) / 2.0,
    ebb: @fall(current_next) / @measured_range_m * current_phase.sin(),
  }
}

// The index of the next turn, and an angle that goes from 0 at the last turn to pi at that one.
fn TideTable.phase_at(self, now: F64) -> (Size, F64)? {
  claim if result is not none { is_between_turns(@turns, now) }

  next = @turns.partition_point(turn => F64(turn.time.minutes) <= now)
  if not @follows_on(next) { return none }
  from = F64(@turns[next - 1].time.minutes)
  (next, pi * (now - from) / (F64(@turns[next].time.minutes) - from))
}

// Whether the table has this turn and the one just before it.
fn TideTable.follows_on(self, index: Int) -> Bool {
  1 <= index < @turns.size
    and @turns[index].time.minutes - @turns[index - 1].time.minutes <= longest_rise_minutes
}

// How far the water falls to reach this turn. A rise is negative.
fn TideTable.fall(self, index: Int) -> F64 { @turns[index - 1].height_m - @turns[index].height_m }
