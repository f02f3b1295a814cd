// What the command prints.
import printf { replace_control_chars }
import unicode { Align, format_table }
import ./allowance { Allowance }
import ./calendar { LocalTime }
import ./drift { Limit, Practice }
import ./net { Swept }
import ./plan { Outcome, Trial, Trip, find_best, sweeps_most }
import ./river { Vector }

const minutes_between_rows = 10

table Column   | heading: Str   | align: Align {
  set          | "Set"          | :left
  pay_out      | "Pay out"      | :left
  haul_by      | "Haul by"      | :left
  net_out      | "Net out"      | :left
  hectares     | "Hectares"     | :right
  cubic_metres | "Cubic metres" | :right
  limit        | "Limit"        | :left
}

// A table for each place, and then the best trip of all.
pub fn of_plan(outcomes: [Outcome], practice: Practice, allowance: Allowance) -> Text {
  claim before advice_of(best, _) {
    any index, outcome in outcomes { identical(outcome, best) and sweeps_most(outcomes, index) }
  }

  var report = ""
  for at_place in outcomes.chunks_by(outcome => outcome.place[..]) {
    report.add("{replace_control_chars(at_place[0].place)}\n")
    report.add(table_of_outcomes(at_place, practice))
    report.add("\n")
  }

  report.add(match find_best(outcomes) {
    some(best) => "Best: {advice_of(outcomes[best], practice)}"
    none => "None of these drifts can be recommended.\n"
  })

  report + allowance_line(allowance)
}

fn table_of_outcomes(outcomes: [Outcome], practice: Practice) -> Text {
  columns = Column.all.filter(column => column != :pay_out or practice.takes_time_to_pay_out())
  var rows: List<List<Text>> = [columns.map(column => "{column.heading}")]
  for outcome in outcomes { rows.push(columns.map(column => cell_of(outcome, column))) }
  format_table(rows, columns.map(column => column.align))
}

fn cell_of(outcome: Outcome, column: Column) -> Text {
  Outcome { start, trip, .. } = outcome
  match column {
    :set => "{start}"
    :pay_out => trip.map(made => made.pay_out_at.seen_from(start)) else "-"
    :haul_by => trip.map(made => made.haul_at.seen_from(start)) else "DON'T SET"
    :net_out => trip.map(made => made.out_at.seen_from(start)) else "-"
    :hectares => trip.map(made => hectares(made.swept)) else "-"
    :cubic_metres => trip.map(made => cubic_metres(made.swept)) else "-"
    :limit => limit_of(outcome)
  }
}

// The net as surveyed if it can be set, the variants if there are several, and then the advice.
pub fn of_trial(trial: Trial, practice: Practice, allowance: Allowance) -> Text {
  var report = ""
  if not trial.snapshots.is_empty() { report.add("{table_of_postures(trial)}\n") }
  if trial.verdicts.size > 1 { report.add("{table_of_variants(trial)}\n") }
  report + advice_of(trial.outcome, practice) + allowance_line(allowance)
}

// How the net lies every few minutes, when the haul begins and when it ends.
fn table_of_postures(trial: Trial) -> Text {
  outcome = trial.outcome
  var rows: List<List<Text>> = [["Time", "First end", "Last end", "Spread", "Bow", "Sunk", ""]]
  for minute, snapshot in trial.snapshots {
    time = outcome.start.plus(minute)
    event = if outcome.trip?.haul_at == time {
      "begin hauling"
    } else if outcome.trip?.out_at == time {
      "net out"
    } else {
      ""
    }

    if minute % minutes_between_rows != 0 and event == "" { continue }
    posture = snapshot.posture
    rows.push([
      time.seen_from(outcome.start),
      coordinates(posture.first_end),
      coordinates(posture.last_end),
      "{posture.spread_percent.to_fixed(0)}%",
      "{posture.bow_m.to_fixed(0)} m",
      "{posture.sunk_m.to_fixed(1)} m",
      event,
    ])
  }

  format_table(rows, [:left, :right, :right, :right, :right, :right])
}

fn table_of_variants(trial: Trial) -> Text {
  start = trial.outcome.start
  var rows: List<List<Text>> = [["Variant", "Haul by", "Limit"]]
  for verdict in trial.verdicts {
    changes = verdict.variant.changes()
    name = if changes.is_empty() { "as surveyed" } else { changes.join(", ") }
    rows.push(match verdict.advice {
      :haul_after(minutes, limit) => [name, start.plus(minutes).seen_from(start), describe(limit)]
      :do_not_set(limit) => [name, "DON'T SET", describe(limit)]
    })
  }

  format_table(rows, [])
}

fn coordinates(position: Vector) -> Text { "{position.x.to_fixed(0)}, {position.y.to_fixed(0)}" }

fn advice_of(outcome: Outcome, practice: Practice) -> Text {
  start = "{replace_control_chars(outcome.place)} at {outcome.start}"
  limit = replace_control_chars(limit_of(outcome))
  trip = outcome.trip else return "Don't set at {start} ({limit}).\n"
  "Set at {start}, and begin hauling by {trip.haul_at.seen_from(outcome.start)} ({limit}).\n"
    + "That sweeps {hectares(trip.swept)} hectares, or {cubic_metres(trip.swept)} cubic metres.\n"
    + pay_out_line(trip, outcome.start, practice)
}

fn pay_out_line(trip: Trip, start: LocalTime, practice: Practice) -> Text {
  if not practice.takes_time_to_pay_out() { return "" }
  "Begin paying out at {trip.pay_out_at.seen_from(start)}.\n"
}

fn limit_of(outcome: Outcome) -> Text {
  changes = outcome.variant.changes()
  if changes.is_empty() { return describe(outcome.limit) }
  "{describe(outcome.limit)} [{changes.join(", ")}]"
}

// The last line of both reports, which is left out if the survey allows for nothing.
fn allowance_line(allowance: Allowance) -> Text {
  if allowance == Allowance {} { return "" }
  Allowance { current_percent, tide_minutes, place_m } = allowance
  "Allowance: current {current_percent}%, tide {tide_minutes} min, place {place_m} m.\n"
}

fn describe(limit: Limit) -> Text {
  match limit {
    :hazard(kind, name) => "{kind.noun}: {name}"
    :closed(name) => "closed date: {name}"
    :bank => "reaches the bank"
    :aground => "runs aground"
    :off_chart => "outside the charted water"
    :no_tide => "outside the tide table"
    :bunched => "loses its spread"
    :folded => "folds back on itself"
    :longest => "longest drift"
  }
}

fn hectares(swept: Swept) -> Text { (swept.area_m2 / 10_000.0).to_fixed(1) }

fn cubic_metres(swept: Swept) -> Text { swept.volume_m3.to_fixed(0).with_commas() }
