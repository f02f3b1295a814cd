import vectors { vec2 }
import ./drift { Snapshot }
import ./helpers/basics { at }
import ./posture { Posture }

const practice = Practice { haul_minutes: 1, longest_drift_minutes: 1, least_spread_percent: 60 }

test "each measure of the net is in its own column" {
  posture = Posture {
    first_end: vec2(1.0, 2.0),
    last_end: vec2(3.0, 4.0),
    spread_percent: 55.0,
    bow_m: 6.0,
    sunk_m: 7.5,
    is_folded: false,
  }

  outcome = Outcome { place: "Ghat", start: at("2027-02-28 18:00"), trip: none, limit: :bunched }
  snapshots: List<Snapshot> = [Snapshot { posture, swept: Swept {} }]
  expect of_trial(Trial { outcome, snapshots, verdicts: [] }, practice, Allowance {}) == """
    Time   First end  Last end  Spread  Bow   Sunk
    18:00       1, 2      3, 4     55%  6 m  7.5 m

    Don't set at Ghat at 2027-02-28 18:00 (loses its spread).

    """
}

test describe {
  :bank      => "reaches the bank"
  :aground   => "runs aground"
  :off_chart => "outside the charted water"
  :bunched   => "loses its spread"
  :folded    => "folds back on itself"
}

type Quarters = Int where 0 <= it <= 12

// This reads the volumes back from the report, so it doesn't know how they're rounded.
test "the best drift is the first that prints the most cubic metres" (quarters: [Quarters?; 4]) {
  (start, base) = (at("2027-02-28 18:00"), each(0.0, 998.0, 1_044_158.0))
  var outcomes = List<Outcome>()
  for i, drawn in quarters {
    trip = drawn.map(count => Trip {
      pay_out_at: start,
      haul_at: start,
      out_at: start,
      swept: Swept { volume_m3: base + F64(count) / 4.0 },
    })

    outcomes.push(Outcome { place: "Ghat {i}", start, trip, limit: :longest })
  }

  report = of_plan(outcomes, practice, Allowance {})
  printed = report.lines().filter(line => line.starts_with("2027")).map(row => {
    row.words().list()[5].replace(",", "").to_int() else -1  // A refused drift has a dash.
  })

  most = printed.max() else panic("there are four rows")
  if most < 0 { return }
  expect printed.find(most) is some(first) and report.contains("Best: Set at Ghat {first} ")
}
