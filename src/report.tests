import vectors { vec2 }
import ./drift { Snapshot }
import ./helpers { at }
import ./posture { Posture }

test "each measure of the net is in its own column" {
  posture = Posture {
    first_end: vec2(1.0, 2.0),
    last_end: vec2(3.0, 4.0),
    spread_percent: 55.0,
    bow_m: 6.0,
    sunk_m: 7.5,
    is_folded: false,
  }

  outcome = Outcome { place: "Ghat", start: at("2027-02-28 18:00"), trip: none, limit: :bunched }
  snapshots: List<Snapshot> = [Snapshot { posture, swept: Swept {} }]
  expect of_trial(Trial { outcome, snapshots, verdicts: [] }) == """
    Time   First end  Last end  Spread  Bow   Sunk
    18:00       1, 2      3, 4     55%  6 m  7.5 m

    Don't set at Ghat at 2027-02-28 18:00 (loses its spread).

    """
}

test describe {
  :bank      => "reaches the bank"
  :aground   => "runs aground"
  :off_chart => "outside the charted water"
  :bunched   => "loses its spread"
  :folded    => "folds back on itself"
}
