// Tests of how far a jog in a bank moves a net. They compare where the net ends up with and without
// the jog, so they know nothing of how the current gets past it.
import random
import vectors { vec2 }
import ./drift { Limit, Place }
import ./helpers/basics { at, is_close }
import ./helpers/rivers { Banks, banks_at, brief_fishery_on, canal, fishery_on, midstream }
import ./river { River, Vector, heading }

// The line of a section, and where the banks are on it. The river runs north before it's turned.
data Cut { north_at_west: F64, north_at_east: F64, left: F64 = 0.0, right: F64 = 1000.0 }

// The lines don't cross between `west` and `east`. The chart is turned so that the sea is `toward`.
data Chart { cuts: List<Cut>, west: F64, east: F64, toward: F64 }

fn Chart.turned(self, east: F64, north: F64) -> Vector {
  heading(@toward) * north + heading(@toward + 90.0) * east
}

fn Chart.banks_on(self, cut: Cut) -> Banks {
  slope = (cut.north_at_east - cut.north_at_west) / (@east - @west)
  ends =
    [cut.left, cut.right].map(east => @turned(east, cut.north_at_west + slope * (east - @west)))
  Banks { left: ends[0], right: ends[1] }
}

fn Chart.river(self) -> River { River.new(@cuts.map(cut => @banks_on(cut).even())) }

// How far across the river the net's ends are, once it has passed all the cuts but the outer two.
// It's set from 400 to 600 m across, this far before them.
fn Chart.ends_after(self, is_ebb: Bool, run_up_m: F64) -> Vector {
  (top, foot) = (@cuts[1], @cuts[@cuts.size - 2])
  first = min(top.north_at_west, top.north_at_east) - run_up_m
  last = max(foot.north_at_west, foot.north_at_east) + run_up_m
  (north, start) = if is_ebb { (first, "2027-01-09 20:30") } else { (last, "2027-01-10 02:30") }
  minutes = ((last - first + 600.0) / 55.0).to_int_clamped(1, 120)
  from = @turned(400.0, north)
  place = Place { name: "midstream", from: [from.x, from.y], toward: @toward + 90.0 }
  drift = brief_fishery_on(@river(), minutes).follow(place, at(start))
  expect drift.ending == :longest
  posture = drift.snapshots[minutes].posture
  across = heading(place.toward)
  vec2(posture.first_end.dot(across), posture.last_end.dot(across))
}

// A length from 10 cm to 600 m. Lengths near a tenth of the river's width come up often.
fn draw_length(edit rng: random.Rng) -> F64 {
  if rng.below(4) == 0 { 80.0 + 100.0 * rng.float() } else { 0.1 * F64(6000).pow(rng.float()) }
}

// A straight river with three reaches in the middle, whose sections may slant and may nearly meet.
fn draw_cuts(edit rng: random.Rng, most_slant_m: F64) -> List<Cut> {
  slant = [0.0, most_slant_m * (2.0 * rng.float() - 1.0)][rng.below(2)]
  var cuts: List<Cut> = [
    Cut { north_at_west: 0.0, north_at_east: 0.0 },
    Cut { north_at_west: 10_000.0, north_at_east: 10_000.0 + slant },
  ]

  for i in 1..=3 {
    west = draw_length(edit rng)
    east = [west, draw_length(edit rng)][rng.below(2)]
    cuts.push(Cut {
      north_at_west: cuts[i].north_at_west + west,
      north_at_east: cuts[i].north_at_east + east,
    })
  }

  cuts + [Cut { north_at_west: 20_000.0, north_at_east: 20_000.0 }]
}

// The jog may be in either bank or both, and may be beside or opposite a groyne or a creek.
test "a jog in a bank never moves a net in midstream much further than its own size" (seed: u64) {
  set_time_limit(120s)
  var rng = random.new(seed)
  is_ebb = each(true, false)
  jog = [-1.0, 1.0][rng.below(2)] * F64(80).pow(rng.float())
  jut = each(0.0, 1.0, -1.0) * 300.0 * rng.float().sqrt()
  var plain = Chart {
    cuts: draw_cuts(edit rng, 600.0),
    west: min(jut, 0.0) + min(jog, 0.0),
    east: 1000.0 + max(jog, 0.0),
    toward: 270.0 * rng.float(),
  }

  for edit cut in plain.cuts[2..4] { cut.left = jut }

  // The jog is on the side that the net comes to, so that the net is set in the same river.
  var jogged = copy plain
  (first, banks) = (2 + rng.below(3), rng.below(3))
  for i, edit cut in jogged.cuts {
    if (i >= first) != is_ebb { continue }
    if banks != 0 { cut.left += jog }
    if banks != 1 { cut.right += jog }
  }

  run_up_m = 20.0 + 5.0 * rng.float()
  moved = jogged.ends_after(is_ebb, run_up_m) - plain.ends_after(is_ebb, run_up_m)

  // A jog at a groyne also reshapes the groyne's side, and one that's met on a slant bunches the
  // net.
  middle_m = (moved.x + moved.y).abs() / 2.0
  expect middle_m <= if jut == 0.0 { 1.5 * jog.abs() + 10.0 } else { 2.0 * jog.abs() + 15.0 }
  expect moved.max_abs_component() <= 2.0 * jog.abs() + 25.0
}

test "between straight banks, a net goes straight however the sections are drawn" (seed: u64) {
  set_time_limit(120s)
  var rng = random.new(seed)
  cuts = draw_cuts(edit rng, 3000.0)
  chart = Chart { cuts, west: 0.0, east: 1000.0, toward: 270.0 * rng.float() }
  ends = chart.ends_after(each(true, false), 20.0)
  expect (ends - vec2(400.0, 600.0)).max_abs_component() < 0.1
}

test "a net that's set inshore meets a step, but follows a bank that closes in over a longer way" {
  (length, ending) = each((0.5, Limit.bank), (100.0, Limit.bank), (150.0, Limit.longest))
  right = 1000.0 - each(0.0, 6.0, 40.0)
  cuts: List<Cut> = [
    Cut { north_at_west: 0.0, north_at_east: 0.0 },
    Cut { north_at_west: 5100.0, north_at_east: 5100.0 },
    Cut { north_at_west: 5100.0 + length, north_at_east: 5100.0 + length, left: 300.0, right },
    Cut { north_at_west: 20_000.0, north_at_east: 20_000.0, left: 300.0, right },
  ]

  chart = Chart { cuts, west: 0.0, east: 1000.0, toward: 0.0 }
  fishery = fishery_on(chart.river())
  inshore = Place { name: "inshore", from: [150.0, 5000.0], toward: 90.0 }
  expect fishery.follow(inshore, at("2027-01-09 21:00")).ending == ending
}

type Jut = Int where 30 <= it <= 390
type Flank = Int where 1 <= it <= 20

test "with no bearings, a net passes a groyne or a creek as if it weren't there" (
  jut: Jut,
  flank: Flank,
) {
  (left, right) = each((1, 0), (0, 1), (1, 1), (-1, 0), (0, -1))
  outline = [(0, 0), (5200 - flank, 0), (5200, jut), (5200 + flank, 0), (20_000, 0)]
  sections = outline.map(((north, inset)) => {
    banks_at(F64(north), F64(left * inset), F64(1000 - right * inset)).even()
  })

  drifts = [River.new(sections), canal(20.0, [1.0, 1.0])].map(river => {
    brief_fishery_on(river, 5).follow(midstream, at("2027-01-09 21:00"))
  })

  expect drifts[0].ending == :longest
  for minute, snapshot in drifts[0].snapshots {
    plain = drifts[1].snapshots[minute].posture
    expect is_close((snapshot.posture.first_end - plain.first_end).length(), 0.0)
    expect is_close(snapshot.posture.spread_percent, 100.0)
  }
}
