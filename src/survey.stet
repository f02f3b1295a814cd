// Reads the file that the field worker writes, and checks that it makes sense.
import json { Json }
import scan
import unicode { nfc }
import ./allowance { Allowance }
import ./calendar { Closure, LocalTime }
import ./drift {
  Fishery, Minutes, PayOutMinutes, Percent, Place, Practice, is_nearest, nearest_point,
}
import ./hazards { Hazard, Hazards, Kind }
import ./mistake { Mistake }
import ./rig { Design, Rig, is_cut_from }
import ./river { Position, River, Section, vector_of }
import ./shapes { Bounds, Point, Ring, Shape, is_within, meets_itself }
import ./tide { TideTable }

// A hazard may lie this many decimetres further from the chart than the clearance.
const leeway = 1000

type Distance = F64 where 0.0 <= it <= 10_000.0, "must be from 0 to 10000"

data Snag is Json { name: Text, at: Position, radius_m: Distance }
data Area is Json { name: Text, outline: List<Position> }

data Crew is Json {
  haul_minutes: Minutes,
  longest_drift_minutes: Minutes = 180,
  least_spread_percent: Percent = 60,
  clearance_m: Distance = 25.0,
  pay_out_minutes: PayOutMinutes = 0,
}

data Times is Json { first: LocalTime, last: LocalTime? = none, every_minutes: Minutes = 60 }

// The hazards and the closed dates have no defaults, so that they can't be left out by accident.
data SurveyFile is Json {
  river: List<Section>,
  snags: List<Snag>,
  lanes: List<Area>,
  sanctuaries: List<Area>,
  closed: List<Closure>,
  tides: TideTable,
  net: Design,
  crew: Crew,
  places: List<Place>,
  times: List<Times>,
  allowance: Allowance = Allowance {},
}

// Every place is proposed for every one of the starts, which are in order.
pub data Survey {
  fishery: Fishery,
  hazards: Hazards,
  closures: List<Closure>,
  places: List<Place>,
  starts: List<LocalTime>,
  allowance: Allowance,
}

pub fn Survey.read(text: Str) -> Survey {
  // All that the rules depend on reaches the checks as it was written.
  claim if succeeds { marks_all(result.hazards, decode(text)) }
  claim if succeeds { result.closures == decode(text).closed }
  claim if succeeds { result.allowance == decode(text).allowance }
  claim if succeeds {
    file = decode(text)
    Fishery { tides, rig, practice, forward_m, .. } = result.fishery
    practice.haul_minutes == file.crew.haul_minutes
      and practice.longest_drift_minutes == file.crew.longest_drift_minutes
      and practice.least_spread_percent == file.crew.least_spread_percent
      and practice.pay_out_minutes == file.crew.pay_out_minutes
      and identical(rig.panels, file.net.panels)
      and is_cut_from(rig.links, file.net)
      and identical(tides, file.tides)
      and identical(result.places, file.places)
      and forward_m == 0
  }

  // No hazard is further from the chart than the clearance and 100 m.
  claim if succeeds {
    every hazard in result.hazards.marked {
      is_near_chart(hazard.shape, result.hazards.clearance + 1000, decode(text).river)
    }
  }

  // No closed period ended in a year before that of the earliest time to begin paying out.
  claim if succeeds {
    file = decode(text)
    every closure in result.closures {
      any run in file.times {
        run.first.plus(-file.crew.pay_out_minutes).date().year <= closure.last.year
      }
    }
  }

  file = decode(text)
  file.tides.validate()
  validate_places(file.places)
  practice = Practice {
    haul_minutes: file.crew.haul_minutes,
    longest_drift_minutes: file.crew.longest_drift_minutes,
    least_spread_percent: file.crew.least_spread_percent,
    pay_out_minutes: file.crew.pay_out_minutes,
  }

  survey = Survey {
    fishery: Fishery {
      river: River.new(file.river),
      tides: file.tides,
      rig: Rig.new(file.net),
      practice,
    },
    hazards: hazards_of(file),
    closures: file.closed,
    places: file.places,
    starts: starts_of(file.times, file.tides),
    allowance: file.allowance,
  }

  validate_positions(survey.hazards, file.river)
  validate_years(file.closed, file.times, practice)
  survey
}

fn decode(text: Str) -> SurveyFile {
  json.decode_strict<SurveyFile>(text, accepts_non_finite: false) catch e {
    // The reason for an unknown field already gives its line.
    has_line = "{e.reason}".starts_with("line ")
    if e.offset is some(offset) and not e.path.is_empty() and not has_line {
      fail Mistake { message: "line {scan.position(text, offset).line}: {e}" }
    }

    fail Mistake { message: "{e}" }
  }
}

fn validate_places(places: [Place]) {
  if places.is_empty() { fail Mistake { message: "no places are proposed" } }
  var names = Set<Text>()
  for place in places {
    name = nfc(place.name)
    if names.has(name) {
      fail Mistake { message: "two places are named {place.name}" }
    }

    names.add(name)
  }
}

// Whether these are the file's snags, lanes and sanctuaries and no others, with its clearance and a
// decimetre to spare.
spec fn marks_all(hazards: Hazards, file: SurveyFile) -> Bool {
  SurveyFile { snags, lanes, sanctuaries, .. } = file
  marked = hazards.marked
  marked.size == snags.size + lanes.size + sanctuaries.size
    and (every i, snag in snags { marks_snag(marked[i], snag) })
    and (every i, lane in lanes { marks_area(marked[snags.size + i], :lane, lane) })
    and (every i, sanctuary in sanctuaries {
      marks_area(marked[snags.size + lanes.size + i], :sanctuary, sanctuary)
    })
    and is_rounded_up(hazards.clearance - 1, file.crew.clearance_m)
}

spec fn marks_snag(hazard: Hazard, snag: Snag) -> Bool {
  hazard.kind == :snag
    and hazard.name == snag.name
    and hazard.shape is :disc(center, radius)
    and is_nearest(center, snag.at[0], snag.at[1])
    and is_rounded_up(radius, snag.radius_m)
}

// The ring goes through all of the corners in order and back to the first, leaving out only
// repeats.
spec fn marks_area(hazard: Hazard, kind: Kind, area: Area) -> Bool {
  corners = area.outline.map(corner => on_grid(corner))
  hazard.kind == kind
    and hazard.name == area.name
    and hazard.shape is :polygon(ring)
    and corners.size > 0
    and ring == (corners + [corners[0]]).deduped()
}

spec fn is_rounded_up(decimetres: Int, metres: F64) -> Bool {
  metres * 10.0 <= F64(decimetres) <= metres * 10.0 + 1.000_001
}

// Whether a shape is at most `gap` decimetres from what lies between one section and the next.
spec fn is_near_chart(shape: Shape, gap: Int, sections: [Section]) -> Bool {
  any i in 0..sections.size - 1 {
    any ring: Ring {
      outlines(ring, sections[i], sections[i + 1]) and is_within(shape, gap, ring)
    }
  }
}

spec fn outlines(ring: Ring, upper: Section, lower: Section) -> Bool {
  ring.size == 5
    and is_nearest(ring[0], upper.left[0], upper.left[1])
    and is_nearest(ring[1], lower.left[0], lower.left[1])
    and is_nearest(ring[2], lower.right[0], lower.right[1])
    and is_nearest(ring[3], upper.right[0], upper.right[1])
}

fn hazards_of(file: SurveyFile) -> Hazards {
  claim if succeeds { marks_all(result, file) }

  var marked = List<Hazard>()
  for snag in file.snags {
    shape = Shape.disc(on_grid(snag.at), decimetres_up(snag.radius_m))
    marked.push(Hazard { kind: :snag, name: snag.name, shape })
  }

  for lane in file.lanes { marked.push(lane.hazard(:lane)) }
  for sanctuary in file.sanctuaries { marked.push(sanctuary.hazard(:sanctuary)) }

  // The net and the hazards may each be rounded by half a decimetre, so one more makes up for that.
  Hazards { marked, clearance: decimetres_up(file.crew.clearance_m) + 1 }
}

// A hazard that's far from the chart protects nothing, and was probably meant to be somewhere else.
fn validate_positions(hazards: Hazards, sections: [Section]) {
  claim if succeeds {
    every hazard in hazards.marked {
      is_near_chart(hazard.shape, hazards.clearance + 1000, sections)
    }
  }

  gap = hazards.clearance + leeway
  footprints = List.filled_by(sections.size - 1, i => Footprint(sections[i], sections[i + 1], gap))
  for hazard in hazards.marked {
    Hazard { kind, name, shape } = hazard
    if not footprints.any(
      footprint => shape.touches(footprint.around) and shape.comes_within(gap, footprint.ring)
    ) {
      fail Mistake { message: "the {kind.noun} {name} is too far from the chart" }
    }
  }
}

// What one reach covers on the grid. Most hazards miss the rectangle around it, which saves
// measuring.
data Footprint { ring: Ring, around: Bounds }

fn Footprint.new(upper: Section, lower: Section, margin: Size) -> Footprint {
  claim outlines(result.ring, upper, lower)

  first = on_grid(upper.left)
  ring: Ring = [first, on_grid(lower.left), on_grid(lower.right), on_grid(upper.right), first]
  Footprint { ring, around: Bounds.around_ring(ring, margin) }
}

fn on_grid(position: Position) -> Point {
  claim is_nearest(result, position[0], position[1])

  nearest_point(vector_of(position))
}

fn decimetres_up(metres: Distance) -> Size {
  claim is_rounded_up(result, metres)

  (metres * 10.0).ceil().to_int(0, 100_000) else panic("a distance is in range")
}

// An outline that crosses itself would leave part of what was meant unprotected, so it's refused.
fn Area.hazard(self, kind: Kind) -> Hazard {
  claim if succeeds { marks_area(result, kind, self) }

  var corners = @outline.map(corner => on_grid(corner))
  if not corners.is_empty() { corners.push(corners[0]) }
  corners.dedup()
  if corners.size < 4 {
    fail Mistake { message: "the outline of the {kind.noun} {@name} needs at least three corners" }
  }

  if meets_itself(corners) {
    fail Mistake {
      message: "the outline of the {kind.noun} {@name} crosses itself: list its corners in order around it",
    }
  }

  Hazard { kind, name: @name, shape: :polygon(corners) }
}

fn starts_of(times: [Times], tides: TideTable) -> List<LocalTime> {
  if times.is_empty() { fail Mistake { message: "no times are proposed" } }
  var starts = List<LocalTime>()
  for run in times {
    last = run.last else run.first
    if last.minutes < run.first.minutes {
      fail Mistake { message: "the times from {run.first} end before they begin" }
    }

    for end in [run.first, last] {
      if not tides.spans(end) {
        fail Mistake { message: "the tide table doesn't reach {end}" }
      }
    }

    for step in 0..=(last.minutes - run.first.minutes) / run.every_minutes {
      starts.push(run.first.plus(step * run.every_minutes))
    }
  }

  starts.sort_by(start => start.minutes)
  starts.dedup()
  starts
}

// Closed dates from an earlier year close nothing, and were probably left over from its survey.
fn validate_years(closures: [Closure], times: [Times], practice: Practice) {
  earliest = times.min_by(run => run.first.minutes) else panic("a survey has times")
  year = practice.pay_out_at(earliest.first).date().year
  for closure in closures {
    if closure.last.year < year {
      fail Mistake { message: "the closed dates of {closure.name} ended in {closure.last.year}" }
    }
  }
}
