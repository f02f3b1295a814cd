// The places that a net must never touch, and the first step of a track that comes too near one.
import ./shapes { Bounds, Point, Region, Shape, encloses, meets, meets_what_encloses, region_of }

pub table Kind | noun: Str {
  snag         | "snag"
  lane         | "shipping lane"
  sanctuary    | "sanctuary"
}

pub data Hazard { kind: Kind, name: Text, shape: Shape }

// The clearance is in decimetres, like the shapes.
pub data Hazards { marked: List<Hazard>, clearance: Size }

// Where the net's joints are at one moment. Link i runs from joint i - 1 to joint i.
pub type Frame = List<Point> where it.size >= 2

// In each step of a track, every joint goes straight from its place in one frame to the next.
pub data Track { frames: List<Frame> }
  where frames.size >= 1 and every frame in frames { frame.size == frames[0].size }

pub spec fn least(a: Int, b: Int, c: Int, d: Int) -> Int { min(min(a, b), min(c, d)) }
pub spec fn greatest(a: Int, b: Int, c: Int, d: Int) -> Int { max(max(a, b), max(c, d)) }

// The rectangle around all that a link passes in one step, with a margin on each side.
pub spec fn around_link(from: [Point], to: [Point], link: Int, margin: Int) -> Region {
  require 1 <= link < min(from.size, to.size)

  (a, b, c, d) = (from[link - 1], from[link], to[link - 1], to[link])
  Region {
    west: least(a.x, b.x, c.x, d.x) - margin,
    east: greatest(a.x, b.x, c.x, d.x) + margin,
    south: least(a.y, b.y, c.y, d.y) - margin,
    north: greatest(a.y, b.y, c.y, d.y) + margin,
  }
}

// Checking those rectangles leaves no gap for a small snag to slip through, between two joints or
// between two frames. Any bit of a link, at any moment of a step, is at a weighted mean of the four
// places of its ends, and whatever is within the margin of such a mean is within that of the four.
pub proof fn nothing_slips_through(value: Int, margin: Int, ends: [Int; 4], weights: [Size; 4]) {
  spec total = weights[0] + weights[1] + weights[2] + weights[3]
  spec sum =
    weights[0] * ends[0] + weights[1] * ends[1] + weights[2] * ends[2] + weights[3] * ends[3]
  claim if total > 0 and (value * total - sum).abs() <= margin * total {
    least(ends[0], ends[1], ends[2], ends[3]) - margin <= value
      and value <= greatest(ends[0], ends[1], ends[2], ends[3]) + margin
  }
}

pub spec fn keeps_off(shape: Shape, from: [Point], to: [Point], margin: Int) -> Bool {
  from.size == to.size
    and every link in 1..from.size { not meets(shape, around_link(from, to, link, margin)) }
}

// Whether the track has this many steps, and keeps its clearance from every hazard in all of them.
pub spec fn is_clear_for(hazards: Hazards, track: Track, steps: Int) -> Bool {
  steps < track.frames.size and every step in 0..steps {
    every hazard in hazards.marked {
      keeps_off(hazard.shape, track.frames[step], track.frames[step + 1], hazards.clearance)
    }
  }
}

// A hazard, and the number of steps that were clear before the net came too near it.
pub data Touch { kind: Kind, name: Text, after_steps: Size }

// Whether the track comes too near a hazard of this kind and name in this step.
pub spec fn nears(hazards: Hazards, kind: Kind, name: Str, track: Track, step: Int) -> Bool {
  0 <= step < track.frames.size - 1 and any hazard in hazards.marked {
    hazard.kind == kind
      and hazard.name == name
      and not keeps_off(hazard.shape, track.frames[step], track.frames[step + 1], hazards.clearance)
  }
}

pub fn Hazards.first_touch(self, track: Track) -> Touch? {
  claim if result is some(touch) { is_clear_for(self, track, touch.after_steps) }
  claim if result is some(touch) {
    nears(self, touch.kind, touch.name, track, touch.after_steps)
  }

  claim if result is none { is_clear_for(self, track, track.frames.size - 1) }

  for step in 0..track.frames.size - 1 {
    if @find_touched(track.frames[step], track.frames[step + 1]) is some(index) {
      return Touch { kind: @marked[index].kind, name: @marked[index].name, after_steps: step }
    }
  }

  none
}

fn Hazards.find_touched(self, from: Frame, to: Frame) -> Size? {
  require from.size == to.size
  claim if result is some(index) { not keeps_off(@marked[index].shape, from, to, @clearance) }
  claim if result is none {
    every hazard in @marked { keeps_off(hazard.shape, from, to, @clearance) }
  }

  // Most hazards are far from the whole net, which saves looking at its links.
  whole = net_bounds(from, to, @clearance)
  for index, hazard in @marked {
    prove every link in 1..from.size {
      if meets(hazard.shape, around_link(from, to, link, @clearance)) {
        meets(hazard.shape, region_of(whole))
      }
    } by {
      meets_what_encloses(hazard.shape, region_of(whole), around_link(from, to, link, @clearance))
    }

    if hazard.shape.touches(whole) and any_link_touches(hazard.shape, from, to, @clearance) {
      return index
    }
  }

  none
}

fn any_link_touches(shape: Shape, from: Frame, to: Frame, margin: Size) -> Bool {
  require from.size == to.size
  claim result == not keeps_off(shape, from, to, margin)

  for link in 1..from.size {
    if shape.touches(link_bounds(from, to, link, margin)) { return true }
  }

  false
}

fn net_bounds(from: Frame, to: Frame, margin: Size) -> Bounds {
  require from.size == to.size
  claim every link in 1..from.size {
    encloses(region_of(result), around_link(from, to, link, margin))
  }

  var bounds = link_bounds(from, to, 1, margin)
  for link in 2..from.size { bounds = bounds.joined(link_bounds(from, to, link, margin)) }
  bounds
}

fn link_bounds(from: Frame, to: Frame, link: Size, margin: Size) -> Bounds {
  before = Bounds.around(from[link - 1], margin).joined(Bounds.around(from[link], margin))
  after = Bounds.around(to[link - 1], margin).joined(Bounds.around(to[link], margin))
  before.joined(after)
}
