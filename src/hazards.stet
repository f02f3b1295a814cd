// The places that a net must never touch, and the first step of a track that comes too near one.
import ./shapes { Bounds, Point, Shape, covers, holds }

pub table Kind | noun: Str {
  snag         | "snag"
  lane         | "shipping lane"
  sanctuary    | "sanctuary"
}

pub data Hazard { kind: Kind, name: Text, shape: Shape }

// The clearance is in decimetres, like the shapes.
pub data Hazards { marked: List<Hazard>, clearance: Size }

// Where the net's joints are at one moment. Link i runs from joint i - 1 to joint i.
pub type Frame = List<Point> where it.size >= 2

// In each step of a track, every joint goes straight from its place in one frame to the next.
pub data Track { frames: List<Frame> }
  where frames.size >= 1 and every frame in frames { frame.size == frames[0].size }

pub spec fn is_within(value: Int, margin: Int, a: Int, b: Int, c: Int, d: Int) -> Bool {
  min(min(a, b), min(c, d)) - margin <= value <= max(max(a, b), max(c, d)) + margin
}

// Whether a point is within a margin of the rectangle around all that a link passes in one step.
pub spec fn is_near(from: [Point], to: [Point], link: Int, margin: Int, x: Int, y: Int) -> Bool {
  1 <= link < min(from.size, to.size)
    and is_within(x, margin, from[link - 1].x, from[link].x, to[link - 1].x, to[link].x)
    and is_within(y, margin, from[link - 1].y, from[link].y, to[link - 1].y, to[link].y)
}

// Checking those rectangles leaves no gap for a small snag to slip through, between two joints or
// between two frames. Any bit of a link, at any moment of a step, is at a weighted mean of the four
// places of its ends, and whatever is within the margin of such a mean is within that of the four.
pub proof fn nothing_slips_through(value: Int, margin: Int, ends: [Int; 4], weights: [Size; 4]) {
  spec total = weights[0] + weights[1] + weights[2] + weights[3]
  spec sum =
    weights[0] * ends[0] + weights[1] * ends[1] + weights[2] * ends[2] + weights[3] * ends[3]
  claim if total > 0 and (value * total - sum).abs() <= margin * total {
    is_within(value, margin, ends[0], ends[1], ends[2], ends[3])
  }
}

pub spec fn keeps_off(shape: Shape, from: [Point], to: [Point], margin: Int) -> Bool {
  every link in 1..from.size {
    every x: Int {
      every y: Int {
        if is_near(from, to, link, margin, x, y) { not covers(shape, x, y) }
      }
    }
  }
}

// Whether the track has this many steps, and keeps its clearance from every hazard in all of them.
pub spec fn is_clear_for(hazards: Hazards, track: Track, steps: Int) -> Bool {
  steps < track.frames.size and every step in 0..steps {
    every hazard in hazards.marked {
      keeps_off(hazard.shape, track.frames[step], track.frames[step + 1], hazards.clearance)
    }
  }
}

// A hazard, and the number of steps that were clear before the net came too near it.
pub data Touch { kind: Kind, name: Text, after_steps: Size }

pub fn Hazards.first_touch(self, track: Track) -> Touch? {
  claim if result is some(touch) { is_clear_for(self, track, touch.after_steps) }
  claim if result is none { is_clear_for(self, track, track.frames.size - 1) }

  for step in 0..track.frames.size - 1 {
    if @find_touched(track.frames[step], track.frames[step + 1]) is some(index) {
      return Touch { kind: @marked[index].kind, name: @marked[index].name, after_steps: step }
    }
  }

  none
}

fn Hazards.find_touched(self, from: Frame, to: Frame) -> Size? {
  require from.size == to.size
  claim if result is none {
    every hazard in @marked { keeps_off(hazard.shape, from, to, @clearance) }
  }

  // Most hazards are far from the whole net, which saves looking at its links.
  whole = net_bounds(from, to, @clearance)
  for index, hazard in @marked {
    if hazard.shape.touches(whole) and any_link_touches(hazard.shape, from, to, @clearance) {
      return index
    }
  }

  none
}

fn any_link_touches(shape: Shape, from: Frame, to: Frame, margin: Size) -> Bool {
  claim if not result { keeps_off(shape, from, to, margin) }

  for link in 1..from.size {
    if shape.touches(link_bounds(from, to, link, margin)) { return true }
  }

  false
}

fn net_bounds(from: Frame, to: Frame, margin: Size) -> Bounds {
  claim every link in 1..from.size {
    every x: Int {
      every y: Int {
        if is_near(from, to, link, margin, x, y) { holds(result, x, y) }
      }
    }
  }

  var bounds = link_bounds(from, to, 1, margin)
  for link in 2..from.size { bounds = bounds.joined(link_bounds(from, to, link, margin)) }
  bounds
}

fn link_bounds(from: Frame, to: Frame, link: Size, margin: Size) -> Bounds {
  before = Bounds.around(from[link - 1], margin).joined(Bounds.around(from[link], margin))
  after = Bounds.around(to[link - 1], margin).joined(Bounds.around(to[link], margin))
  before.joined(after)
}
