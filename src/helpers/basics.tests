// Small values that the tests of several modules build. This folder has helpers, and no tests.
import time
import ../calendar { Closure, LocalTime }
import ../hazards { Frame, Hazard, Track }
import ../rig { Design, Grams, Metres, Panel, Rig }
import ../river { Vector }
import ../shapes { Point }

pub fn at(text: Str) -> LocalTime { LocalTime.read(text) else panic("not a time") }

pub fn closure(name: Str, first: Str, last: Str) -> Closure {
  Closure {
    name,
    first: time.Date.parse(first) else panic("not a date"),
    last: time.Date.parse(last) else panic("not a date"),
  }
}

// A net of two links that lies from y = 0 to y = 200, and moves east from x = 0 by 100 a step.
pub fn eastward(steps: Size) -> Track {
  var frames = List<Frame>()
  for step in 0..=steps {
    frames.push([0, 100, 200].map(y => Point { x: step * 100, y }))
  }

  Track { frames }
}

pub fn snag(name: Str, x: Int, y: Int) -> Hazard {
  Hazard { kind: :snag, name, shape: :disc(Point { x, y }, 1) }
}

pub fn is_close(value: F64, expected: F64, tolerance: F64 = 1e-6) -> Bool {
  (value - expected).abs() <= tolerance
}

pub fn distance_to_link(point: Vector, from: Vector, to: Vector) -> F64 {
  if from == to { return (from - point).length() }
  span = to - from
  share = ((point - from).dot(span) / span.length_squared()).clamp(0.0, 1.0)
  (from + span * share - point).length()
}

// A panel that's 6 m deep. Its floats can hold up 5 kg, so it sinks if each weight is over 250 g.
pub fn panel(length_m: Metres, weight_g: Grams = 100.0) -> Panel {
  Panel { length_m, depth_m: 6.0, floats: 10, float_lift_g: 500.0, weights: 20, weight_g }
}

pub fn rig_of(panels: [Panel]) -> Rig { Rig.new(Design { mesh_mm: 100.0, twine_mm: 0.5, panels }) }
