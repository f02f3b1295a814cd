// Values that the tests of several modules build.
import time
import ./calendar { Closure, LocalTime }
import ./hazards { Frame, Hazard, Track }
import ./rig { Design, Grams, Metres, Panel, Rig }
import ./river { Depth, Reading, River, Section, Speed }
import ./shapes { Point }

pub fn at(text: Str) -> LocalTime { LocalTime.read(text) else panic("not a time") }

pub fn closure(name: Str, first: Str, last: Str) -> Closure {
  Closure {
    name,
    first: time.Date.parse(first) else panic("not a date"),
    last: time.Date.parse(last) else panic("not a date"),
  }
}

// A net of two links that lies from y = 0 to y = 200, and moves east from x = 0 by 100 a step.
pub fn eastward(steps: Size) -> Track {
  var frames = List<Frame>()
  for step in 0..=steps {
    frames.push([0, 100, 200].map(y => Point { x: step * 100, y }))
  }

  Track { frames }
}

pub fn snag(name: Str, x: Int, y: Int) -> Hazard {
  Hazard { kind: :snag, name, shape: :disc(Point { x, y }, 1) }
}

pub fn is_close(value: F64, expected: F64, tolerance: F64 = 1e-6) -> Bool {
  (value - expected).abs() <= tolerance
}

// A panel that's 6 m deep. Its floats can hold up 5 kg, so it sinks if each weight is over 250 g.
pub fn panel(length_m: Metres, weight_g: Grams = 100.0) -> Panel {
  Panel { length_m, depth_m: 6.0, floats: 10, float_lift_g: 500.0, weights: 20, weight_g }
}

pub fn rig_of(panels: [Panel]) -> Rig { Rig.new(Design { mesh_mm: 100.0, twine_mm: 0.5, panels }) }

// A river that runs 20 km north to the sea and is 1000 m wide. Its ebb and its flood have these
// speeds at even spaces from bank to bank.
pub fn canal(depth_m: Depth, speeds: [Speed]) -> River {
  var readings = List<Reading>()
  for i, speed in speeds {
    from_left_m = 1000.0 * F64(i) / F64(speeds.size - 1)
    readings.push(Reading { from_left_m, depth_m, ebb_mps: speed, flood_mps: speed })
  }

  River.new([
    Section { left: [0.0, 0.0], right: [1000.0, 0.0], readings },
    Section { left: [0.0, 20_000.0], right: [1000.0, 20_000.0], readings },
  ])
}
