import vectors { vec2 }
import ./helpers/basics { is_close }

const upright = Hang { sunk_m: 0.0, height_m: 6.0 }

fn strip_with(lift: F64) -> Strip { Strip { depth_m: 6.0, lift, weight: 1.0, drag: 60.0 } }

fn water_of(depth_m: F64, speed: F64) -> Water { Water { depth_m, current: vec2(speed, 0.0) } }

fn settled(strip: Strip, water: Water, through: F64) -> Hang {
  var hang = upright
  for _ in 0..200 {
    hang = strip.settle(hang, through * through, 5.0).above_bed(water)
  }

  hang
}

fn speed_of(strip: Strip, hang: Hang, water: Water) -> F64 {
  strip.free_velocity(hang, water, hang.flow(water)).x
}

test "a net floats if its floats outdo its weights, and otherwise stands on the bed" {
  expect settled(strip_with(1.1), water_of(20.0, 0.0), 0.0) == upright
  expect settled(strip_with(0.9), water_of(20.0, 0.0), 0.0) == Hang { sunk_m: 14.0, height_m: 6.0 }
}

test "water through the mesh leans a net, and pulls it under if it barely floats" {
  // This pushes with 2 N, which is twice the weight, so the net leans by 45 degrees.
  through = (2.0 / 60.0).sqrt()
  buoyant = settled(strip_with(3.0), water_of(20.0, 1.0), through)
  expect buoyant.sunk_m == 0.0 and is_close(buoyant.height_m, 6.0 / F64(2).sqrt())
  expect settled(strip_with(1.1), water_of(20.0, 1.0), through).sunk_m > 14.0
}

test "a deeper net drifts more slowly" {
  water = water_of(30.0, 1.0)
  expect is_close(speed_of(strip_with(2.0), upright, water), 0.985, 0.001)
  expect is_close(speed_of(strip_with(2.0), Hang { ..upright, sunk_m: 12.0 }, water), 0.906, 0.001)
}

test "weights on the bed hold a net back, and hold it still in a weak current" {
  // The friction is 0.6 N, which takes 0.1 m/s through the mesh to overcome.
  shallow = water_of(4.0, 1.0)
  expect is_close(speed_of(strip_with(2.0), upright, shallow), upright.flow(shallow).mean.x - 0.1)
  expect speed_of(strip_with(2.0), upright, water_of(4.0, 0.1)) == 0.0
}
