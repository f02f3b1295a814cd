// A metre of net, from its floats down to its weights: how it hangs, sinks and drags on the bed.
//
// A net has so much drag for its mass that it has no momentum to speak of. So each speed here is
// the one at which the forces balance.
import ./river { Vector, Water }

// The share of a wall's drag that the net has when it moves edge first, as it does when it sinks.
const edgewise_drag = 0.1
const bed_friction = 0.6

// The weights settle on the bed over this height, which keeps them from bouncing on and off it.
const settling_m = 1.0
const leaning_seconds = 20.0

// The current slows toward the bed, as this power of the height above it.
const profile_power = 1.0 / 7.0

// Forces are in newtons for each metre of net. `drag` is the force of 1 m/s through the mesh.
pub data Strip { depth_m: F64, lift: F64, weight: F64, drag: F64 }

pub Strip is vector

// How far the top of the net is below the surface, and how far its foot is below its top.
pub data Hang { sunk_m: F64, height_m: F64 }

// How much of the net's height is in open water, and not lying on the bed.
pub fn Hang.fishing_height(self, water: Water) -> F64 {
  max(min(@height_m, water.depth_m - @sunk_m), 0.0)
}

// The current halfway down the net, and how much it typically differs from that above and below.
pub data Flow { mean: Vector, shear: Vector }

// Lifts a sunken net over a rising bed.
pub fn Hang.above_bed(self, water: Water) -> Hang {
  Hang { ..self, sunk_m: @sunk_m.clamp(0.0, max(water.depth_m - @height_m, 0.0)) }
}

// The hang has to be above the bed, in water that has some depth.
pub fn Hang.flow(self, water: Water) -> Flow {
  height = @fishing_height(water)
  middle = water.depth_m - @sunk_m - height / 2.0
  mean = water.current * (middle / water.depth_m).pow(profile_power)
  Flow { mean, shear: mean * (profile_power * height / middle / F64(12).sqrt()) }
}

// The velocity of a strip that nothing pulls on. Weights on the bed hold it back, or hold it still.
pub fn Strip.free_velocity(self, hang: Hang, water: Water, flow: Flow) -> Vector {
  gap = (water.depth_m - hang.sunk_m - hang.height_m) / settling_m
  sunken_load = max(@weight - @lift, 0.0) * (1.0 - gap).clamp(0.0, 1.0)
  shallow_load = @weight * (-gap).clamp(0.0, 1.0)
  slip = (bed_friction * max(sunken_load, shallow_load) / @drag).sqrt()
  speed = flow.mean.length()
  if speed <= slip { return Vector.zero() }
  flow.mean * (1.0 - slip / speed)
}

// The hang after some seconds, given the square of the speed of the water through the mesh. That
// water leans the net over, and a leaning net pulls its floats down as a kite pulls its string up.
pub fn Strip.settle(self, hang: Hang, through_squared: F64, seconds: F64) -> Hang {
  push = @drag * through_squared
  tension = 2.0 * min(@lift, @weight)
  slant = (push * push + tension * tension).sqrt()
  (sine, cosine) = (push / slant, tension / slant)

  downward = @weight + push * cosine * cosine * sine - @lift
  speed = (downward.abs() / (edgewise_drag * @drag)).sqrt()
  Hang {
    sunk_m: hang.sunk_m + if downward > 0.0 { speed * seconds } else { -speed * seconds },
    height_m: hang.height_m
      + (@depth_m * cosine - hang.height_m) * seconds / (seconds + leaning_seconds),
  }
}
