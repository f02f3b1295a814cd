// The net in the water: a jointed line that the current carries along.
import vectors { Vec3 }
import ./line
import ./rig { Rig }
import ./river { Edge, River, Spot, Vector, is_charted }
import ./soundings { check_passage, water_afloat }
import ./strip { Hang, Strip }
import ./tide { Tide }

pub data Joint {
  number: ProofOnly<Size>,  // its place in the line when the net was set
  strip: Strip,
  position: Vector,
  velocity: Vector,
  spot: Spot,
  hang: Hang,
  fishing_height_m: F64,
}

// The links act in three dimensions, so a panel that sinks draws its neighbours in and down.
fn Joint.point(self) -> Vec3<F64> { Vec3.of(@position, @hang.sunk_m) }

// Link i of the rig joins joints i and i + 1.
pub type Net {
  pub readonly rig: Rig,
  pub readonly joints: List<Joint>,
  pub readonly tide: Tide,  // the one in which it was set, or last moved
  lengths: List<F64>,
  drags: List<F64>,
}
  claim @joints.size == @rig.links.size + 1 == @drags.size
  claim identical(@lengths, @rig.links.map(link => link.length_m))
  // Each joint keeps its place in the line, and carries its own part of the rig.
  claim every index, joint in @joints {
    joint.number == index and identical(joint.strip, @rig.share_of(index).1)
  }
  claim every index, drag in @drags {
    identical(drag, @rig.share_of(index).0 * @rig.share_of(index).1.drag)
  }

// The area of river that the net passes over, and the volume that its mesh passes through.
pub data Swept { area_m2: F64 = 0.0, volume_m3: F64 = 0.0 }

pub Swept is vector

pub spec fn is_on_chart(net: Net, river: River) -> Bool {
  every joint in net.joints { is_charted(river, joint.position) }
}

// Whether the first joint is at `from`, and each of the others is a full link further on.
pub spec fn is_laid(net: Net, from: Vector, toward: Vector) -> Bool {
  identical(net.joints[0].position, from) and every index, link in net.rig.links {
    identical(net.joints[index + 1].position, net.joints[index].position + toward * link.length_m)
  }
}

// Lays the net on the surface at full length, from a point in the direction of a unit vector.
// Fails with Aground, or with an Edge if any of it isn't in the charted water.
pub fn Net.set(rig: Rig, from: Vector, toward: Vector, river: River, tide: Tide) -> Net {
  claim if succeeds { identical(result.rig, rig) and is_laid(result, from, toward) }
  claim if succeeds { is_on_chart(result, river) }

  var joints = List<Joint>(), drags = List<F64>(), position = from
  for index in 0..rig.links.size + 1 {
    invariant identical(position, if index == 0 { from } else { joints[index - 1].position })
    invariant index == 0 or identical(joints[0].position, from)

    if index > 0 { position += toward * rig.links[index - 1].length_m }
    spot = river.find(position) else fail Edge.chart_end
    water = water_afloat(river, spot, tide)
    (length_m, strip) = rig.share_of(index)
    hang = Hang { sunk_m: 0.0, height_m: strip.depth_m }
    drags.push(length_m * strip.drag)
    joints.push(Joint {
      number: proof_only(index),
      strip,
      position,
      velocity: strip.free_velocity(hang, water, hang.flow(water)),
      spot,
      hang,
      fishing_height_m: hang.fishing_height(water),
    })
  }

  check_passage(joints, joints, river, tide)
  Net { rig, joints, tide, lengths: rig.links.map(link => link.length_m), drags }
}

// Carries the net along for a few seconds, given the tide halfway through them. Fails with Aground
// or with the Edge that it crosses, and then the net stays where it was.
pub fn Net.advance(edit self, river: River, tide: Tide, seconds: F64) -> Swept {
  claim identical(@rig, old @rig)
  claim if fails { identical(self, old self) }
  claim if succeeds { is_on_chart(self, river) }

  // No joint takes another's position: each goes where its own water and links take it.
  claim if succeeds {
    points = (old self).tightened((old self).carried(river, tide, seconds))
    every index, joint in @joints { identical(joint.point(), points[index]) }
  }

  var moved = @carried(river, tide, seconds)
  points = @tightened(moved)
  for index, edit joint in moved {
    joint.position = points[index].xy()
    joint.hang.sunk_m = points[index].z
    joint.velocity = (joint.position - @joints[index].position) / seconds
    joint.spot = river.follow(joint.spot.reach, joint.position)
  }

  check_passage(@joints, moved, river, tide)
  swept = swept_between(@joints, moved)
  @joints = moved
  @tide = tide
  swept
}

// Where the joints would go if no link held them.
fn Net.carried(self, river: River, tide: Tide, seconds: F64) -> List<Joint> {
  claim if succeeds {
    result.size == @joints.size and every index, joint in @joints {
      identical(result[index], joint.carried(@facing(index), river, tide, seconds))
    }
  }

  var moved = List<Joint>()
  moved.reserve(@joints.size)
  for index, joint in @joints {
    moved.push(joint.carried(@facing(index), river, tide, seconds))
  }

  moved
}

// Where the links hold those joints.
fn Net.tightened(self, moved: [Joint]) -> List<Vec3<F64>> {
  claim result.size == moved.size

  var points = moved.map(joint => joint.point())
  line.tighten(edit points, @lengths, @drags)
  points
}

// The unit vector that's square to the net at a joint, or zero where the net is in a heap.
fn Net.facing(self, index: Size) -> Vector {
  along = @joints[min(index + 1, @joints.size - 1)].position - @joints[max(index - 1, 0)].position
  along.normalize_or_zero().perpendicular()
}

// Where a joint would go if no link held it. Taking the water from halfway along its way keeps it
// from creeping to the outside of a bend.
fn Joint.carried(self, facing: Vector, river: River, tide: Tide, seconds: F64) -> Joint {
  claim if succeeds { result.number == @number and identical(result.strip, @strip) }

  spot = river.follow(@spot.reach, @position + @velocity * (seconds / 2.0))
  water = water_afloat(river, spot, tide)
  hang = @hang.above_bed(water)
  flow = hang.flow(water)
  slip = (flow.mean - @velocity).dot(facing)
  shear = flow.shear.dot(facing)
  settled = @strip.settle(hang, slip * slip + shear * shear, seconds).above_bed(water)
  Joint {
    ..self,
    position: @position + @strip.free_velocity(hang, water, flow) * seconds,
    spot,
    hang: settled,
    fishing_height_m: settled.fishing_height(water),
  }
}

fn swept_between(before: [Joint], after: [Joint]) -> Swept {
  var swept = Swept {}
  for i in 1..before.size {
    // A link passes over a quadrilateral, whose area is half the cross product of its diagonals.
    diagonal = after[i].position - before[i - 1].position
    area_m2 = diagonal.cross(after[i - 1].position - before[i].position).abs() / 2.0
    height = (after[i - 1].fishing_height_m + after[i].fishing_height_m) / 2.0
    swept += Swept { area_m2, volume_m3: area_m2 * height }
  }

  swept
}
