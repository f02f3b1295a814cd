import ./helpers/basics { is_close }

test "a slack line is left as it is" {
  slack = [vec3(0.0, 0.0, 0.0), vec3(3.0, 4.0, 0.0), vec3(3.0, 4.0, 0.0)]
  var joints = copy slack
  tighten(edit joints, [10.0, 10.0], [1.0, 1.0, 1.0])
  expect joints == slack
}

test "the joint with less drag gives way more" {
  var joints = [vec3(0.0, 0.0, 0.0), vec3(14.0, 0.0, 0.0)]
  tighten(edit joints, [10.0], [3.0, 1.0])
  expect is_close(joints[0].x, 1.0) and is_close(joints[1].x, 11.0)
}

test "no link ends up stretched, and the centre stays" (first: (i8, i8), rest: List<(i8, i8, u8)>) {
  var joints: List<Vec3<F64>> = [vec3(F64(first.0), F64(first.1), 0.0)], drags: List<F64> = [1.0]
  for (x, y, size) in rest {
    joints.push(vec3(F64(x), F64(y), F64(size % 9)))
    drags.push(1.0 + F64(size))
  }

  before = center_of_drag(joints, drags)
  tighten(edit joints, List.filled(rest.size, 10.0), drags)
  for i in 1..joints.size { expect (joints[i] - joints[i - 1]).length() <= 10.000001 }
  expect is_close((center_of_drag(joints, drags) - before).xy().length(), 0.0)
}

test "no joint of a slack line moves, however it's tangled" (spans: List<(i8, i8)>) {
  var slack: List<Vec3<F64>> = [Vec3.zero()]
  for i, (x, y) in spans { slack.push(slack[i] + vec3(F64(x), F64(y), 0.0) / 32.0) }
  var joints = copy slack
  tighten(edit joints, List.filled(spans.size, 10.0), List.filled(slack.size, 1.0))
  expect joints == slack
}

test "no joint of an overstretched line passes another as it's drawn in" (
  links: List<(u8, u8, u8)>,
) {
  var joints: List<Vec3<F64>> = [Vec3.zero()], lengths = List<F64>(), drags: List<F64> = [1.0]
  for i, (length, stretch, drag) in links {
    lengths.push(1.0 + F64(length))
    joints.push(joints[i] + vec3(lengths[i] + F64(stretch), 0.0, 0.0))
    drags.push(1.0 + F64(drag))
  }

  tighten(edit joints, lengths, drags)
  for i, length in lengths { expect is_close(joints[i + 1].x - joints[i].x, length) }
}

test "a pull on one end of a long line is shared as far as a slack link, and no further" {
  var joints = List.filled_by(31, i => vec3(10.0 * F64(i), 0.0, 0.0))
  joints[0].x += 5.0
  joints[30].x += 3.0
  tighten(edit joints, List.filled(30, 10.0), List.filled(31, 1.0))
  expect is_close(joints[0].x, 5.0)
  for i in 1..=30 { expect is_close(joints[i].x, 10.0 * F64(i) + 0.1) }
}

// The drag on all the joints before a link adds up to the tension in it.
test "each link of a curved line pulls along itself, and only if it's taut" (
  links: [(u8, i8, u8, [i8; 3]); 40],
) {
  var carried: List<Vec3<F64>> = [Vec3.zero()], lengths = List<F64>(), drags: List<F64> = [1.0]
  var laid = Vec3.zero<F64>(), angle = 0.0
  for i, (length, bend, drag, nudge) in links {
    lengths.push(5.0 + F64(length) / 51.0)
    drags.push(1.0 + F64(drag) / 64.0)
    angle += F64(bend) / 256.0
    laid += vec3(angle.cos(), angle.sin(), 0.0) * lengths[i]
    carried.push(laid + vec3(F64(nudge[0]), F64(nudge[1]), F64(nudge[2])) / 2500.0)
  }

  var joints = copy carried, tension = Vec3.zero<F64>()
  tighten(edit joints, lengths, drags)
  for i, length in lengths {
    tension += (joints[i] - carried[i]) * drags[i]
    span = joints[i + 1] - joints[i]
    pull = if span.length() < length - 1e-3 { 0.0 } else { tension.length() }

    // A link turns a little as it's drawn in.
    expect (tension - span / length * pull).length() <= 0.01 + 0.05 * pull
  }
}
