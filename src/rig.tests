import ./helpers/basics { is_close, panel, rig_of }

test "panels are cut into equal links of at most 10 m" {
  links = rig_of([panel(20.0), panel(3.0), panel(21.0)]).links
  expect links.map(link => link.panel) == [0, 0, 1, 2, 2, 2]
  expect links.map(link => link.length_m) == [10.0, 10.0, 3.0, 7.0, 7.0, 7.0]
}

test "floats, weights and twine become forces on each metre" {
  strip = rig_of([panel(50.0)]).links[0].strip
  expect is_close(strip.lift, 0.981) and is_close(strip.weight, 0.3924)
  expect is_close(strip.drag, 72.0)
}

test "the joints carry all of the net's length and weight between them" (
  first: Metres,
  second: Metres,
) {
  rig = rig_of([panel(first, 100.0), panel(second, 300.0)])
  var length = 0.0, weight = 0.0
  for joint in 0..=rig.links.size {
    (share, strip) = rig.share_of(joint)
    length += share
    weight += share * strip.weight
  }

  expect is_close(length, first + second) and is_close(weight, 8000.0 * newtons_per_gram)
}
