import ./helpers/basics { eastward, snag }

fn steps_before(hazard: Hazard, clearance: Size) -> Size? {
  Hazards { marked: [hazard], clearance }.first_touch(eastward(10))?.after_steps
}

test "a small snag between two joints and between two frames is found" {
  expect steps_before(snag("stake", 350, each(50, 150)), 0) == 3
}

test "the clearance counts ahead of the net and beyond its ends" {
  expect steps_before(snag("ahead", 350, 100), 48) == 3
  expect steps_before(snag("ahead", 350, 100), 49) == 2
  expect steps_before(snag("beside", 350, 230), 28) is none
  expect steps_before(snag("beside", 350, 230), 29) == 3
}

test "a net that's set wholly inside a sanctuary touches it at once" {
  corners = [(-500, -500), (5000, -500), (5000, 500), (-500, 500), (-500, -500)]
  shape = Shape.polygon(corners.map(((x, y)) => Point { x, y }))
  expect steps_before(Hazard { kind: :sanctuary, name: "nursery", shape }, 0) == 0
}

test "the first hazard that the net reaches is named, whatever their order" {
  hazards = Hazards { marked: [snag("far", 850, 50), snag("near", 250, 50)], clearance: 0 }
  expect hazards.first_touch(eastward(10)) == Touch { kind: :snag, name: "near", after_steps: 2 }
}

test "a slanting net passes a snag that's only inside the rectangle around all of it" {
  frame: Frame = [0, 100, 200].map(along => Point { x: along, y: along })
  hazards = Hazards { marked: [snag("aside", 180, 20)], clearance: 10 }
  expect hazards.first_touch(Track { frames: [frame, frame] }) is none
}
