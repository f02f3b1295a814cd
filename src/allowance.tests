const every_variant: Str = """

  faster current
  slower current
  early tide
  late tide
  net forward
  net back
  faster current, early tide
  faster current, late tide
  faster current, net forward
  faster current, net back
  slower current, early tide
  slower current, late tide
  slower current, net forward
  slower current, net back
  early tide, net forward
  early tide, net back
  late tide, net forward
  late tide, net back
  faster current, early tide, net forward
  faster current, early tide, net back
  faster current, late tide, net forward
  faster current, late tide, net back
  slower current, early tide, net forward
  slower current, early tide, net back
  slower current, late tide, net forward
  slower current, late tide, net back
  """

test "the variants are in order, with no change from a field that's 0" {
  allowance = Allowance {
    current_percent: each(0, 1, 50),
    tide_minutes: each(0, 1, 120),
    place_m: each(0, 1, 500),
  }

  expected = every_variant.lines().filter(line => {
    (allowance.current_percent > 0 or not line.contains("current"))
      and (allowance.tide_minutes > 0 or not line.contains("tide"))
      and (allowance.place_m > 0 or not line.contains("net"))
  })

  expect allowance.variants().map(variant => variant.changes().join(", ")).join("\n")
    == expected.join("\n")
}

test "each change is the whole of its own allowance" {
  variants = Allowance { current_percent: 10, tide_minutes: 15, place_m: 20 }.variants()
  expect variants[0] == as_surveyed
  expect variants[19] == Variant { faster_percent: 10, later_minutes: -15, forward_m: 20 }
  expect variants[26] == Variant { faster_percent: -10, later_minutes: 15, forward_m: -20 }
}
