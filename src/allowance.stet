// How far off the survey may be, and the variants of a drift that are tried because of that.
import json { Json }

pub type CurrentPercent = Int where 0 <= it <= 50
pub type TideMinutes = Int where 0 <= it <= 120
pub type PlaceMetres = Int where 0 <= it <= 500

pub data Allowance {
  current_percent: CurrentPercent = 0,
  tide_minutes: TideMinutes = 0,
  place_m: PlaceMetres = 0,
}

pub Allowance is Json

// One way in which the survey may be off. A negative number is slower, earlier or further back.
pub data Variant { faster_percent: Int = 0, later_minutes: Int = 0, forward_m: Int = 0 }

pub const as_surveyed = Variant {}

// Whether the variant takes one change, or none, from each field of the allowance.
pub spec fn is_variant_of(variant: Variant, allowance: Allowance) -> Bool {
  (variant.faster_percent == 0 or variant.faster_percent.abs() == allowance.current_percent)
    and (variant.later_minutes == 0 or variant.later_minutes.abs() == allowance.tide_minutes)
    and (variant.forward_m == 0 or variant.forward_m.abs() == allowance.place_m)
}

// Those with fewer changes come first, and those with equally many go by their changes in turn.
pub fn Allowance.variants(self) -> List<Variant> {
  claim every variant: Variant { result.has(variant) == is_variant_of(variant, self) }
  claim result.size >= 1 and result[0] == as_surveyed

  (currents, tides, places) =
    (choices(@current_percent), choices(-@tide_minutes), choices(@place_m))
  var variants = List<Variant>()
  for i, faster_percent in currents {
    invariant every v: Variant {
      variants.has(v)
        == (currents[..i].has(v.faster_percent)
          and tides.has(v.later_minutes)
          and places.has(v.forward_m))
    }

    for j, later_minutes in tides {
      invariant every v: Variant {
        variants.has(v)
          == (places.has(v.forward_m)
            and ((currents[..i].has(v.faster_percent) and tides.has(v.later_minutes))
              or (v.faster_percent == faster_percent and tides[..j].has(v.later_minutes))))
      }

      variants.append(places.map(forward_m => Variant { faster_percent, later_minutes, forward_m }))
    }
  }

  variants.sorted_by(variant => variant.changes().size)
}

// A change, its opposite and no change. Having that last is what puts the variants in order.
fn choices(change: Int) -> List<Int> {
  claim every choice: Int {
    result.has(choice) == (choice == 0 or choice.abs() == change.abs())
  }

  if change == 0 { [0] } else { [change, -change, 0] }
}

pub fn Variant.changes(self) -> List<Text> {
  var changes = List<Text>()
  if @faster_percent > 0 { changes.push("faster current") }
  if @faster_percent < 0 { changes.push("slower current") }
  if @later_minutes < 0 { changes.push("early tide") }
  if @later_minutes > 0 { changes.push("late tide") }
  if @forward_m > 0 { changes.push("net forward") }
  if @forward_m < 0 { changes.push("net back") }
  changes
}
