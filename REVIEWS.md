# Reviews

## 2027-01-08, at e314648
Two bugs were found, and neither is in paying out.

**Tried, with nothing else wrong:**
- 2,000 random surveys, with bends, drying banks, bearings, extreme nets, allowances and bans around midnight. Each ran with and without paying out, and `follow` was compared with `plan`. None panicked, and paying out changed only what it should.
- The edges of `pay_out_minutes`, repeated and misspelled fields, odd dates, Bangla and control characters in names, and a file that's cut short, doubled, linked or piped.
- Size: one four-hour drift took 4 s past a lane with 40,000 corners, 5 s with a 10 km net, and 8 s with 1,000 panels. A 48-hour drift and haul of the 10 km net took 68 s.

Unless they say otherwise, the cases below change this survey, a straight river that's 1 km wide:

    {"river": [
      {"left": [0, 0], "right": [1000, 0], "readings": R},
      {"left": [0, 20000], "right": [1000, 20000], "readings": R}],
     "snags": [], "lanes": [], "sanctuaries": [], "closed": [],
     "tides": …, "net": …,
     "crew": {"haul_minutes": 10, "longest_drift_minutes": 30},
     "places": [{"name": "G", "from": [450, 4800], "toward": 90}],
     "times": [{"first": "2027-02-28 21:00"}]}

`tides` and `net` are those of test/canal.json. Every section's readings, R, are:

    [{"from_left_m": 0, "depth_m": 20, "ebb_mps": 1, "flood_mps": 1},
     {"from_left_m": 1000, "depth_m": 20, "ebb_mps": 1, "flood_mps": 1}]

### Bug 1: a small jog in one bank swings the whole river sideways, and a snag in the net's way is missed
**Input.** Add the snag `{"name": "Wreck", "at": [500, 6000], "radius_m": 15}`, which is straight downstream of the net. Use these four sections, in which the left bank steps out by 65 m and the third section is on a slant:

| `left` | `right` |
|-|-|
| [0, 0] | [1000, 0] |
| [0, 5000] | [1000, 5000] |
| [-65, 5060] | [1000, 5600] |
| [-65, 20000] | [1000, 20000] |

**Right answer.** Begin hauling by about 21:09, for the Wreck. NOTES.md says that a current with no bearing keeps its share of the width, so the net moves about 30 m to the left and still meets the snag. Its exception is for a reach that's shorter than a tenth of its width, but this one is 330 m long in midstream and 600 m at the right bank. With -60 in place of -65, the program does give 21:09.

**What it did.** `plan` and `follow` both say `begin hauling by 21:30 (longest drift)`, and exit with 0. `follow` shows the net's ends going from 450 and 550 m east to 227 and 292 m, so it passes 200 m from the Wreck. A crew that follows this advice drifts onto the snag at about 21:20.

Smaller jogs do it too. With the last two `left`s at [-8, 5006] and [-8, 20000], an 8 m step moves the net over 200 m sideways, and it "loses its spread". So does an ordinary bend whose two sections nearly meet on the inner bank. For a 30-degree bend, make the last two sections [-20, 5005] to [846, 5505] and [-5020, 13665] to [-4154, 14165], end R at 999 m, and set the net from [750, 4800]. Its spread falls to 33%, but stays at 89% or more if those sections are 15 m further north.

### Bug 2 (minor): of two equal drifts, the second can be named as the best
**Input.** Two places: A from [450, 4800] and then B from [450, 7000], both toward 90.

**Right answer.** A. The water is the same everywhere, so the drifts are equal, and NOTES.md says "Of equal drifts, the best is the one that's printed first."

**What it did.** Both rows read `21:30  21:40  17.4  1,044,159`, and it says `Best: Set at B`. With B from [450, 6000], it says A.

### For the owner to decide
README.md or NOTES.md names each of these gaps. All were tried, and could hurt a crew.

1. **Paying out on a ban that ended on 31 December.** Take a ban for December 2026, one start at 2027-01-01 00:05, tides to cover it, and 15 minutes to pay out. The survey is refused, with "the closed dates of Dec ban ended in 2026". Once the ban is deleted, as that invites, the advice is `Begin paying out at 2026-12-31 23:50.`, which is a closed date.
2. **Paying out on dry ground.** With every `depth_m` at -0.4, 90 minutes to pay out and a start at 2027-03-01 03:00, the advice is `Begin paying out at 01:30.` The bed is dry then, and the same table refuses a start at 02:30 because it "runs aground".
3. **A larger allowance can be less safe than a smaller one.** Put a snag of radius 10 m at [600, 5500]. With `place_m` at 50, the haul is by 21:01 for that snag. With 200, it's by 21:30 and the snag isn't named, though a net that's set 100 m forward runs into it. README.md speaks of a small snag between two tracks, but not of this.
4. **Wrong dates and positions that look possible.** In examples/meghna.json, a ban that's dated 2028, or one from 2026-11-01 to 2027-01-31, is accepted, and the 23:45 drift from North ghat then runs into 1 March. With the Sunken launch at [1330, 5400] in place of [1330, 4500], the 13:00 haul is 29 minutes later. Nothing warns of either.
5. **A heavy panel doesn't anchor the net.** In 7 m of water, the example's net with 30 tonnes on its first panel is recommended, and that end travels 550 m in 16 minutes. The owner has said that no net is meant to anchor, but such a slip in `weight_g` is accepted.
6. **A net that's entered as one panel never folds.** In a sharply sheared current, with `least_spread_percent` at 20, one 100 m panel may fish for two hours. The same net as ten panels folds after 61 minutes. The owner has accepted this.
