# Reviews

## 2027-01-08, at e314648
Two bugs were found, and neither is in paying out.

**Tried, with nothing else wrong:**
- 2,000 random surveys, with bends, drying banks, bearings, extreme nets, allowances and bans around midnight. Each ran with and without paying out, and `follow` was compared with `plan`. None panicked, and paying out changed only what it should.
- The edges of `pay_out_minutes`, repeated and misspelled fields, odd dates, Bangla and control characters in names, and a file that's cut short, doubled, linked or piped.
- Size: one four-hour drift took 4 s past a lane with 40,000 corners, 5 s with a 10 km net, and 8 s with 1,000 panels. A 48-hour drift and haul of the 10 km net took 68 s.

Unless they say otherwise, the cases below change this survey, a straight river that's 1 km wide:

    {"river": [
      {"left": [0, 0], "right": [1000, 0], "readings": R},
      {"left": [0, 20000], "right": [1000, 20000], "readings": R}],
     "snags": [], "lanes": [], "sanctuaries": [], "closed": [],
     "tides": …, "net": …,
     "crew": {"haul_minutes": 10, "longest_drift_minutes": 30},
     "places": [{"name": "G", "from": [450, 4800], "toward": 90}],
     "times": [{"first": "2027-02-28 21:00"}]}

`tides` and `net` are those of test/canal.json. Every section's readings, R, are:

    [{"from_left_m": 0, "depth_m": 20, "ebb_mps": 1, "flood_mps": 1},
     {"from_left_m": 1000, "depth_m": 20, "ebb_mps": 1, "flood_mps": 1}]

### Bug 1: a small jog in one bank swings the whole river sideways, and a snag in the net's way is missed
**Input.** Add the snag `{"name": "Wreck", "at": [500, 6000], "radius_m": 15}`, which is straight downstream of the net. Use these four sections, in which the left bank steps out by 65 m and the third section is on a slant:

| `left` | `right` |
|-|-|
| [0, 0] | [1000, 0] |
| [0, 5000] | [1000, 5000] |
| [-65, 5060] | [1000, 5600] |
| [-65, 20000] | [1000, 20000] |

**Right answer.** Begin hauling by about 21:09, for the Wreck. NOTES.md says that a current with no bearing keeps its share of the width, so the net moves about 30 m to the left and still meets the snag. Its exception is for a reach that's shorter than a tenth of its width, but this one is 330 m long in midstream and 600 m at the right bank. With -60 in place of -65, the program does give 21:09.

**What it did.** `plan` and `follow` both say `begin hauling by 21:30 (longest drift)`, and exit with 0. `follow` shows the net's ends going from 450 and 550 m east to 227 and 292 m, so it passes 200 m from the Wreck. A crew that follows this advice drifts onto the snag at about 21:20.

Smaller jogs do it too. With the last two `left`s at [-8, 5006] and [-8, 20000], an 8 m step moves the net over 200 m sideways, and it "loses its spread". So does an ordinary bend whose two sections nearly meet on the inner bank. For a 30-degree bend, make the last two sections [-20, 5005] to [846, 5505] and [-5020, 13665] to [-4154, 14165], end R at 999 m, and set the net from [750, 4800]. Its spread falls to 33%, but stays at 89% or more if those sections are 15 m further north.

### Bug 2 (minor): of two equal drifts, the second can be named as the best
**Input.** Two places: A from [450, 4800] and then B from [450, 7000], both toward 90.

**Right answer.** A. The water is the same everywhere, so the drifts are equal, and NOTES.md says "Of equal drifts, the best is the one that's printed first."

**What it did.** Both rows read `21:30  21:40  17.4  1,044,159`, and it says `Best: Set at B`. With B from [450, 6000], it says A.

### For the owner to decide
README.md or NOTES.md names each of these gaps. All were tried, and could hurt a crew.

1. **Paying out on a ban that ended on 31 December.** Take a ban for December 2026, one start at 2027-01-01 00:05, tides to cover it, and 15 minutes to pay out. The survey is refused, with "the closed dates of Dec ban ended in 2026". Once the ban is deleted, as that invites, the advice is `Begin paying out at 2026-12-31 23:50.`, which is a closed date.
2. **Paying out on dry ground.** With every `depth_m` at -0.4, 90 minutes to pay out and a start at 2027-03-01 03:00, the advice is `Begin paying out at 01:30.` The bed is dry then, and the same table refuses a start at 02:30 because it "runs aground".
3. **A larger allowance can be less safe than a smaller one.** Put a snag of radius 10 m at [600, 5500]. With `place_m` at 50, the haul is by 21:01 for that snag. With 200, it's by 21:30 and the snag isn't named, though a net that's set 100 m forward runs into it. README.md speaks of a small snag between two tracks, but not of this.
4. **Wrong dates and positions that look possible.** In examples/meghna.json, a ban that's dated 2028, or one from 2026-11-01 to 2027-01-31, is accepted, and the 23:45 drift from North ghat then runs into 1 March. With the Sunken launch at [1330, 5400] in place of [1330, 4500], the 13:00 haul is 29 minutes later. Nothing warns of either.
5. **A heavy panel doesn't anchor the net.** In 7 m of water, the example's net with 30 tonnes on its first panel is recommended, and that end travels 550 m in 16 minutes. The owner has said that no net is meant to anchor, but such a slip in `weight_g` is accepted.
6. **A net that's entered as one panel never folds.** In a sharply sheared current, with `least_spread_percent` at 20, one 100 m panel may fish for two hours. The same net as ten panels folds after 61 minutes. The owner has accepted this.

## 2027-01-08, at dda5587
Four more bugs were found, and the first can put a net on a snag. The code hasn't changed since the review above, so its bugs stand too.

**Tried, with nothing else wrong:**
- 300 random rivers and nets, at five starts each. Each was run again turned and moved to UTM, mirrored, shifted by 1 cm, with the net entered from its other end, and with four times the sections on the same banks. Hauls agreed within 3 minutes, but for one reversed net (5 minutes) and one river with more sections (gap 7 below).
- Floating, neutral, sinking and mixed nets, in still and moving water from 3 to 20 m deep, and drifts through the turn of the tide.
- A byte-order mark, UTF-16, `null` parts, values of the wrong type, an empty tide table, and `follow` in years from 0 to 9999.
- Size: test/large.py's chart on a diagonal, with 10,000 corners to its lane, or with a sinking net, and mixed nets of up to 1.5 km in bending rivers. No four-hour drift took a second.

The cases change the same straight river as above. Where a section isn't 1 km wide, R's second reading is at its right bank. Bugs 3 and 4 use these six sections, which draw a 300 m groyne on the left bank, and a jog of J metres in the right one. Their second readings stay at 700 or 1000 m, whatever J is.

| `left` | `right` |
|-|-|
| [0, 0] | [1000, 0] |
| [0, 6000] | [1000, 6000] |
| [300, 6005] | [1000 + J, 6005] |
| [300, 6010] | [1000 + J, 6010] |
| [0, 6015] | [1000 + J, 6015] |
| [0, 20000] | [1000 + J, 20000] |

### Bug 3: a 6 m jog in the bank opposite a groyne throws the net over 100 m sideways, and a snag is missed
**Input.** The groyne with J at 6, and the snag `{"name": "Wreck", "at": [500, 6300], "radius_m": 15}`, which is straight downstream of the net.

**Right answer.** Begin hauling by 21:15, for the Wreck, as the program says with J at 0 or 4. The river is the same above and below the groyne, to within 6 m on a bank that's 450 m from the net. NOTES.md says that the current "takes the shortest way past a step in the bank, such as a groyne's side". Its 45-degree test for a step leaves this groyne's upper side out, but no owner would want a 2 m change in the far bank to decide whether a snag is seen. Bug 1 is the opposite case, a long reach that's treated as a step.

**What it did.** It says `begin hauling by 21:20 (loses its spread)`, exits with 0, and never names the Wreck. `follow` shows the ends going from 450 and 550 m east to 580 and 656 m. A crew that follows this advice meets the snag at about 21:25, halfway through the haul. J at 5 does the same. It also depends on the minute: of the ten starts from 20:55 to 21:04, five miss the Wreck and five name it, and `plan` picks one that misses it as the best.

### Bug 4: beside a groyne, a net in 20 m of water "runs aground" on a shoal that's 200 m away
**Input.** The groyne with J at 0, no snag, the place at [400, 4800], and a start at 21:01. Give the four full-width sections a drying flat along the left bank: `depth_m` is -2 at 0 and 150 m from the left, and 20 at 200 and 1000 m, with every current still 1.

**Right answer.** Begin hauling by 21:31, for the longest drift. The net stays between 400 and 500 m east, which is 100 m from the groyne's tip and 200 m from any water under 20 m. NOTES.md only lets a shoal stop a net "that's a few metres off", and rule 5 asks for the latest haul that works.

**What it did.** The row reads `21:11  21:21  5.9  351,498  runs aground`, which loses two thirds of the drift. A start at 20:55 is cut short too, while the other eight from 20:55 to 21:04 get their 30 minutes. With the groyne's sides 2 m long in place of 5, seven of the ten are cut short.

### Bug 5: a net that lies along a measured current counts as spread, and is recommended
**Input.** Add `"ebb_toward": 40` to every reading, and set the net from [100, 4800] toward 40.

**Right answer.** Don't set, since it isn't spread. NOTES.md says that "a straight net that lies along the current isn't spread". That line also measures spread across the channel, and its two halves disagree wherever a bearing doesn't follow the channel.

**What it did.** `Best: Set at G at 2027-02-28 21:00, and begin hauling by 21:12 (reaches the bank).` and `That sweeps 0.0 hectares, or 248 cubic metres.` It goes the other way too. With `flood_toward` at 220 as well, a net toward 150, which is within 20 degrees of square to the current, is refused because it "loses its spread".

### Bug 6 (minor): a net along the first section is on the chart from one end, and off it from the other
**Input.** Two places: A from [450, 0] toward 90, and B from [550, 0] toward 270.

**Right answer.** The same advice for both, since they're the same line, and README.md's chart runs "from the first section to the last".

**What it did.** A may fish until 21:30, and B gets `DON'T SET`, "outside the charted water". B is recommended from [550, 0.001], and so are both directions along the example's first section, which is 9000 m north.

### For the owner to decide
NOTES.md names each of these gaps, and the list above doesn't. All were tried, and could hurt a crew.

7. **More sections on the same banks can hide a snag.** Take a river that's 2 km wide, whose right bank flares straight from [2000, 5000] to [3200, 6000]. Set the net from [950, 4800], with a snag of radius 15 m at [1600, 6300]. With a section at each end of the flare, the net fans out with the river, and the haul is by 21:17 for the snag. With a section every 100 m, each reach counts as a step in the bank, the net goes straight on 550 m from the snag, and the haul is by 21:30. One of the random rivers, 4 km wide, met this too: adding sections cut a 150-minute drift to 22.
8. **A bar that runs on a slant vanishes between sections.** Add sections at 5200 and 5700 m north, with a bar that dries 3 m from 280 to 380 m across the first, and from 620 to 720 m across the second. It falls to 20 m within 20 m on each side, and plain sections at 5000 and 5900 m close it off. If that's one bar, it lies right across the net's way, but depths blend by share of the width, and the whole drift is recommended. README.md doesn't tell the field worker to add sections there.
9. **A groyne gets no clearance.** With the groyne's tip at 449 m east, the net's end passes 1 m from it and the whole drift is recommended, though a snag would get 25 m. README.md doesn't suggest marking a groyne as a snag too.
10. **`follow` accepts last year's ban.** Keep the starting time and the ban for March and April 2027, and add tides for 10 March 2028. `follow` at 2028-03-10 09:00 recommends the drift without a word, where `plan` would refuse the ban if that were its only time.
