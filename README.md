# driftnet

driftnet helps a fishers' cooperative decide where and when to set a drift net in a tidal river. You give it a survey of the river, the tides and the net. It carries the net downstream as a jointed line that bows, sinks and bunches. For each starting place and time that you propose, it reports the water swept and the latest moment to begin hauling.

## Running it
Build the program, and plan the example survey:

    stet build
    tmp/main plan examples/meghna.json

It prints a table for each place, and then the drift that sweeps the most water. The limit is what rules out a later haul, or the whole drift.

    North ghat
    Set               Haul by    Net out  Hectares  Cubic metres  Limit
    2027-02-28 09:00  11:21      11:46        81.3     5,037,595  snag: Sunken launch
    2027-02-28 11:00  12:04      12:29        76.6     4,746,059  snag: Sunken launch
    2027-02-28 13:00  14:00      14:25        81.6     5,052,998  snag: Sunken launch
    2027-02-28 15:00  17:30      17:55        59.6     3,695,584  longest drift
    2027-02-28 17:00  17:11      17:36         3.2       195,642  outside the charted water
    2027-02-28 19:00  DON'T SET  -               -             -  outside the charted water
    2027-02-28 21:00  23:30      23:55        66.6     4,129,182  longest drift
    2027-02-28 23:00  23:34      23:59        30.8     1,909,202  closed date: Jatka ban
    2027-02-28 23:45  DON'T SET  -               -             -  closed date: Jatka ban

    Below the bend
    Set               Haul by    Net out  Hectares  Cubic metres  Limit
    2027-02-28 09:00  10:23      10:48        26.5     1,643,205  sanctuary: Hilsa nursery
    2027-02-28 11:00  11:15      11:40        15.8       978,614  sanctuary: Hilsa nursery
    2027-02-28 13:00  13:07      13:32        10.1       624,698  sanctuary: Hilsa nursery
    2027-02-28 15:00  17:30      17:55        52.6     3,258,147  longest drift
    2027-02-28 17:00  17:54      18:19        26.2     1,621,282  snag: Sunken launch
    2027-02-28 19:00  19:26      19:51        24.0     1,490,186  snag: Sunken launch
    2027-02-28 21:00  22:58      23:23        37.2     2,305,938  sanctuary: Hilsa nursery
    2027-02-28 23:00  23:26      23:51        21.1     1,309,017  sanctuary: Hilsa nursery
    2027-02-28 23:45  DON'T SET  -               -             -  closed date: Jatka ban

    Best: Set at North ghat at 2027-02-28 13:00, and begin hauling by 14:00 (snag: Sunken launch).
    That sweeps 81.6 hectares, or 5,052,998 cubic metres.

To plan your own river, copy the example and change it as [The survey](#the-survey) describes.

## How far to trust it
**It's proved** that, on the track that the program works out, a recommended net keeps clear of every marked snag, shipping lane and sanctuary until the haul is over. It's also proved that the net is never in the water on a closed date, and that it keeps all of its panels in order.

**The track itself is only tested,** and so are the water swept, decoding the survey and printing the report. The model hasn't been compared with a real net. If the track is wrong, a drift that's proved clear can still meet a snag, so read the warnings before a crew relies on it. [What's proved](#whats-proved) has the details.

## Warnings
**The model is simple.**
- It has no wind or waves, and it makes too little of a few heavy panels that drag on the bed.
- A net that's entered as one panel never folds, so enter each panel as it's made.
- The depth isn't checked while the net is paid out, so the bed may be dry then.

**The times are only as good as the survey.**
- Nothing is allowed for errors in the survey unless you give it an [allowance](#allowing-for-errors).
- A misplaced hazard goes unnoticed if it lands on or near the chart.
- Most wrong closed dates go unnoticed, such as a wrong month, a year that's too late, or last winter's ban if it ended this January.

**A chart can't say just how the water runs.**
- A groyne gets no clearance unless it's marked as a snag too.
- A bar that runs on a slant vanishes between sections, unless you add more sections along it.
- The model knows nothing of eddies, or of the faster water off a groyne's tip. Below a [step in a bank](#steps-in-a-bank), the net may really pass to one side of its track by as much as the step's own size. Give a hazard there that much more room, or enter measured bearings.
- If a groyne's side lies in a long reach, as it may when a section slants, the water is taken to carry a net around it. Draw the sections at a step close together, and square to the current.
- A steep flare that's drawn with many close sections counts as a row of steps, and the net doesn't fan out with it. Give it one section at each end.
- A net that lies exactly on the first section may count as off the chart.

**An allowance only tries its own variants.**
- Errors between the variants aren't tried, so a snag could lie between two of their tracks. That's why a larger `place_m` can miss a snag that a smaller one finds.
- It doesn't try errors in just one part of the river, or a net that's set to one side of its line.

**`follow` doesn't check the time that you give it as `plan` checks the survey's.**
- It doesn't compare a ban's year with its own time, so it won't notice that a ban is last year's.
- Beyond the whole tide table, it says not to set and exits with 1, where `plan` reports a mistake and exits with 2.

## Following one drift
    tmp/main follow examples/meghna.json "North ghat" "2027-02-28 13:00"

`follow` shows one drift every ten minutes: where the net's ends are, how spread it is, and how far it has bowed and sunk. Spread is how far apart its ends are, as a share of its length, across the way that the water runs: the ebb's on the ebb, and the flood's on the flood. That's the channel where no bearing is given, and slack water doesn't cost a net its spread.

Both commands exit with 0 if a drift is recommended, 1 if none is, and 2 for a mistake in the command or the survey.

## The survey
Start from a copy of [examples/meghna.json](examples/meghna.json), whose figures are made up. A position is `[east, north]`, in metres from any fixed point, so UTM will do. A bearing is in degrees clockwise from north, and times are local. All ten parts below are required, so write `[]` if there are no snags, lanes, sanctuaries or closed dates.

| Part | What it holds |
|-|-|
| `river` | Cross-sections, listed toward the sea. Each has the positions of its `left` and `right` banks, as seen facing the sea, and its `readings`. |
| a reading | `from_left_m` along the section, `depth_m` below the tide table's zero (negative on a drying bank), and the surface current at its hardest, `ebb_mps` and `flood_mps`. Add the bearings `ebb_toward` and `flood_toward` where it doesn't follow the channel. |
| `snags` | Each has a `name`, a position `at` and a `radius_m`. |
| `lanes`, `sanctuaries` | Each has a `name` and an `outline`, which lists its corners in order around it. |
| `closed` | Each has a `name`, and its `first` and `last` closed dates. |
| `tides` | `turns` lists the `time` and `height_m` of each high and low water. `measured_range_m` is the range of the tide on which the currents were measured. `current_lag_minutes` is how long after half tide they run hardest (0 if left out). |
| `net` | The stretched `mesh_mm`, the `twine_mm` and the `panels` in order. A panel has a `length_m`, a `depth_m`, a number of `floats` that each hold up `float_lift_g`, and a number of `weights` that each weigh `weight_g` under water. |
| `crew` | `haul_minutes` is how long a haul takes. You may add `longest_drift_minutes` (180), `least_spread_percent` (60), the `clearance_m` to keep from every hazard (25) and [`pay_out_minutes`](#paying-out) (0). |
| `places` | Each has a `name`, the position `from` where the first panel starts, and the bearing `toward` which the net is laid. |
| `times` | Each has a `first` time, and may repeat `every_minutes` (60) until a `last`. Every place is tried at every time. A starting time is when the whole net is in the water. |

**A snag, lane or sanctuary that's too far from the chart is a mistake.** That's when all of it lies further from the chart than the clearance plus 100 m, give or take half a metre. The chart is everything between the banks, wet or dry, from the first section to the last. The distance is measured from a snag's edge, and from any part of an area, its inside included. So a list that serves several charts has to be trimmed for each.

**A closed period from an earlier year is a mistake.** That's when its `last` date is in a calendar year before that of the earliest time to begin paying out, which is the earliest under `times`, less `pay_out_minutes`. One that ended earlier in the same year is accepted. Today's date plays no part.

## Steps in a bank
A current with no bearing follows the banks, keeping its share of the width. **At a step, such as a groyne's side, it runs square to the sections instead.** So a net in midstream goes straight past, and one that's set inshore meets the bank. Depths blend straight across a step too, so a shoal stays where its readings put it.

A step is a reach that's no longer than 10% of its width, and in which a bank moves across the river by at least 1.5 times that length. The current follows the banks in full once the reach is 15% of its width long, or once neither bank moves further than the reach is long. In between, it does some of each.

## Paying out
A starting time is when the whole net is in the water. To be told when to begin, give `crew` its `pay_out_minutes`, a whole number from 0 to 120. If that's 0 or left out, the reports say nothing of paying out. Otherwise `plan` has one more column, and both commands add a line to their advice. With 12 minutes, part of the example reads:

    North ghat
    Set               Pay out  Haul by    Net out  Hectares  Cubic metres  Limit
    2027-02-28 13:00  12:48    14:00      14:25        81.6     5,052,998  snag: Sunken launch
    2027-02-28 23:45  -        DON'T SET  -               -             -  closed date: Jatka ban

    Best: Set at North ghat at 2027-02-28 13:00, and begin hauling by 14:00 (snag: Sunken launch).
    That sweeps 81.6 hectares, or 5,052,998 cubic metres.
    Begin paying out at 12:48.

The crew holds the net on its line until the starting time, so it neither drifts nor fishes, and `follow` shows it from then on. The tide table needn't cover those minutes. They don't count toward `longest_drift_minutes`, and an allowance doesn't vary them.

**A drift isn't recommended if paying out would fall on a closed date,** since the net is in the water by then. With 12 minutes, the first start after a ban is 00:12.

## Allowing for errors
Currents, tide times and starting places are never exact. To say how far off they may be, add one more part to the survey:

    "allowance": {"current_percent": 10, "tide_minutes": 15, "place_m": 20}

Each is a whole number, and is 0 if left out. If all three are 0, each drift is only tried as surveyed, and the reports say nothing of an allowance.

| Field | Range | Its two changes |
|-|-|-|
| `current_percent` | 0 to 50 | `faster current`, `slower current`: every `ebb_mps` and `flood_mps` is that much more, or less. |
| `tide_minutes` | 0 to 120 | `early tide`, `late tide`: every turn of the tide comes that much earlier, or later. |
| `place_m` | 0 to 500 | `net forward`, `net back`: the whole net is set that far along its bearing `toward`, or the opposite way. |

Each drift is then tried in up to 27 variants, which take one change, or none, from each field that isn't 0. The hauling time is the earliest of theirs, and if any of them can't be recommended, neither can the drift. The limit is that of the first variant that gives this answer, with its changes in brackets. The water swept is that of the drift as surveyed, up to the new hauling time. With the allowance above, the example's best haul comes 12 minutes sooner:

    Best: Set at North ghat at 2027-02-28 13:00, and begin hauling by 13:48 (snag: Sunken launch [faster current, late tide]).
    That sweeps 67.4 hectares, or 4,177,456 cubic metres.
    Allowance: current 10%, tide 15 min, place 20 m.

`follow` still shows the net as surveyed, and then lists each variant's own hauling time and limit. A run takes longer for each variant, so with all three fields it's about 27 times the work.

## What's proved
The proofs cover the work between reading the survey's JSON and printing the advice. They don't say that the program can't crash.

They're about the net's track as the program works it out, in steps of five seconds on a grid of 10 cm. Working out the currents and the net's motion is only tested.

- **The survey.** Every snag, lane, sanctuary and closed date reaches the checks, and so do the crew's figures, the panels, the tides, the places and the allowance. Radii and the clearance are rounded up, and the clearance gets 10 cm more. Centres and corners go to the nearest point of the grid.
- **Misplaced hazards.** A survey is only accepted if some part of each snag, lane and sanctuary is within the clearance plus 100 m of the chart, as measured on the grid. That a nearer one is never refused is only tested.
- **Old closed dates.** A survey is only accepted if no closed period ended in a year before that of its earliest time to begin paying out. That a later one is never refused is only tested.
- **The allowance.** Every variant is tried, and no others. What's said below of a recommended drift holds in each of them, on that variant's own track and tide table. An allowance never makes a haul later, and never gets a drift recommended that isn't without it. Making a variant's currents, tides and place from the survey's is only tested.
- **The track.** Each place gets advice for each starting time. The track begins at that place and time, unless a variant moves the place. It holds every joint of the net at every step, and only stops early if the model can't move the net on.
- **Hazards.** A recommended drift keeps its clearance from every snag, lane and sanctuary until the haul is over. That holds for the net between its joints, and between steps.
- **Closed dates.** No minute from beginning to pay out to the end of the haul is on a closed date.
- **Paying out.** It begins exactly `pay_out_minutes` before the starting time. A recommended drift has the same hauling time and sweeps the same water as it would with 0. Paying out only rules out a drift if it would fall on a closed date.
- **Panels.** The net keeps all of its panels, joined in their original order. At every step, each joint keeps its place in the line and its own share of the mesh, floats and weights, and goes to the position that was worked out for it. Working out those shares and positions is only tested.
- **Spread.** At each minute until the haul begins, the net's measured spread is enough, and no panel was found to be folded back. The measuring is only tested, and so is finding the way that the water runs.
- **The latest haul.** No later hauling time keeps those rules in every variant, within the longest drift and before a track stops. If the net can be set in every variant, a drift is only refused when no hauling time keeps them. The clearance is measured generously here: it's added to each side of a rectangle around each link's step, so on a diagonal a hazard counts from 1.4 times the clearance, plus up to about a link's length, which is at most 10 m.
- **The limit.** A hazard, closed date or loss of shape that's named as the limit really is in the way of a later haul, in the variant that's named. Each variant that's listed before that one allows a later haul. In `follow`'s table, each variant likewise has its own latest haul and limit. The reason that's given for a net that can't be set at all is only tested.
- **The chart and the tide table.** Every joint is on the chart at every step, and the tide table covers the start and the middle of every step.
- **The best drift** is the recommended one that sweeps the most, to the nearest cubic metre, or the first of several that tie. There's a best one whenever any is recommended. That the report prints those same cubic metres is only tested.

## What's checked on every run
The program checks the survey's ranges, tides, sections and outlines, and that each volume swept is a number that isn't negative.

## What's only tested
The tests cover these, and no proof does:
- The motion itself: tides, currents, sinking, bowing, that no link stretches, that the tensions balance, and that drawing the line tight doesn't pass one joint over another. Some of it is compared with answers worked out by hand, including measured bearings on the flood, on the ebb and on both.
- That a jog in a bank moves a net in midstream by little more than its own size. In 1 m/s, the tests allow the net's middle 1.5 times the jog plus 10 m, or twice the jog plus 15 m at a groyne, and its ends twice the jog plus 25 m.
- That a net can be set and moved in open water, that it stops at a shoal or at a bank between its joints, that no shoal more than a few metres off stops it, and which of a bank, a shoal, the chart or the tide table is named.
- The clearance in metres, without the grid, and so that the extra 10 cm makes up for the rounding. It's measured from snags, lanes and sanctuaries in a bending river, on the ebb, on the flood, and with the tide turning either way during the haul.
- That a hazard is accepted or refused to within half a metre of the limit, measured without the grid. That's tried on bending rivers, with hazards that lie beside, across, inside or around them.
- The variants' order and names, and that each one's track and answer are those of a survey that's rewritten with its changes.
- Measuring the water swept.
- That the column and the line on paying out are printed just when `pay_out_minutes` isn't 0.
- Decoding the survey, accepting a sound one, charting its river, listing its starting times, and printing the report.
- Size: a 2 km net on a 100 km chart with 1,000 snags takes about 0.4 seconds of one core for each four-hour drift, in each variant.

## Finding your way in the code
`stet test --scripts` runs the tests, and `stet prove` checks the proofs. NOTES.md lists the rules that the program has to keep.

| In src/ | What's there |
|-|-|
| main.stet, survey.stet, report.stet | They read the command line and the survey, and print the report. |
| plan.stet, hauling.stet | They try each drift in every variant, and decide when to haul. Start with plan.stet. |
| drift.stet, net.stet | They move the net, a step at a time. |
| river.stet, currents.stet, soundings.stet | They chart the river, give its currents and sound for shoals. |
| proofs/ | It holds the longer proofs, apart from the code that they're about. |
| *.tests | Most test the file of the same name. The others say at the top what they test. |
| commands/ | Its tests run the whole command, with a file for each subject. |
| helpers/ | It builds rivers and surveys for the tests. |
