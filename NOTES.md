# Notes

## Rules that must always hold
1. We're never told to make a drift that touches a marked snag, shipping lane or sanctuary, from beginning to pay out the net until the last of it is hauled in.
2. Our net is never in the water on a closed date, even for the first minute of paying out or the last minute of a haul. So it's out by 23:59 the day before.
3. The net keeps all of its panels, in their original order.
4. The net is still spread when we're told to begin hauling.
5. A net that lies along the current, which means the ebb or the flood that's running, is never counted as spread. The sideways set as the tide turns is slack water, and costs a net no spread.
6. Nothing is recommended on a guess: not beyond the chart or the tide table, and not from a survey with a misspelled or missing list of hazards. The table needn't cover paying out, when the net is held on its line.
7. We never get advice from a survey with a hazard that's further from the chart than the clearance plus 100 m, or with a closed period from a year before that of its earliest time to begin paying out. A hazard that's on the chart or near it is never refused for where it lies, however large it is.
8. A recommended drift keeps all of these rules in every variant of the survey's allowance, and its hauling time is the latest one that does, so we don't lose fishing time for nothing. An allowance never makes a haul later, and never gets a drift recommended that isn't without it.
9. Paying out begins exactly `pay_out_minutes` before the starting time, and doesn't change a recommended drift's hauling time or the water that it sweeps.
10. A jog in a bank never moves a net in midstream much further than the jog's own size.
11. Only a shoal at the net, or a few metres off, stops it. One that it reaches always does, however narrow.

## Other rules
### The drift and the haul
- A snag reaches the surface, so no net may pass over one.
- The whole net counts as drifting until the haul is over.
- Hauling times are whole minutes, rounded down. A drift is recommended if it leaves at least one minute of fishing.
- The net has to be out before it reaches a bank, an end of the chart, water under half a metre deep, or a time that the tide table doesn't cover. Banks and shoals get no clearance, but count however narrow they are. A shoal may stop a net that's up to 5 m off.
- The haul begins before the net first loses its spread or a panel folds back, even if it would open again. That's looked at once a minute. It may bunch during the haul. Only a whole panel can fold, since a kink is no reason to haul.
- Spread is measured at the net's middle joint. The one of the ebb and the flood that's running is the one with the larger part in the current there, so a strong ebb still counts for a while after low water. When they're equal, the larger spread counts. With `least_spread_percent` at 0, any spread is enough.
- The water swept is both the area that the net passes over and the volume that its hanging mesh passes through, up to the start of the haul. Water that's swept twice, as the tide turns, counts twice.
- None of our nets is meant to anchor. A panel on the bed holds the others back by no more than its share of the mesh.
- While the net is paid out, it's taken to lie where it does at the starting time. If that would be on a closed date, the date is the limit in every variant whose net can be set, even if a hazard would stop it too.

### The river and the tides
- The river is one channel, whose banks are straight between sections. Depth and current blend between readings, and from section to section by share of the width, except at a step. They fade to nothing at a bank that has no reading. That's a depth of zero before the tide is added, and a drying bank keeps its height to the shore.
- A current with no bearing runs straight down each reach, and turns at the next section. In README.md's rule for a step, a reach's width is that of its wider section, its length is taken in midstream and square to its sections, and the river's course runs from one width above it to one width below.
- Currents on different bearings partly cancel as they blend: by 3% halfway between two that differ by 30 degrees.
- The tidal part of the current grows in proportion to the tide's range. The river's own flow, which is half the difference between the ebb and the flood, stays the same.
- Our tides come twice a day, so none takes over 10 hours to rise or fall. Turns of the tide that are over 10 and up to 14 hours apart have one missing between them, which is a mistake in the survey. Those that are further apart leave a gap in the table, and a start in a gap isn't recommended.
- With a lag in the current, the tide table also has to cover the time that much earlier, or later if the lag is negative.

### Mistakes in a survey
- Each place needs its own name. Capitals count, but whether a letter such as ড় was typed as one character or two doesn't.
- An outline that crosses, touches or doubles back on itself is a mistake, and so is an unknown field.
- Numbers have generous ranges, which catch slips and are named in the message. For example, a drift and a haul may each take up to 24 hours, and every panel has at least one float and one weight.

### Variants
- Only the survey as entered can hold a mistake. A variant's current may be over the 10 m/s that a reading may have, and a variant that starts off the chart or outside the tide table just can't be set.
- An early or a late tide moves the ends of the tide table and its gaps too. Starting times and closed dates stay put.
- Variants with fewer changes come first. Those with equally many go by their first change, then their second, then their third, in this order: faster current, slower current, early tide, late tide, net forward, net back. A drift that isn't recommended gets the limit of the first variant that isn't, even if a later one would be stopped sooner.
