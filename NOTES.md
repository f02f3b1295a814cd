# Notes

## Open questions
- Should a net lose its spread in the sideways set as the tide turns? If the ebb and the flood aren't opposite, the water swings from one to the other without quite stopping, and for some minutes it may run along a net that's spread across both. That's taken as slack water, and not as a current under rule 16.

## Rules that must always hold
1. We're never told to make a drift that touches a marked snag, shipping lane or sanctuary, from beginning to pay out the net until the last of it is hauled in.
2. Our net is never in the water on a closed date, even for the first minute of paying out or the last minute of a haul.
3. The net keeps all of its panels, in their original order.
4. The net is still spread when we're told to begin hauling.
5. The hauling time is the latest one that works in every variant, so we don't lose fishing time for nothing.
6. Nothing is recommended on a guess: not beyond the chart or the tide table, and not from a survey with a misspelled or missing list of hazards. The table needn't cover paying out, when the net is held on its line.
7. We never get advice from a survey with a hazard that's further from the chart than the clearance plus 100 m, or with a closed period from a year before that of its earliest time to begin paying out.
8. A hazard that's on the chart or near it is never refused for where it lies, however large it is.
9. A drift that's recommended keeps every one of these rules in every variant of the survey's allowance.
10. An allowance never makes a haul later, and never gets a drift recommended that isn't without it.
11. A survey with no allowance, or all zeros, is only tried as surveyed. Its output says nothing of variants or an allowance, and takes no longer for them.
12. The time to begin paying out is exactly `pay_out_minutes` before the starting time.
13. Paying out doesn't change a recommended drift's hauling time or the water that it sweeps.
14. A survey with no `pay_out_minutes`, or 0, gets output that says nothing of paying out, and is the same either way.
15. A jog in a bank never moves a net in midstream much further than the jog's own size.
16. A net that lies along the current is never counted as spread.
17. Only a shoal at the net, or a few metres off, stops it. One that it reaches always does, however narrow.

## Other rules
- A snag reaches the surface, so no net may pass over one.
- The whole net counts as drifting until the haul is over.
- The water swept is both the area that the net passes over and the volume that its hanging mesh passes through, up to the start of the haul. Drifts are ranked by the volume.
- None of our nets is meant to anchor. A panel on the bed holds the others back by no more than its share of the mesh.
- Spread is measured at the net's middle joint, against the ebb or the flood, whichever has the larger part in the current there. So a strong ebb still counts for a while after low water. When they're equal, the larger spread counts. With `least_spread_percent` at 0, any spread is enough.
- The haul begins before the net first loses its spread or a panel folds back, even if it would open again. That's looked at once a minute. It may bunch during the haul. Only a whole panel can fold, since a kink is no reason to haul.
- Hauling times are whole minutes, rounded down. A drift is recommended if it leaves at least one minute of fishing.
- The net has to be out by 23:59 before a closed date.
- A drift whose paying out would fall on a closed date has that as its limit in every variant whose net can be set, even if a hazard would stop it too.
- While the net is paid out, it's taken to lie where it does at the starting time. The depth there is only checked from the starting time on.
- The year of a closed period is compared with the survey's `times`, less the paying out, and not with today's date or the time that's given to `follow`.
- The clearance is kept around a rectangle that holds each link of up to 10 m, so a net may be stopped by a hazard that's somewhat further off, most of all on a diagonal.
- The net has to be out before it reaches a bank, an end of the chart, water under half a metre deep, or a time that the tide table doesn't cover. Banks and shoals get no clearance, but count however narrow they are. The depth is taken in slices under each link, so a shoal may stop a net that's up to 5 m off.
- With a lag in the current, the tide table also has to cover the time that much earlier, or later if the lag is negative.
- Our tides come twice a day, so none takes over 10 hours to rise or fall. Turns of the tide that are over 10 and up to 14 hours apart have one missing between them, which is a mistake in the survey. Those that are further apart leave a gap in the table. A start in a gap isn't recommended, and a proposed time before or after the whole table is a mistake in the survey.
- The river is one channel, whose banks are straight between sections. Depth and current blend between readings: from section to section by share of the width, or straight across a full step in a bank. They fade to nothing at a bank that has no reading. That's a depth of zero before the tide is added, and a drying bank keeps its height to the shore.
- A current with no bearing runs straight down each reach, keeping its share of the width, and turns at the next section. README.md gives the rule for a step in a bank. There, a reach's width is that of its wider section, its length is taken in midstream and square to its sections, and the river's course runs from one width above it to one width below.
- Currents on different bearings partly cancel as they blend: by 3% halfway between two that differ by 30 degrees.
- The tidal part of the current grows in proportion to the tide's range. The river's own flow, which is half the difference between the ebb and the flood, stays the same.
- Water that's swept twice, as the tide turns, counts twice. Drifts are equal when their printed cubic metres are, and then the best is the one that's printed first.
- Each place needs its own name. Capitals count, but whether a letter such as ড় was typed as one character or two doesn't.
- An outline that crosses, touches or doubles back on itself is a mistake in the survey, and so is an unknown field.
- Numbers have generous ranges, which catch slips and are named in the message. For example, a drift and a haul may each take up to 24 hours, and every panel has at least one float and one weight.
- Only the survey as entered can hold a mistake. A variant's current may be over the 10 m/s that a reading may have, and a variant that starts off the chart or outside the tide table just can't be set.
- An early or a late tide moves the ends of the tide table and its gaps too. Starting times and closed dates stay put.
- Variants with fewer changes come first. Those with equally many go by their first change, then their second, then their third, in this order: faster current, slower current, early tide, late tide, net forward, net back.
- A drift that isn't recommended gets the limit of the first variant that isn't, even if a later one would be stopped sooner.
