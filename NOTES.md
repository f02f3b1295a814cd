# Notes

## Open questions
- **Is it safe to pass over a deep snag?** The spec doesn't say how tall a snag is. For now a snag reaches the surface, so no net may pass over one.
- **Which part of the net is still out during a haul?** That depends on the end that the crew starts from. For now the whole net counts as drifting until the haul is over.
- **Does setting the net take time?** The spec only counts hauling. For now the whole net is in the water, straight and at full length, at the starting time.
- **What is the "water swept"?** For now it's both the area that the net passes over and the volume that its hanging mesh passes through, up to the start of the haul. Drifts are ranked by the volume.

## Rules that must always hold
1. We're never told to make a drift that touches a marked snag, shipping lane or sanctuary, from setting the net until the last of it is hauled in.
2. Our net is never in the water on a closed date, even for the last minute of a haul.
3. The net keeps all of its panels, in their original order.
4. The net is still spread when we're told to begin hauling.
5. The hauling time is the latest one that works, so we don't lose fishing time for nothing.
6. Nothing is recommended on a guess: not beyond the chart or the tide table, and not from a survey with a misspelled or missing list of hazards.
