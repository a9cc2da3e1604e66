# Notes

## Open questions about the spec
- **What do the files look like?** The spec names no format. We take two CSV files, and assume that
  a reading is the weight of all that's in the bin. A machine that zeroes itself before every
  deposit would be reported as stuck.
- **How many is "several", and how far apart is "disagree"?** We chose 3 emptyings, and a gap of
  more than both 5% and 500 g. Like the other limits, they're guesses that no real data has tried.
- **Does an emptying that can't be compared interrupt "consecutive"?** We say that it does, so a
  hauler who weighs only every other load never shows a bias.
- **Is a scale that reads low a suspect?** The spec looks for scales that read high, but defines a
  bias by "the same direction". We report both directions, and say which.
- **Do the charges of a creeping bin deserve review?** A shifted zero cancels out of after minus
  before, but may be a sign of a failing scale. We list them, with that reason.

## Rules that must always hold
1. Weights are whole grams. Nothing is rounded on the way to a verdict.
2. No deposit is listed for review twice.
3. No charge that a suspect scale puts in doubt is left off the list.
4. One unusually heavy deposit never condemns a scale.
5. A bias is reported only when several consecutive emptyings disagree with the hauler in the same
   direction.
6. What couldn't be checked is never passed off as fine: a bad row stops the run, and the report
   says what it couldn't compare with the hauler.
