# Notes

## Rules that must always hold
1. Logs, saw cuts and waste add up exactly to the trunk's length in centimeters, and no wood is counted twice.
2. Every log meets its buyer's limits along its whole length, including any wood that's left on to save a cut. It holds no part of a knot that's over its buyer's limit, counted over the stretch that README.md gives.
3. No other plan that keeps to this, and to any quotas, on the same cutting grid is worth more. A search that's too large is refused, and never gives a lesser plan.
4. The total is what the buyers' price lists say that they pay for those logs.
5. No log goes to a mill that isn't buying.
6. A mistake in a price list, a measurement or a quota is reported with its place. It never gives a plan, and never brings the planning program down. The slips that README.md leaves to the planning program don't count as such mistakes.
7. A price list means the same, and is refused at the same line, whichever of the three line ends it has.
8. No mill gets more than a quota allows, whichever of its lists it buys by, and the reported use is exact. Rules 1, 2, 4 and 5 hold under quotas too.
9. A search is never refused as too large if the plan without quotas keeps them all, nor because of a quota that no plan for that trunk could break.
10. The same input always gets the same answer, and the order of the quotas doesn't change the cuts.
11. An overlength never changes which logs are sold, where they begin, or what they fetch. The extra wood counts against no quota.
12. No log is longer than its sold length, its allowance and the overlength together.
13. No trunk is planned that has a diameter more than twice the one before it.
14. A list that's cut off inside a line is never accepted.

## Other rules
- A plan keeps no safety margin. A value that equals a limit is within it, so a log may lie where it only just meets a limit or reaches a dearer column.
- A log that holds any of a bend's stretch has all of that bend, so a cut through a crook doesn't straighten the halves. Defects that overlap don't add up.
- No cut is made at the trunk's own ends. Where less wood than the saw's width has to go, it's listed as a narrower cut. A saw of no width has cuts of no width.
- Waste and cuts cost nothing, and a stretch of waste is one piece.
- Names of mills and grades are compared byte for byte, without the spaces around them. So they differ if a capital, an inner space or the way that an umlaut is encoded does. A mill whose allowance or limits depend on the length needs a grade for each, such as `B kurz` and `B lang`.
- A quota may name a length even if its row has `-` in every column. A log of 0 liters counts as a log, and a quota of 0 liters lets it through.
- Nothing but README.md's three line ends will end a line. So what follows a form feed or a Unicode line separator in a comment or a name is part of it, and spaces after a list's last line end are a line that has no end. A `#` only begins a comment at the start of a line.
- A price has a point or a comma before at most two decimals, and no separator for thousands.
- A grade can't list a length twice, or have columns that overlap. A column may hold just one diameter, as `20-20` does, and `thickest` may equal `thinnest`.
- A line that's missing from a grade is reported at its `grade` line, and a repeated line where it's repeated.
- A call reports the first mistake that it finds. It checks the grid, the kerf, the overlength, the buyers, the trunk and each quota, in that order, and looks for a jump in diameters last.
- If a search is too large on its grid of 1 cm, the demo tries 10, 20, 50 and 100 cm in turn. It says which it used, and measures what the quotas cost against the best plan on that same grid. If all are too large, it says so and leaves that trunk uncut. The next trunk begins at 1 cm again, and any other refusal stops the demo.
