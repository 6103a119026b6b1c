# Notes

## Open questions
None.

## Rules that must always hold
1. Logs, saw cuts and waste add up exactly to the trunk's length in centimeters, and no wood is counted twice.
2. Every log meets its buyer's limits along its whole length, including any wood that's left on to save a cut. It holds no part of a knot that's over its buyer's limit, counted over the stretch that README.md gives.
3. No other plan that keeps to this, and to any quotas, on the same cutting grid is worth more. A search that's too large is refused, and never gives a lesser plan.
4. The total is what the buyers' price lists say that they pay for those logs.
5. No log goes to a mill that isn't buying.
6. A mistake in a price list, a measurement or a quota is reported with its place. It never gives a plan, and never brings the planning program down. The slips that README.md leaves to the planning program don't count as such mistakes.
7. A price list means the same, and is refused at the same line, whichever of the three line ends it has.
8. No mill gets more than a quota allows, whichever of its lists it buys by, and the reported use is exact. Rules 1, 2, 4 and 5 hold under quotas too.
9. A search is never refused as too large if the plan without quotas keeps them all, nor because of a quota that no plan for that trunk could break.
10. The same input always gets the same answer, and the order of the quotas doesn't change the cuts.
11. An overlength never changes which logs are sold, where they begin, or what they fetch. The extra wood counts against no quota.
12. No log is longer than its sold length, its allowance and the overlength together.
13. No trunk is planned that has a diameter more than twice the one before it.
14. A list that's cut off inside a line is never accepted.

## Other rules
- Every log begins a whole number of grid steps from the butt. It ends where its length says, so a coarse grid leaves thin discs of waste between logs, unless the overlength lets it run on.
- A log runs on to one saw cut below the next log, or the last one to the tip, if that adds no more than the overlength, which is from 0 to 50 cm. It goes all the way or not at all, and nothing is added to its lower end.
- A mill takes no extra wood outside its limits, even unpaid. A disc that's outside those of the grade that its log is sold as is sawn off.
- Ties are settled before any log runs on, so of two plans that are worth the same, the winner may be the one that takes more cuts.
- Bend is a marked stretch of the trunk, and a log that holds any of that stretch has all of that bend. A cut through a crook doesn't straighten the halves.
- A log is paid by the cubic meter, from its sold length and the diameter under bark at the middle of that length, rounded down to whole centimeters (Huber's formula).
- The library knows no species. The planning program handles them by choosing which price lists apply to each trunk.
- A plan keeps no safety margin. A log may lie where it only just meets a limit or reaches a dearer column.
- A value that equals a limit is within it.
- A defect covers the wood between its two positions, so even a knot has to be at least 1 cm long. Defects that overlap don't add up.
- The allowance is at a log's upper end. The middle of an odd length is taken half a centimeter nearer the butt.
- A volume is rounded to liters before it's priced. Half a liter or half a cent is rounded up.
- No cut is made at the trunk's own ends. Where less wood than the saw's width has to go, it's listed as a narrower cut. A saw of no width has cuts of no width.
- Waste and cuts cost nothing, and a stretch of waste is one piece.
- Of plans that are worth the same, the one whose first log is nearest the butt wins, then the grade that was added first, and then the length that's listed first. The same goes for each later log, and one more log wins over none, even if it's worth 0 cents.
- Ties are settled that way under quotas too, so of two plans that are worth the same, the winner may be the one that uses more of a quota.
- For quotas, names are compared byte for byte, without the spaces around them. So a list whose mill name differs in a capital, an inner space or the way that an umlaut is encoded is another mill's.
- A length counts as listed for a quota even if its row has `-` in every column. A log of 0 liters counts as a log, and a quota of 0 liters lets it through.
- The order of the quotas doesn't change whether a search is too large, and nor does repeating one.
- Only LF, CR LF and CR end a line, so what follows a form feed or a Unicode line separator in a comment or a name is part of that comment or name. A `#` only begins a comment at the start of a line.
- Spaces after a list's last line end are a line that has no end, so that list is refused as cut short.
- A price has a point or a comma before at most two decimals, and no separator for thousands. A price of 0 is refused, and so are a length that's listed twice in a grade and columns that overlap.
- Two grades in one list can't have the same name. Names are compared exactly, so `B` and `b` are two grades. A mill whose allowance or limits depend on the length needs a name for each, such as `B kurz` and `B lang`.
- A column may hold just one diameter, as `20-20` does, and `thickest` may equal `thinnest`.
- Only one mistake is reported at a time. A line that's missing from a grade is reported at its `grade` line, and a repeated line where it's repeated. A missing last line end is reported only if the list has no other mistake, so a list that's cut short may be refused for what it lost, such as a price. Messages count lines, diameters, defects, buyers and quotas from 1. The saw, the buyers and the trunk are checked before the quotas, and those in the order given. The overlength is checked straight after the kerf. A diameter that's more than twice the one before it is looked for last, after the quotas.
- To rule out overflow, lengths go up to 200 m, diameters and knots to 20 m, bend to 1000 mm/m and prices to a million euros a cubic meter. A larger number is refused.
- A market's lists can't be changed or removed. For new prices, add the new list and stop naming the old one as a buyer, or make a new market. Each list slows every plan down, even if it's not a buyer.
- When the demo falls back on a coarser grid, what it says that the quotas cost is measured against the best plan on that same grid. The next trunk begins on the usual grid again, and any other refusal stops the demo.
