# Reviews

## 2027-01-07, at 1fb1155
**No bug found.**

### What was tried
All of it went through the C interface.
- 34,000 drawn markets and trunks of up to 280 cm, with overlengths up to 50 cm and up to four quotas, against a model written for this review. Every log, tie, real end, total and use agreed, also with the quotas reversed and repeated. Quotas lowered the value in 5,500 of them.
- Price lists with each line end, a byte order mark, UTF-16, Latin-1, no-break spaces and odd numbers, a list given twice or after another, and Huber's list cut short at every byte.
- Zero, negative and 64-bit extremes in measurements, the saw, buyers and quotas, and empty lists. The largest trunk with 20,000 lengths on offer took 1.6 s.
- 8,000 searches under quotas with the demo's lists and trunks of 30 m, many steered toward the slowest. The first two rows of README.md's table always got a plan, in at most 0.53 s and 0.07 s. No other took over 1.2 s or 660 MB.
- Eight threads on one market, README.md's examples under the sanitizers, and the demo.

### For the owner to decide
These follow README.md or NOTES.md, but could hurt a user. The worst is first. All use the demo's lists and a kerf of 1 cm.

1. **A mill's new price list escapes its quota.** NOTES.md says to add the new list and stop naming the old one as a buyer. The mill then has a new number, and a quota with the old one is accepted but covers nothing. Add Huber's list again as mill 3, with buyers 1, 2 and 3 and a quota of 0 liters for mill 0. A sound trunk of 1030 cm and 300 mm sends Huber 706 liters, and `used` is 0. Nor can one quota cover two lists of the same mill, such as one for each species. Should README.md warn of this, or should a quota be able to cover several lists?
2. **An ordinary trunk can get no plan when the contracts are nearly filled.** The demo's first trunk, with 750, 800 and 750 liters left for Huber, Gruber and Moser, is refused as too large on a grid of 1 cm and on one of 10 cm. The demo then exits. A grid of 20 cm gives five logs worth 205.74 EUR, while leaving Moser out, as README.md also suggests, gives 161.02 EUR. A sound trunk of 30 m, from 600 to 200 mm, with 800 liters for Gruber and 72 pairs of amounts from 250 to 3000 for the others, was refused 25 times on a grid of 1 cm and 10 times on one of 10 cm. Is that acceptable at the end of a season?
3. **A price list that's cut short can be accepted,** since nothing marks its end. Cut Huber's after the `9` of `98,00`, and logs of 40 cm and up sell for 9 EUR a cubic meter. With Huber as the only buyer, a sound trunk of 1030 cm and 450 mm is then worth 11.44 EUR instead of 160.60. Should a list have a closing line, or at least end with a line end?
4. **Rot or bend that's marked at a point vanishes in a saw cut.** Only knots grow. With rot of 100 % from 510 to 511 in a trunk of 1030 cm and 300 mm, on a grid of 1 cm, both logs beside that cut go to Huber as Fichte B, which allows no rot. A bend of 100 mm/m does the same. README.md says to give the whole stretch. Should a very short one be refused?
5. **The open question in NOTES.md is still open.** The same trunk with rot of 10 % from 512 to 515, a grid of 10 cm and an overlength of 9 keeps its disc and both cuts, though the ticket names no such exception. On 200 drawn spruces with an overlength of 10, limits kept 18 of 1,064 logs from running on, and the cuts still fell from 1,928 to 1,128.
6. **A C caller can be caught out in three ways that README.md names.** One that assigns only `grid_cm` and `kerf_cm` of an uninitialized saw still compiles, and gets whatever overlength the memory holds (here, a refusal). Freeing a plan that was made under `bucking_TRY` with a heap aborts, and so does explaining a refusal that the library couldn't have made.

## 2027-01-07, at 417a637
**No bug found.** This review looked where the one above didn't.

### What was tried
All of it went through the C interface of a `release` build.
- 3,263 full-size spruces of 14 to 30 m, each with a drawn market and up to four quotas, against a new model that uses exact fractions. Every log, tie, real end, total and use agreed. Quotas lowered the value in 2,714 of them. Another 81 were too large for the model, and were compared only without quotas.
- 3,000 spruces with one argument changed. Repeating or reordering defects and buyers changed nothing, and a finer grid, a thinner saw or one defect fewer never lowered the value. Rounding to liters agrees with a 36-digit pi for every log up to 30 m long.
- 100 seasons of 60 trunks, passing on what's left of each contract. None was overrun, no trunk was refused, and the slowest took 0.4 s.
- Quotas with larger lists than the demo's, up to 5,100 rows, and an order book of 21 quotas in logs. The worst took 3.1 s, and the test's process peaked at 860 MB. With the demo's lists, 6,800 steered searches for one quota in liters with one in logs also varied the buyers, the kerf and the defects. All got a plan, in at most 0.6 s.
- Running out of memory at each of the 9,170 allocations of one search under `bucking_TRY`, on four threads with small stacks. Each was reported, and the market gave the same value afterward.
- Lists that were joined together or had a heading commented out, keywords as names, and other ways to write prices and units. The demo as C99 to C23, linked statically and under Valgrind, and the header in C++.

### For the owner to decide
The six above are still open. These three are new, and the worst is first. They use a grid and a kerf of 1 cm, and the first two use the demo's lists.

1. **A quota that's written `.grade = 1` covers the wrong grade.** The right form is `.grade = {true, 1}`, which README.md shows only for a length. C takes the bare number as the flag, so any number but 0 means grade 0, and 0 means the whole mill. gcc says nothing without `-Wall`. Give Huber `.grade = 1` (Fichte C) and 0 logs, on a trunk of 1030 cm and 300 mm with knots of 60 mm all along it. Two Fichte C logs are sold, and `used` is 0. If the trunk is sound, it fetches 62.12 EUR instead of 76.24. Should README.md show a quota for a grade, and warn of this?
2. **A slip that stays within the ranges gives a plan without warning.** Take a trunk of 1000 cm that's 400, 350 and 300 mm thick at 0, 500 and 1000. With 3500 typed for 350, Gruber gets one log of 48,106 liters, and the plan is worth 10,102.26 EUR instead of 93.44. With 0 for a missed reading it's worth 13.10 EUR, and with all three in centimeters it's all waste. Likewise `middle` is the only line of numbers that has no unit, so `middle 150-199 200-249 250-399 400+` is accepted, and Fichte B is then never sold. NOTES.md's rule 6 says that a mistake never gives a plan. Should such numbers be refused, or is that the planning program's job?
3. **One mill's contract can make the search too large by itself.** This adds to the second question above. Take a mill with three grades for knots up to 40 mm, 80 mm and any size, at up to 120, 98.40 and 72 EUR, each in lengths from 300 to 600 cm in steps of 50. With 2000 liters left, of which 1000 may be of the best grade, the demo's first trunk is refused. A grid of 10 cm gets a plan. With lengths in steps of 10 cm, a sound trunk of 30 m, from 600 to 200 mm, is refused on that grid too. Are contracts with a share for each grade expected?

## The owner's answers to both reviews
- **Mended:** the first review's gaps 1 and 3, and for gap 2, the demo now tries coarser grids. Of the second review's, gap 1 has an example and a warning, and for gap 2, a diameter that's more than twice the one before it is refused.
- **Settled:** a mill takes no extra wood outside its limits, even unpaid.
- **Accepted as they are:** all the other gaps above, including the limit on searches and other slips within the ranges.
