# Where to Cut the Trunk
`bucking` is a library that tells a forester's C program where to cut a felled trunk into logs. Sawmills pay by a log's length, thickness and quality, and each has its own price list. You give the library those lists and a trunk's measurements, and it returns the most valuable cuts, the buyer for each log and the total value. It can also keep a plan within what's left of each contract.

## Planning a trunk
First add each mill's price list to a *market*, which gives the mill a number. Then call `bucking_Market_best_plan` with three things:
- The **trunk** has a length, some diameters and any defects. Positions are in centimeters from the *butt*, which is the end that stood on the stump, and the other end is the *tip*.
- The **saw** has a kerf and a grid. The *kerf* is the width of wood that one cut turns into sawdust. The *grid* says where a log may begin, so on a grid of 10 cm, every log begins a multiple of 10 cm from the butt. A coarser grid is faster, and a finer one may fetch more.
- The **buyers** are the numbers of the mills that may have this trunk's logs. The library knows no species, so choose the mills whose lists apply to the tree.

This program plans a trunk of 10 m with a rotten butt, for a mill that pays 100 euros a cubic meter for sound logs of 4 m.
```c
#include <stdio.h>
#include <string.h>
#include "bucking.h"

int main(void) {
  const char *list =
    "mill Huber\n grade B\n thinnest 14 cm\n thickest any\n knots 40 mm\n rot 0 %\n bend any\n"
    "allowance 10 cm\n middle 15+\n length 400 cm 100\n";

  bucking_Market market;
  bucking_Market_new(&market);
  bucking_IntOrBadPriceList mill =
    bucking_Market_add_price_list(&market, (bucking_Bytes){(const uint8_t *)list, strlen(list)});
  if (mill.kind != bucking_IntOrBadPriceList_ok) return 1;  // bucking_explain_price_list says why.

  bucking_Diameter diameters[] = {{.at_cm = 0, .mm = 400}, {.at_cm = 1000, .mm = 300}};
  bucking_Defect rot = {.kind = bucking_DefectKind_rot, .from_cm = 0, .to_cm = 95, .size = 30};
  bucking_Trunk trunk = {.length_cm = 1000, .diameters = {diameters, 2, 0}, .defects = {&rot, 1, 0}};
  bucking_Saw saw = {.grid_cm = 10, .kerf_cm = 1};
  bucking_IntSlice buyers = {&mill.ok, 1};

  bucking_PlanOrRefusal plan = bucking_Market_best_plan(&market, &trunk, &saw, buyers);
  if (plan.kind != bucking_PlanOrRefusal_ok) return 1;  // bucking_explain_refusal says why.

  // This loop prints two lines:
  // from 100 to 510 cm
  // from 520 to 930 cm
  for (size_t i = 0; i < plan.ok.logs.size; i++) {
    bucking_Log log = plan.ok.logs.data[i];
    printf("from %lld to %lld cm\n", (long long)log.from_cm, (long long)log.to_cm);
  }
  printf("%zu logs, %lld cents\n", plan.ok.logs.size, (long long)plan.ok.value_cents);  // 2 logs, 7520 cents

  bucking_drop_Plan(&plan.ok);
  bucking_drop_Market(&market);
}
```
Save it as plan.c in the project's folder, and run these commands there. To ship the library, build it with `release` in place of `build`.
```sh
stet build --lib c bucking.stet -o dist/c
cc -O2 -iquote dist/c plan.c dist/c/libbucking.a -pthread -o dist/plan
dist/plan
```
A plan's `logs` are for the inventory, and each has its mill, grade, volume and value. Its `pieces` are the whole trunk in order, as logs, saw cuts and waste. dist/c/bucking.h describes every field.

For a fuller program, put demo/planner.c in place of plan.c. It plans three trunks under three contracts, with the made-up price lists in demo/price_lists.

## Writing a price list
A list is UTF-8 text with one mill's name and one or more *grades*, which are the qualities of log that the mill buys.
```text
# A line that begins like this is a comment.
mill Sägewerk Huber

grade Fichte B
  thinnest   14 cm
  thickest   55 cm
  knots      40 mm
  rot         0 %
  bend       10 mm/m
  allowance  10 cm
  middle          15-19   20-24   25+
  length 400 cm   78,00   94,00   104,00
  length 500 cm   -       97.50   108
```
| Line | What it says |
|-|-|
| `thinnest`, `thickest` | The diameters that a log has to stay between, from end to end |
| `knots`, `rot`, `bend` | The worst that the mill takes: a knot's diameter, rot as a share of the log's diameter, and bend per meter |
| `allowance` | How much longer a log is cut, at its upper end, than the *sold length* that's paid for |
| `middle` | The table's columns, which are diameters in centimeters at a log's middle |
| `length` | A sold length, and each column's price in euros for a cubic meter, or `-` if the mill doesn't buy those |

A grade needs every one of these lines, with its unit, and a name that no other grade in its list has. `thickest`, `knots`, `rot` and `bend` may say `any`.

Every line ends with LF, CR LF or a CR alone, in any mix. That includes the last, even if it's a comment, or else the list may have been cut short, and is refused at that line with `bucking_Mistake_cut_short`. A list that's cut exactly between two lines can't be told from a shorter one.

A market's lists can't be changed or removed. For new prices, add the new list, which gets a new mill number, and stop naming the old one as a buyer.

## Measuring a trunk
Diameters are in millimeters under bark, and go in order from one at the butt to one at the tip. The trunk tapers evenly between them. It may thin as fast as it likes, but a diameter that's more than twice the one just before it is a *jump*, as when 3500 is typed for 350, or 0 for a missed reading. Such a trunk is refused with `bucking_BadTrunk_diameter_jumps`, and the message names the first such pair from the butt, since either may be wrong.

A defect is a knot, rot or bend between two positions, and its size is in the price list's unit for it. Give it the whole stretch that it spoils, since a log may begin or end exactly where that stretch does. Only a knot can count for more. If its stretch is shorter than its diameter, the stretch grows equally at both ends, by the fewest whole centimeters that make it long enough, so a knot of 90 mm from 410 to 411 counts from 406 to 415. What would lie beyond the butt or the tip is dropped.

## Prices and ties
A log is paid by Huber's formula, which says that its volume is π/4 × diameter² × sold length. The diameter is taken at the middle of the sold length, or half a centimeter nearer the butt if that length is odd, and is rounded down to whole centimeters. The volume is rounded to liters before it's priced, and the value is rounded to cents. A half is rounded up.

Of plans that are worth the same, the one whose first log is nearest the butt wins, then the grade that was added first, and then the length that's listed first. The same goes for each later log, and one more log wins over none, even if it's worth 0 cents. Nothing else counts, so the winner may take more cuts or use more of a quota.

## Saving cuts
A coarse grid leaves a thin disc of waste between most logs, and each disc takes a cut of its own. The saw's *overlength* is the most that may be left on a log's upper end to save that cut:
```c
bucking_Saw saw = {.grid_cm = 10, .kerf_cm = 1, .overlength_cm = 9};
```
With the demo's lists, this saw cuts a sound trunk of 1030 cm and 300 mm just once, from 519 to 520. With an overlength of 8 or less, it also cuts from 510 to 511. The plan is worth 76.24 euros either way.

The logs are chosen first. Each then runs on to one saw cut below the next log, or the last one to the tip, if that adds no more than the overlength and the extra wood meets its grade's limits. It goes all the way or not at all, and nothing is added to its lower end. `logs` and `pieces` both give the real end, but the extra wood isn't paid for and counts against no quota.

An initializer that leaves the overlength out makes it 0. Name the fields as above, since `-Wextra` warns about `{10, 1}`. If you assign them one by one, start from `{0}` or assign all three.

## Keeping to contracts
A *quota* is the most that one trunk may deliver to a mill. The library remembers no deliveries, so pass what's left of each contract or order with each trunk. This goes in the first example, after its last `printf`:
```c
bucking_Quota quotas[] = {
  // 400 liters are left of the contract.
  {.mill = mill.ok, .unit = bucking_QuotaUnit_liters, .amount = 400},
  // Six more logs of 400 cm are on order.
  {.mill = mill.ok, .sold_length_cm = {true, 400}, .unit = bucking_QuotaUnit_logs, .amount = 6},
};
bucking_QuotaPlanOrRefusal answer =
  bucking_Market_best_plan_within(&market, &trunk, &saw, buyers, (bucking_QuotaSlice){quotas, 2});
if (answer.kind != bucking_QuotaPlanOrRefusal_ok) return 1;  // bucking_explain_refusal says why.

printf("%lld liters, %lld of %lld cents\n", (long long)answer.ok.used.data[0],
  (long long)answer.ok.plan.value_cents,
  (long long)answer.ok.value_without_quotas_cents);  // 385 liters, 3850 of 7520 cents
bucking_drop_QuotaPlan(&answer.ok);
```
The answer has the most valuable `plan` that keeps every quota, and how much of each is `used`, in the order given. If `value_without_quotas_cents` is far more than the plan's value, the trunk may be better kept for the next contract.

A quota names a mill, and may also name a `grade`, a `sold_length_cm` or both. It covers the logs that match all that it names, and a log counts against every quota that covers it, so quotas may overlap or repeat, in any order. The `amount` is in logs or in the rounded liters that are paid for, and may be reached exactly. A quota doesn't make its mill a buyer, and a buyer with no quota takes any amount.

For quotas, lists with exactly the same mill name are one mill, and its grades with exactly the same name are one grade. So a new list has to spell its names as the old one did, and a mill with separate contracts needs a name for each, such as `Sägewerk Huber` and `Sägewerk Huber Kiefer`.

### A quota for a grade
Grades are numbered from 0 through the whole market, in the order in which they were added, and `bucking_Market_grade_name` gives each one's name. Write a grade as `.grade = {true, 1}`, and a length as `.sold_length_cm = {true, 400}`.

**Never give either a bare number.** C takes that for the flag, so `.grade = 1` covers grade 0, as any other number does but 0, and `.grade = 0` covers the whole mill. Likewise `.sold_length_cm = 400` names a length of 0 cm, which is refused. The library can't tell what was meant, and gcc only warns with `-Wall`.

This program stops Huber's Fichte C, so a knotty trunk goes to Moser. Build and run it like the first one.
```c
#include <stdio.h>
#include "bucking.h"

int main(void) {
  const char *paths[] = {
    "demo/price_lists/huber.txt", "demo/price_lists/gruber.txt", "demo/price_lists/moser.txt",
  };
  int64_t mills[3];
  bucking_Market market;
  bucking_Market_new(&market);
  for (int i = 0; i < 3; i++) {
    uint8_t text[4096];
    FILE *file = fopen(paths[i], "rb");
    if (!file) return 1;
    bucking_Bytes list = {text, fread(text, 1, sizeof text, file)};
    if (!feof(file)) return 1;  // Some of the list wasn't read.
    fclose(file);

    bucking_IntOrBadPriceList mill = bucking_Market_add_price_list(&market, list);
    if (mill.kind != bucking_IntOrBadPriceList_ok) return 1;
    mills[i] = mill.ok;
  }

  bucking_Diameter diameters[] = {{.at_cm = 0, .mm = 300}, {.at_cm = 1030, .mm = 300}};
  bucking_Defect knots = {.kind = bucking_DefectKind_knot, .from_cm = 0, .to_cm = 1030, .size = 60};
  bucking_Trunk trunk = {.length_cm = 1030, .diameters = {diameters, 2, 0}, .defects = {&knots, 1, 0}};
  bucking_Saw saw = {.grid_cm = 1, .kerf_cm = 1};

  // Huber's list was added first, so its Fichte B is grade 0 and its Fichte C is grade 1.
  bucking_Quota quota = {.mill = mills[0], .grade = {true, 1}, .unit = bucking_QuotaUnit_logs, .amount = 0};
  bucking_QuotaPlanOrRefusal answer = bucking_Market_best_plan_within(
    &market, &trunk, &saw, (bucking_IntSlice){mills, 3}, (bucking_QuotaSlice){&quota, 1});
  if (answer.kind != bucking_QuotaPlanOrRefusal_ok) return 1;

  printf("%lld used, %zu logs, %lld of %lld cents\n", (long long)answer.ok.used.data[0],
    answer.ok.plan.logs.size, (long long)answer.ok.plan.value_cents,
    (long long)answer.ok.value_without_quotas_cents);  // 0 used, 3 logs, 4084 of 6212 cents
  bucking_drop_QuotaPlan(&answer.ok);
  bucking_drop_Market(&market);
}
```

### When the search is too large
A search under quotas may take 3 billion steps. Trying one log against one amount is a step, and storing a number counts as 32, so the limit comes to a few seconds and about 800 MB. Past it, the call is refused with `bucking_Refusal_search_too_large`, and never gives a lesser plan. The count doesn't depend on the machine, so the same input always gets the same answer.

A quota only adds steps once the best plan so far has broken it. What reaches the limit is nearly always two or more tight quotas in liters, since their amounts multiply. After such a refusal, you have three choices:
- Use a coarser grid, as the demo does. One of 10 cm takes about a tenth of the steps.
- Leave a mill whose contract is nearly filled out of the buyers for this trunk.
- Give an order in logs instead of liters, or keep the trunk until there's a new contract.

## Ranges and refusals
A list or a call that has a mistake is refused. The message names one mistake and its place, and counts lines, diameters, defects, buyers and quotas from 1. Numbers have to be in these ranges:
| Number | Range |
|-|-|
| A trunk's length, a sold length or the grid | 1 cm to 200 m |
| An allowance or the kerf | 0 to 200 m |
| The overlength | 0 to 50 cm |
| A diameter or a knot | 0 to 20 m |
| Rot | 0 to 100 % |
| Bend | 0 to 1000 mm/m |
| A price for a cubic meter | 0.01 to a million euros |
| A quota's amount | 0 to `INT64_MAX` |

A defect's stretch, as it's given, has to be at least 1 cm long and lie within the trunk. A buyer has to be a mill's number. A quota needs a mill that exists and one of the two units, even if that mill isn't a buyer. Its grade has to be in the very list that it names, and its length in that grade, or with no grade, anywhere in that list.

Other slips within the ranges are your program's to catch, such as a butt that's too thick, or diameters or a list's `middle` columns in the wrong unit. The library plans with those as they're given.

## Time, threads and memory
Without quotas, a trunk of 30 m with 40 grades of 5 lengths each takes about 5 ms on a grid of 1 cm, and under 1 ms on one of 10 cm. Every grade in the market takes time, even if its mill isn't a buyer, so make a new market once old lists pile up.

The times under quotas are for the demo's lists, a grid of 1 cm, and trunks up to 30 m long and 80 cm thick.
| Quotas | Answer | Longest time seen |
|-|-|-|
| One in liters with one in logs | A plan within 2 s | 0.5 s, and under 0.1 s for a usual trunk |
| Three in logs | A plan within 2 s | 0.1 s |
| Any other 50 or fewer | A plan or a refusal within 10 s and 1 GB | 2.4 s, with under 700 MB |

Several threads may plan with one market, as long as none is adding a list.

Running out of memory ends the process, and so does asking for the message of a refusal that the library couldn't have made. To carry on instead, compile dist/c/bucking_rt.c too, and make the call like this:
```c
if (bucking_TRY(NULL, plan = bucking_Market_best_plan(&market, &trunk, &saw, buyers)) != bucking_RETURNED) …
```
Keep the `NULL`. With a heap in its place, freeing the plan in the usual way crashes. A call that stops leaks what it had allocated, and if it was adding a list, that market can't be used or freed again.

## What's proved
The library is written in Stet, whose compiler proves what follows for every input. The proofs stop at the values that a market's functions return, and say nothing about time or memory. No price list, measurement or quota makes the library panic, and adding a list and planning always end.

**Price lists** are defined in src/list_rules.stet.
- A list is accepted just when it has no mistake. One that's refused leaves the market as it was, and the refusal gives a line and a mistake that the list really has there. That's a missing last line end only if nothing else is wrong.
- A list has the same lines, with the same numbers, whichever line ends it has.
- An accepted list gives the mill and its grades the names, limits, allowances, lengths and prices that were written, and no others. Grades and lengths keep their order, no two grades have the same name, and no grade has two prices for the same log.

**Plans,** with quotas or without, are defined in src/rules.stet and src/trunk.stet.
- Logs, saw cuts and waste lie end to end, and add up exactly to the trunk's length. A saw cut parts any two pieces of wood. Each cut is beside a log, and none is wider than the kerf.
- Every log goes to one of the buyers, and meets its grade's limits along its whole length, including its allowance and any wood that's left on. A knot counts over its given stretch, and for half its diameter each way from that stretch's middle.
- Each log has its grade's price for its sold length and its middle diameter. Its volume is right to the nearest liter and its value to the nearest cent, and the total is the sum of the values.
- No other plan with the same grid, kerf and buyers that keeps the same quotas is worth more, or would win a tie.
- Each log has its sold length and its allowance, and runs on just as "Saving cuts" says. A valid overlength changes no log in any other way, nor any quota's use, nor whether or why a call is refused.
- No plan goes over a quota, whichever of its mill's lists the logs are sold by, and the use that it reports is exact. The value without quotas is that of `best_plan`'s answer, and is never less than the plan's.

**Refusals** are defined in src/trunk.stet and src/quota.stet.
- `best_plan` refuses just when the trunk has a bad measurement or a jump, or the saw or a buyer is invalid, and it names a mistake that's really there. It names a jump only if nothing else is wrong, and then the first from the butt.
- `best_plan_within` refuses the same input for the same reason, except that a bad quota comes before a jump. Otherwise it refuses for a bad quota just when there is one, and names a quota and a mistake that it really has.
- Its only other refusal is that the search is too large, and that never comes if the plan without quotas keeps them all. If that plan breaks a quota, it isn't proved that you get a plan.

## What's only tested
- Each message is tested word for word, including the numbers in it.
- Beyond what's said above, it's only tested which of several mistakes is reported, and that a list's line ends make no difference to that.
- The proofs take the keywords' spelling from the code, and the ranges of a trunk's measurements, the grid and the kerf, so those are only tested.
- test/c/quota_speed.c checks the times under quotas on about a hundred trunks, and that the table's first two rows get a plan. The memory was measured by hand.
- Tests show that the quotas' order, a repeated quota and one that no plan could break make no difference to whether a search is too large.
- Tests in C cover the interface and the demo, including memory, threads, the largest trunk, an overlength that's left out, and that any measurement gets through to be checked. They also run this page's two programs and its other example of quotas, as they're shown.

The tests also make up mills and small trunks, and compare every log with a model that tries every plan, with quotas and without, and with overlengths from 0 to 3 cm. To check all of this, run `stet prove --thorough` and `stet test --thorough --scripts`.
