# Where to Cut the Trunk
A library for C programs, named `bucking`. It compiles sawmills' price lists and their limits on knots, rot and bend. Given a felled trunk's diameters and defects, it returns the most valuable cuts, the buyer for each log and the total value. It can also keep a plan within what's left of each contract.

## Try it
```sh
stet build --lib c bucking.stet -o dist/c
cc -O2 -iquote dist/c demo/planner.c dist/c/libbucking.a -pthread -o dist/planner
dist/planner
```
demo/planner.c keeps three trunks and three contracts. It passes what's left of the contracts as quotas, and prints plans such as this:
```text
Trunk 2:  66.56 EUR, and the quotas cost   0.00 EUR
     0 to   79  waste
    79 to   80  cut
    80 to  325  log 240 cm x 33 cm   11.89 EUR  Paletten Moser, Palette
   325 to  326  cut
   326 to  836  log 500 cm x 29 cm   35.64 EUR  Sägewerk Huber, Fichte B
```
If a search is too large on its grid of 1 cm, the demo tries 10, 20, 50 and 100 cm in turn, and says which it used. If all are too large, it says so, leaves that trunk uncut and goes on.

To ship the library, build it with `release` in place of `build`.

## A price list
A list is in UTF-8, and has one mill's name and one or more grades. A line ends with LF, CR LF or a CR alone. One list may mix them, and the line numbers in refusals count them all. The demo's prices are made up.
```text
# A line that begins like this is a comment.
mill Sägewerk Huber

grade Fichte B
  thinnest   14 cm
  thickest   55 cm
  knots      40 mm
  rot         0 %
  bend       10 mm/m
  allowance  10 cm
  middle          15-19   20-24   25+
  length 400 cm   78,00   94,00   104,00
  length 500 cm   -       97.50   108
```
| Line | What it says |
|-|-|
| `thinnest`, `thickest` | The diameters that a log has to stay between, from end to end |
| `knots`, `rot`, `bend` | The worst that the mill takes: a knot's diameter, rot as a share of the log's diameter, and bend per meter |
| `allowance` | How much longer a log is cut than the length that's paid for |
| `middle` | The table's columns, which are diameters in centimeters at a log's middle |
| `length` | A length that the mill buys, and each column's price in euros for a cubic meter, or `-` if it doesn't buy those |

A grade needs every one of these lines, with its unit, and a name that no other grade in its list has. `thickest`, `knots`, `rot` and `bend` may say `any`.

The last line needs its line end too, even if it's a comment. Without one, the list may have been cut short, so it's refused at that line with `bucking_Mistake_cut_short`, unless it has another mistake. A list that's cut exactly between two lines can't be told from a shorter one.

## Calling it
```c
#include <stdio.h>
#include <string.h>
#include "bucking.h"

int main(void) {
  const char *list =
    "mill Huber\n grade B\n thinnest 14 cm\n thickest any\n knots 40 mm\n rot 0 %\n bend any\n"
    "allowance 10 cm\n middle 15+\n length 400 cm 100\n";

  bucking_Market market;
  bucking_Market_new(&market);
  bucking_IntOrBadPriceList mill =
    bucking_Market_add_price_list(&market, (bucking_Bytes){(const uint8_t *)list, strlen(list)});
  if (mill.kind != bucking_IntOrBadPriceList_ok) return 1;  // bucking_explain_price_list says why.

  bucking_Diameter diameters[] = {{.at_cm = 0, .mm = 400}, {.at_cm = 1000, .mm = 300}};
  bucking_Defect rot = {.kind = bucking_DefectKind_rot, .from_cm = 0, .to_cm = 95, .size = 30};
  bucking_Trunk trunk = {.length_cm = 1000, .diameters = {diameters, 2, 0}, .defects = {&rot, 1, 0}};
  bucking_Saw saw = {.grid_cm = 10, .kerf_cm = 1};
  bucking_IntSlice buyers = {&mill.ok, 1};

  bucking_PlanOrRefusal plan = bucking_Market_best_plan(&market, &trunk, &saw, buyers);
  if (plan.kind != bucking_PlanOrRefusal_ok) return 1;  // bucking_explain_refusal says why.
  printf("%zu logs, %lld cents\n", plan.ok.logs.size, (long long)plan.ok.value_cents);  // 2 logs, 7520 cents

  bucking_drop_Plan(&plan.ok);
  bucking_drop_Market(&market);
}
```
- Positions are in centimeters from the butt. Diameters are in millimeters under bark, from one at the butt to one at the tip, and the trunk tapers evenly between them.
- A trunk is refused with `bucking_BadTrunk_diameter_jumps` if a diameter is more than twice the one just before it, as when 3500 is typed for 350, or 0 for a missed reading. The message gives the numbers of the first such pair from the butt, since either may be wrong. A trunk may thin as fast as it likes.
- Other slips within the ranges are the planning program's to catch, such as a butt that's too thick, or diameters or a list's `middle` columns in the wrong unit. The library plans with those as they're given.
- A knot spoils at least as much of the trunk's length as its own diameter, and is taken to lie in the middle of the stretch that's given. If that stretch is shorter than the diameter, it grows at both ends by the same whole number of centimeters: the fewest that make it long enough. So a knot of 90 mm from 410 to 411 counts from 406 to 415. What would lie beyond the butt or the tip is dropped, and measurements are checked as they were given.
- Any other knot counts as it's given, and so do rot and bend, so give those the whole stretch that they spoil. A log may begin or end exactly where the stretch that counts does.
- `buyers` are the mills that may have this trunk's logs, in any amount. To limit that, see Quotas.
- Each log begins at a multiple of `grid_cm`. `kerf_cm` is the width of a saw cut. For `overlength_cm`, see Saving cuts.
- A plan has `logs`, for the inventory, and `pieces`, which is the whole trunk as logs, saw cuts and waste. dist/c/bucking.h describes each field.
- Several threads may plan with one market, as long as none is adding a list.

A trunk of 30 m, with 40 grades of 5 lengths each, takes about 5 ms on a grid of 1 cm, and under 1 ms on one of 10 cm. Every grade in the market takes time, even if its mill isn't a buyer, so make a new market once old lists pile up.

## Saving cuts
A coarse grid leaves a thin disc of waste between most logs, and each takes a cut of its own. The saw's `overlength_cm` is the most that may be left on a log's upper end to save that cut:
```c
bucking_Saw saw = {.grid_cm = 10, .kerf_cm = 1, .overlength_cm = 9};
```
With the demo's lists, a sound trunk of 1030 cm that's 300 mm thick is then cut once instead of twice:
| Overlength | Pieces | Value |
|-|-|-|
| 0 to 8 | Log to 510, cut, waste from 511 to 519, cut, log from 520 | 76.24 EUR |
| 9 | Log to 519, cut, log from 520 | 76.24 EUR |

- The logs are chosen first, with quotas or without. Each then runs on to one saw cut below the next log, or the last one to the tip, if that adds no more than the overlength. It goes all the way or not at all.
- The extra wood has to meet the limits of the log's grade too. A disc that's too thin, too thick, or has a knot, rot or bend over those limits is still sawn off.
- `logs` and `pieces` both give the real end. The extra wood isn't paid for and counts against no quota, so the sold length, the middle diameter, the liters and the price stay as they are.
- Nothing is added to a log's lower end, so waste at the butt stays.
- The overlength is from 0 to 50 cm. Any other number is refused with `bucking_Refusal_overlength_out_of_range`, which is checked straight after the kerf.
- An initializer that leaves it out makes it 0, and then nothing is left on. Name the fields, as above: `{10, 1}` works too, but `-Wextra` warns about it. If you assign the fields one by one, start from `{0}` or assign all three.

## Quotas
A quota is the most that one trunk may deliver to a mill. The library remembers nothing, so pass what's left of each contract or order with each trunk. This goes in the first example, after its `printf`:
```c
bucking_Quota quotas[] = {
  // 400 liters are left of the contract.
  {.mill = mill.ok, .unit = bucking_QuotaUnit_liters, .amount = 400},
  // Six more logs of 400 cm are on order.
  {.mill = mill.ok, .sold_length_cm = {true, 400}, .unit = bucking_QuotaUnit_logs, .amount = 6},
};
bucking_QuotaPlanOrRefusal answer =
  bucking_Market_best_plan_within(&market, &trunk, &saw, buyers, (bucking_QuotaSlice){quotas, 2});
if (answer.kind != bucking_QuotaPlanOrRefusal_ok) return 1;  // bucking_explain_refusal says why.

printf("%lld liters, %lld of %lld cents\n", (long long)answer.ok.used.data[0],
  (long long)answer.ok.plan.value_cents,
  (long long)answer.ok.value_without_quotas_cents);  // 385 liters, 3850 of 7520 cents
bucking_drop_QuotaPlan(&answer.ok);
```
- A quota names a mill, and may also name a `grade`, a `sold_length_cm` (without the allowance), or both. It covers the logs that match all that it names, and a log counts against every quota that covers it.
- Each list that's added gets a new mill number, and `buyers` goes by those. But for quotas, lists with exactly the same mill name are one mill. A quota covers that mill's logs from all of them, older or newer, and one that names a grade covers the grades of exactly that name in them. So a mill with separate contracts needs a name for each, such as `Sägewerk Huber` and `Sägewerk Huber Kiefer`, and a new list has to spell its names as the old one did.
- A grade's number is the one that a log has. Grades are numbered from 0 through the whole market, in the order in which they were added, and `bucking_Market_grade_name` gives each one's name.
- The `amount` is in logs, or in the rounded liters that are paid for. It may be 0 or as large as `INT64_MAX`, and may be reached exactly.
- Quotas may overlap or repeat, in any order. A quota doesn't make its mill a buyer, and a buyer with no quota takes any amount.
- The answer has the most valuable `plan` that keeps every quota, how much of each is `used`, in the order given, and `value_without_quotas_cents`. If that's far more than the plan's value, the trunk may be better kept for the next contract.
- A quota is refused, even if its mill isn't a buyer, if that mill doesn't exist, if the grade isn't one of that mill's, if the length isn't listed in the grade (or with no grade, in any of the mill's), if the amount is negative, or if the unit is neither of the two. The grade and the length have to be in the very list that the quota names. The message gives the quota's number, counted from 1.

### A quota for a grade
Write a grade as `.grade = {true, 1}`, and a length as `.sold_length_cm = {true, 400}`.

**Never give either a bare number.** C takes that for the flag, so `.grade = 1` covers grade 0, as any other number does but 0, and `.grade = 0` covers the whole mill. Likewise `.sold_length_cm = 400` names a length of 0 cm, which is refused. The library can't tell what was meant, and gcc only warns with `-Wall`.

This program stops Huber's Fichte C, so a knotty trunk goes to Moser. Build and run it like the demo, in the project's folder.
```c
#include <stdio.h>
#include "bucking.h"

int main(void) {
  const char *paths[] = {
    "demo/price_lists/huber.txt", "demo/price_lists/gruber.txt", "demo/price_lists/moser.txt",
  };
  int64_t mills[3];
  bucking_Market market;
  bucking_Market_new(&market);
  for (int i = 0; i < 3; i++) {
    uint8_t text[4096];
    FILE *file = fopen(paths[i], "rb");
    if (!file) return 1;
    bucking_Bytes list = {text, fread(text, 1, sizeof text, file)};
    if (!feof(file)) return 1;  // Some of the list wasn't read.
    fclose(file);

    bucking_IntOrBadPriceList mill = bucking_Market_add_price_list(&market, list);
    if (mill.kind != bucking_IntOrBadPriceList_ok) return 1;
    mills[i] = mill.ok;
  }

  bucking_Diameter diameters[] = {{.at_cm = 0, .mm = 300}, {.at_cm = 1030, .mm = 300}};
  bucking_Defect knots = {.kind = bucking_DefectKind_knot, .from_cm = 0, .to_cm = 1030, .size = 60};
  bucking_Trunk trunk = {.length_cm = 1030, .diameters = {diameters, 2, 0}, .defects = {&knots, 1, 0}};
  bucking_Saw saw = {.grid_cm = 1, .kerf_cm = 1};

  // Huber's list was added first, so its Fichte B is grade 0 and its Fichte C is grade 1.
  bucking_Quota quota = {.mill = mills[0], .grade = {true, 1}, .unit = bucking_QuotaUnit_logs, .amount = 0};
  bucking_QuotaPlanOrRefusal answer = bucking_Market_best_plan_within(
    &market, &trunk, &saw, (bucking_IntSlice){mills, 3}, (bucking_QuotaSlice){&quota, 1});
  if (answer.kind != bucking_QuotaPlanOrRefusal_ok) return 1;

  printf("%lld used, %zu logs, %lld of %lld cents\n", (long long)answer.ok.used.data[0],
    answer.ok.plan.logs.size, (long long)answer.ok.plan.value_cents,
    (long long)answer.ok.value_without_quotas_cents);  // 0 used, 3 logs, 4084 of 6212 cents
  bucking_drop_QuotaPlan(&answer.ok);
  bucking_drop_Market(&market);
}
```

### When the search is too large
A search may take 3 billion steps. Trying one log against one amount is a step, and storing a number counts as 32, so the limit comes to a few seconds and about 800 MB. Past it, the call is refused with `bucking_Refusal_search_too_large`, and never gives a lesser plan. The count doesn't depend on the machine, so the same input always gets the same answer.

Only a quota that the best plan so far has broken is added to the search. So there's no such refusal if the plan without quotas keeps them all, and a quota that no plan could break takes no steps.

These times are for the demo's lists, a grid of 1 cm, and trunks up to 30 m long and 80 cm thick.
| Quotas | Answer | Longest time seen |
|-|-|-|
| One in liters with one in logs | A plan within 2 s | 0.5 s, and under 0.1 s for a usual trunk |
| Three in logs | A plan within 2 s | 0.1 s |
| Any other 50 or fewer | A plan or a refusal within 10 s and 1 GB | 2.4 s, with under 700 MB |

What reaches the limit is nearly always two or more tight quotas in liters, since their amounts multiply. After such a refusal, you can:
- Use a coarser grid, as the demo does. One of 10 cm takes about a tenth of the steps.
- Leave a mill whose contract is nearly filled out of `buyers` for this trunk.
- Give an order in logs instead of liters, or keep the trunk until there's a new contract.

## What's proved
These hold for every text that's given as a price list. src/list_rules.stet defines the format, and each mistake.
- A list is accepted just when it has no mistake. One that's refused leaves the market as it was, and the refusal gives a line number and a mistake that the list really has there.
- A list that doesn't end with a line end is never accepted. If that's its only mistake, it's refused for that at its last line, and otherwise for one of the others.
- A list has the same lines, with the same numbers, whether they end with LF, CR LF or CR.
- An accepted list gives the mill and its grades the names, limits, allowances, lengths and prices that were written, and no others. Grades and lengths keep their order.
- No two grades in a list have the same name, and no grade has two prices for the same length and thickness.

These hold for every plan, with quotas or without. src/rules.stet and src/trunk.stet define their terms.
- Logs, saw cuts and waste lie end to end, and add up exactly to the trunk's length. A saw cut parts any two pieces of wood. Each cut is beside a log, and none is wider than the saw.
- The trunk has no diameter that's more than twice the one just before it.
- Every log goes to one of the buyers, and meets its grade's limits along its whole length, including its allowance and any wood that's left on. A knot counts over its given stretch, and for half its diameter each way from that stretch's middle.
- Each log has the price that its grade gives for its sold length and its middle diameter. Its volume follows the formula in NOTES.md to the nearest liter, its value is right to the nearest cent, and the total is the sum of the values.
- No other plan is worth more, if it has the same grid, saw and buyers and keeps the same quotas. Ties are settled as NOTES.md says.
- No log is shorter than its sold length and its allowance, or longer than those and the overlength together. It runs on to one cut below the next log, or to the tip, just when the overlength and its limits allow that. Otherwise nothing is left on it.
- An overlength from 0 to 50 never changes which logs are sold, where they begin, what they fetch or how much of a quota they use. Nor does it change whether or why a call is refused.

These hold for any quotas. src/quota.stet says which are valid.
- No plan goes over a quota, and the use that it reports is exact. That counts the logs from every list with the same mill name, and for a grade, those of every grade with the same name in them.
- The value without quotas is that of `best_plan`'s answer, and is never less than the plan's.

These hold for refusals.
- `best_plan` refuses just when a measurement, the saw or a buyer's number is invalid, and it names a mistake that's really there. A diameter that's more than twice the one before it is named only if nothing else is wrong, and is the first such from the butt.
- `best_plan_within` refuses the same input for the same reason, except that a bad quota is reported before such a diameter. Otherwise it refuses for a bad quota just when there is one, and names a quota and a mistake that it really has.
- Its only other refusal is that the search is too large, and that never comes if the plan without quotas keeps them all. If that plan breaks a quota, it isn't proved that you get a plan, and with several tight quotas you may not (see When the search is too large).

No price list, measurement or quota makes the library panic, and adding a list and planning always end.

The proofs stop at the values that `Market`'s functions return. Apart from what's said above, they don't say which mistake is reported if there are several, how long a call takes, or how much memory it needs (see What can end the process).

## What's only tested
- The messages of `explain_price_list` and `explain_refusal`, including the numbers in them. A test has each one word for word.
- That a list with several mistakes is refused for the same one, whichever line ends it has.
- That the keywords are spelled as they are above, and that a trunk's measurements have the ranges in NOTES.md. The proofs take those from the code.
- The times in the table for quotas, and that its first two rows always get a plan. test/c/quota_speed.c tries about a hundred trunks. The memory was measured by hand.
- That the quotas' order, a repeated quota and one that no plan could break make no difference to whether a search is too large.
- That the overlength is checked straight after the kerf, and is 0 if it's left out.
- That this page's two programs and its other example of quotas run as shown.
- The C interface and the demo, including memory, threads, the largest trunk, and that it lets any measurement through to be checked.

The tests also make up mills and small trunks, write the mills' lists as text, and compare every log with a model that tries every plan, with quotas and without, and with overlengths from 0 to 3 cm.

## What can end the process
Running out of memory does, and so does giving `explain_price_list` or `explain_refusal` a value that the library couldn't have made. To carry on instead, compile dist/c/bucking_rt.c too, and make the call like this:
```c
if (bucking_TRY(NULL, plan = bucking_Market_best_plan(&market, &trunk, &saw, buyers)) != bucking_RETURNED) …
```
Keep the `NULL`. With a heap in its place, freeing the plan in the usual way crashes. A call that stops leaks what it had allocated, and if it was adding a list, that market can't be used or freed again.
