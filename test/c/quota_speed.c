// Plans long, thick trunks under tight quotas with the demo's lists, and checks the times that
// README.md promises. Run it in the project's folder.
#include <stdio.h>
#include <stdlib.h>
#include <time.h>

#include "bucking.h"

#define EXPECT(condition) \
  ((condition) ? (void)0 : (fprintf(stderr, "line %d: %s\n", __LINE__, #condition), exit(1)))

enum { LENGTH_CM = 3000, HUBER = 0, GRUBER, MOSER, MAX_QUOTAS = 50 };
enum { LITERS = bucking_QuotaUnit_liters, LOGS = bucking_QuotaUnit_logs };

// Every row of the demo's lists.
static const struct { int mill, grade, length_cm; } rows[] = {
  {HUBER, 0, 400}, {HUBER, 0, 500}, {HUBER, 1, 400}, {HUBER, 1, 500}, {GRUBER, 2, 300},
  {GRUBER, 2, 500}, {MOSER, 3, 240}, {MOSER, 3, 360}, {MOSER, 4, 200},
};

static bucking_Market market;
static bucking_Diameter diameters[LENGTH_CM + 1];
static bucking_Trunk trunk = {.length_cm = LENGTH_CM, .diameters = {diameters, 0, 0}};

static void add_price_list(const char *path) {
  static uint8_t text[4096];
  FILE *file = fopen(path, "rb");
  EXPECT(file);
  bucking_Bytes list = {text, fread(text, 1, sizeof text, file)};
  EXPECT(feof(file) && fclose(file) == 0);
  EXPECT(bucking_Market_add_price_list(&market, list).kind == bucking_IntOrBadPriceList_ok);
}

// This gives the same numbers on every machine, which rand() doesn't.
static uint64_t seed;
static int64_t below(int64_t limit) {
  seed = seed * 6364136223846793005u + 1442695040888963407u;
  return (int64_t)(seed >> 33) % limit;
}

// The trunk tapers evenly if it's measured just at its ends. Otherwise it swells and shrinks, so it
// offers every diameter everywhere, which is the hardest case. No diameter is more than twice the
// one before it, since that's refused.
static void draw_trunk(int thinnest_mm, int thickest_mm, int step_cm) {
  trunk.diameters.size = 0;
  for (int at_cm = 0; at_cm <= LENGTH_CM; at_cm += step_cm) {
    int64_t mm = thinnest_mm + below(thickest_mm - thinnest_mm + 1);
    if (step_cm == LENGTH_CM) mm = at_cm == 0 ? thickest_mm : thinnest_mm;
    int64_t most_mm = at_cm == 0 ? thickest_mm : 2 * diameters[trunk.diameters.size - 1].mm;
    if (mm > most_mm) mm = most_mm;
    diameters[trunk.diameters.size++] = (bucking_Diameter){at_cm, mm};
  }
}

// The amount is up to what the whole trunk could deliver.
static bucking_Quota draw_quota(int unit) {
  int64_t row = below(9), names = below(8);
  return (bucking_Quota){
    .mill = rows[row].mill,
    .grade = {names == 0 || names == 1, rows[row].grade},
    .sold_length_cm = {names == 1 || names == 2, rows[row].length_cm},
    .unit = unit,
    .amount = unit == LITERS ? below(12000) : below(LENGTH_CM / rows[row].length_cm),
  };
}

// Returns false if the search was too large. It counts the processor's time, since the machine may
// be busy with other tests.
static bool is_planned(const bucking_Quota *quotas, size_t count, int limit_s) {
  static const int64_t buyers[] = {HUBER, GRUBER, MOSER};
  static const bucking_Saw saw = {.grid_cm = 1, .kerf_cm = 1};
  clock_t start = clock();
  bucking_QuotaPlanOrRefusal answer = bucking_Market_best_plan_within(
    &market, &trunk, &saw, (bucking_IntSlice){buyers, 3}, (bucking_QuotaSlice){quotas, count});
  EXPECT(clock() - start < limit_s * CLOCKS_PER_SEC);

  if (answer.kind == bucking_QuotaPlanOrRefusal_failed) {
    EXPECT(answer.failed.kind == bucking_Refusal_search_too_large);
    return false;
  }

  for (size_t i = 0; i < count; i++) EXPECT(answer.ok.used.data[i] <= quotas[i].amount);
  bucking_drop_QuotaPlan(&answer.ok);
  return true;
}

static void drawn_trunks_and_quotas_are_answered_in_time(void) {
  static const int thinnest_mm[] = {80, 160, 250, 350, 500}, thickest_mm[] = {550, 700, 800};
  static const int steps_cm[] = {1, 3, 10, 30, 100, LENGTH_CM, LENGTH_CM};

  // These take every combination of the three.
  for (int i = 0; i < 5 * 3 * 7; i++) {
    draw_trunk(thinnest_mm[i % 5], thickest_mm[i % 3], steps_cm[i % 7]);
    bucking_Quota quotas[MAX_QUOTAS];
    for (int q = 0; q < MAX_QUOTAS; q++) quotas[q] = draw_quota(q % 4 == 0 ? LITERS : LOGS);
    EXPECT(is_planned(quotas, 2, 2));
    EXPECT(is_planned(quotas + 1, 3, 2));
    if (i % 4 == 0) is_planned(quotas, MAX_QUOTAS, 10);
  }
}

// A table is largest with about half of what the trunk could deliver, and many ways to count logs.
static void the_largest_tables_for_liters_with_logs_are_in_time(void) {
  draw_trunk(350, 700, 1);
  for (int mill = GRUBER; mill <= MOSER; mill++) {
    bucking_Quota quotas[] = {
      {.mill = mill, .unit = LITERS, .amount = 5000},
      {.mill = MOSER, .sold_length_cm = {true, 360}, .unit = LOGS, .amount = 2},
    };
    EXPECT(is_planned(quotas, 2, 2));
  }

  draw_trunk(350, 800, 1);
  bucking_Quota quotas[] = {
    {.mill = GRUBER, .unit = LITERS, .amount = 6500},
    {.mill = GRUBER, .sold_length_cm = {true, 500}, .unit = LOGS, .amount = 2},
  };
  EXPECT(is_planned(quotas, 2, 2));
}

static void three_tight_contracts_are_refused_in_time(void) {
  draw_trunk(350, 550, 1);
  bucking_Quota quotas[3];
  for (int mill = HUBER; mill <= MOSER; mill++) {
    quotas[mill] = (bucking_Quota){.mill = mill, .unit = LITERS, .amount = 2000};
  }
  EXPECT(!is_planned(quotas, 3, 10));
}

int main(void) {
  bucking_Market_new(&market);
  add_price_list("demo/price_lists/huber.txt");
  add_price_list("demo/price_lists/gruber.txt");
  add_price_list("demo/price_lists/moser.txt");
  drawn_trunks_and_quotas_are_answered_in_time();
  the_largest_tables_for_liters_with_logs_are_in_time();
  three_tight_contracts_are_refused_in_time();
  bucking_drop_Market(&market);
}
