// Tests the library as C sees it: its failures, its memory, threads and the largest trunk.
#include <pthread.h>
#include <stdio.h>
#include <stdlib.h>
#include <string.h>

#include "bucking.h"

#define EXPECT(condition) \
  ((condition) ? (void)0 : (fprintf(stderr, "line %d: %s\n", __LINE__, #condition), exit(1)))

#define NO_LIMITS "thinnest 0 cm\nthickest any\nknots any\nrot any\nbend any\nallowance 0 cm\n"

// A sound trunk that's as thick at the tip as at the butt. It's a macro so that its diameters last
// as long as the block that it's used in.
#define CYLINDER(cm, mm) \
  ((bucking_Trunk){.length_cm = (cm), .diameters = {(bucking_Diameter[]){{0, (mm)}, {(cm), (mm)}}, 2, 0}})

static const char usual_list[] = "mill Huber\ngrade B\n" NO_LIMITS "middle 0+\nlength 400 cm 100\n";
static const bucking_Saw saw = {.grid_cm = 1, .kerf_cm = 1};
static const int64_t first_mill[] = {0};
static const bucking_IntSlice buyers = {first_mill, 1};

static bucking_IntOrBadPriceList add(bucking_Market *market, const char *text) {
  return bucking_Market_add_price_list(market, (bucking_Bytes){(const uint8_t *)text, strlen(text)});
}

static bucking_Market market_of(const char *text) {
  bucking_Market market;
  bucking_Market_new(&market);
  EXPECT(add(&market, text).kind == bucking_IntOrBadPriceList_ok);
  return market;
}

static bool says(bucking_Text text, const char *expected) {
  bool is_same = text.size == strlen(expected) && memcmp(text.data, expected, text.size) == 0;
  bucking_drop_Text(&text);
  return is_same;
}

static bucking_PlanOrRefusal plan_cylinder(const bucking_Market *market, int64_t cm, int64_t mm) {
  bucking_Trunk trunk = CYLINDER(cm, mm);
  return bucking_Market_best_plan(market, &trunk, &saw, buyers);
}

// Checks that the pieces make up the trunk, frees the plan and returns its value.
static int64_t value_of(bucking_PlanOrRefusal plan, int64_t length_cm) {
  EXPECT(plan.kind == bucking_PlanOrRefusal_ok);
  int64_t at_cm = 0, value_cents = plan.ok.value_cents;
  for (size_t i = 0; i < plan.ok.pieces.size; i++) {
    EXPECT(plan.ok.pieces.data[i].from_cm == at_cm);
    at_cm = plan.ok.pieces.data[i].to_cm;
  }
  EXPECT(at_cm == length_cm);
  bucking_drop_Plan(&plan.ok);
  return value_cents;
}

static void mistakes_come_back_as_failures(void) {
  bucking_Market market = market_of(usual_list);

  bucking_IntOrBadPriceList latin1 = add(&market, "\nmill S\xe4ge");
  EXPECT(latin1.kind == bucking_IntOrBadPriceList_failed && latin1.failed.line == 2);
  EXPECT(says(bucking_explain_price_list(&latin1.failed), "line 2: the text must be saved as UTF-8"));
  EXPECT(!bucking_Market_mill_name(&market, 1).is_some);
  EXPECT(!bucking_Market_grade_name(&market, INT64_MIN).is_some);

  bucking_PlanOrRefusal endless = plan_cylinder(&market, INT64_MAX, 300);
  EXPECT(endless.kind == bucking_PlanOrRefusal_failed);
  EXPECT(endless.failed.kind == bucking_Refusal_bad_trunk);
  EXPECT(endless.failed.bad_trunk.kind == bucking_BadTrunk_length_out_of_range);

  bucking_PlanOrRefusal negative = plan_cylinder(&market, 900, -300);
  EXPECT(negative.kind == bucking_PlanOrRefusal_failed);
  EXPECT(says(bucking_explain_refusal(&negative.failed), "diameter 1 must be from 0 to 20000 mm"));

  // The market still works. These are two logs of 283 liters.
  EXPECT(value_of(plan_cylinder(&market, 900, 300), 900) == 2 * 2830);
  bucking_drop_Market(&market);
}

static void a_defect_of_no_known_kind_is_refused(void) {
  bucking_Market market = market_of(usual_list);
  bucking_Defect defects[] = {{bucking_DefectKind_bend, 0, 50, 5}, {0, 100, 105, 5}};
  bucking_Trunk trunk = CYLINDER(900, 300);
  trunk.defects = (bucking_DefectList){defects, 2, 0};

  // The last would be rot if it were cut down to a byte.
  static const int kinds[] = {3, -1, 257};
  for (size_t i = 0; i < sizeof kinds / sizeof kinds[0]; i++) {
    defects[1].kind = kinds[i];
    bucking_PlanOrRefusal plan = bucking_Market_best_plan(&market, &trunk, &saw, buyers);
    EXPECT(plan.kind == bucking_PlanOrRefusal_failed);
    EXPECT(says(bucking_explain_refusal(&plan.failed), "defect 2 must be a knot, rot or bend"));
  }
  bucking_drop_Market(&market);
}

// The proofs begin after the C interface, which ends the process if a value doesn't fit its type in
// Stet. So whatever is in the caller's records, it has to get past that and be answered.
static void any_byte_of_the_input_gives_a_plan_or_a_refusal(void) {
  bucking_Market market = market_of(usual_list);
  struct {
    int64_t length_cm, buyer;
    bucking_Diameter ends[2];
    bucking_Defect defect;
    bucking_Saw saw;
  } input = {500, 0, {{0, 300}, {500, 250}}, {bucking_DefectKind_rot, 0, 50, 5}, {10, 1, 50}};

  for (uint8_t *byte = (uint8_t *)&input; byte < (uint8_t *)(&input + 1); byte++) {
    uint8_t original = *byte;
    for (int value = 0; value <= UINT8_MAX; value++) {
      *byte = (uint8_t)value;
      bucking_Trunk trunk = {input.length_cm, {input.ends, 2, 0}, {&input.defect, 1, 0}};
      bucking_PlanOrRefusal plan =
        bucking_Market_best_plan(&market, &trunk, &input.saw, (bucking_IntSlice){&input.buyer, 1});
      if (value == original || plan.kind == bucking_PlanOrRefusal_ok) {
        value_of(plan, input.length_cm);
      } else {
        EXPECT(!says(bucking_explain_refusal(&plan.failed), ""));
      }
    }
    *byte = original;
  }
  bucking_drop_Market(&market);
}

static bucking_QuotaPlanOrRefusal plan_within(
  const bucking_Market *market, int64_t cm, int64_t mm, const bucking_Quota *quotas, size_t count) {
  bucking_Trunk trunk = CYLINDER(cm, mm);
  return bucking_Market_best_plan_within(
    market, &trunk, &saw, buyers, (bucking_QuotaSlice){quotas, count});
}

// Frees the answer, and returns how much it uses of its first quota.
static int64_t use_of(bucking_QuotaPlanOrRefusal answer) {
  EXPECT(answer.kind == bucking_QuotaPlanOrRefusal_ok && answer.ok.used.size > 0);
  int64_t used = answer.ok.used.data[0];
  bucking_drop_QuotaPlan(&answer.ok);
  return used;
}

static void a_quota_is_kept_or_refused(void) {
  bucking_Market market = market_of(usual_list);
  bucking_Quota quotas[] = {
    {.mill = 0, .unit = bucking_QuotaUnit_liters, .amount = 565},
    {.mill = 0, .unit = bucking_QuotaUnit_logs, .amount = INT64_MAX},
  };
  EXPECT(use_of(plan_within(&market, 900, 300, quotas, 2)) == 283);

  // The last would be logs if it were cut down to a byte.
  static const int units[] = {2, -1, 257};
  for (size_t i = 0; i < sizeof units / sizeof units[0]; i++) {
    quotas[1].unit = units[i];
    bucking_QuotaPlanOrRefusal answer = plan_within(&market, 900, 300, quotas, 2);
    EXPECT(answer.kind == bucking_QuotaPlanOrRefusal_failed);
    EXPECT(says(bucking_explain_refusal(&answer.failed), "quota 2 must be in liters or in logs"));
  }

  bucking_QuotaPlanOrRefusal unlimited = plan_within(&market, 900, 300, NULL, 0);
  EXPECT(unlimited.kind == bucking_QuotaPlanOrRefusal_ok && unlimited.ok.used.size == 0);
  EXPECT(unlimited.ok.plan.value_cents == 2 * 2830);
  bucking_drop_QuotaPlan(&unlimited.ok);
  bucking_drop_Market(&market);
}

static void any_byte_of_a_quotas_numbers_gives_a_plan_or_a_refusal(void) {
  bucking_Market market = market_of(usual_list);
  int64_t numbers[] = {0, 0, 400, bucking_QuotaUnit_liters, 300};
  for (uint8_t *byte = (uint8_t *)numbers; byte < (uint8_t *)(&numbers + 1); byte++) {
    uint8_t original = *byte;
    for (int value = 0; value <= UINT8_MAX; value++) {
      *byte = (uint8_t)value;
      bucking_Quota quota = {numbers[0], {true, numbers[1]}, {true, numbers[2]}, numbers[3], numbers[4]};
      bucking_QuotaPlanOrRefusal answer = plan_within(&market, 801, 300, &quota, 1);
      if (value == original || answer.kind == bucking_QuotaPlanOrRefusal_ok) {
        EXPECT(use_of(answer) <= quota.amount);
      } else {
        EXPECT(answer.failed.kind == bucking_Refusal_bad_quota);
        EXPECT(!says(bucking_explain_refusal(&answer.failed), ""));
      }
    }
    *byte = original;
  }
  bucking_drop_Market(&market);
}

// The sanitizer would report any of the search's memory that a refusal left behind.
static void the_largest_trunk_is_planned_by_logs_but_not_by_liters(void) {
  bucking_Market market = market_of(usual_list);
  bucking_Quota quota = {.mill = 0, .unit = bucking_QuotaUnit_logs, .amount = 20};
  EXPECT(use_of(plan_within(&market, 20000, 20000, &quota, 1)) == 20);

  quota = (bucking_Quota){.mill = 0, .unit = bucking_QuotaUnit_liters, .amount = 30000000};
  bucking_QuotaPlanOrRefusal answer = plan_within(&market, 20000, 20000, &quota, 1);
  EXPECT(answer.kind == bucking_QuotaPlanOrRefusal_failed);
  EXPECT(answer.failed.kind == bucking_Refusal_search_too_large);
  bucking_drop_Market(&market);
}

// Returns where the last log ends, or -1 if the overlength is refused.
static int64_t last_end(const bucking_Market *market, int64_t cm, bucking_Saw with) {
  bucking_Trunk trunk = CYLINDER(cm, 300);
  bucking_PlanOrRefusal plan = bucking_Market_best_plan(market, &trunk, &with, buyers);
  if (plan.kind == bucking_PlanOrRefusal_failed) {
    EXPECT(plan.failed.kind == bucking_Refusal_overlength_out_of_range);
    return -1;
  }

  int64_t end_cm = plan.ok.logs.data[plan.ok.logs.size - 1].to_cm;
  EXPECT(value_of(plan, cm) == (cm + 1) / 401 * 2830);
  return end_cm;
}

static void an_overlength_is_left_on_only_if_its_set(void) {
  bucking_Market market = market_of(usual_list);
  EXPECT(last_end(&market, 401, saw) == 400);

  bucking_Saw longer = {.grid_cm = 1, .kerf_cm = 1, .overlength_cm = 50};
  EXPECT(last_end(&market, 450, longer) == 450 && last_end(&market, 451, longer) == 400);
  longer.overlength_cm = 51;
  EXPECT(last_end(&market, 450, longer) == -1);
  bucking_drop_Market(&market);
}

// This has the most wood that could be left on: 50 cm of every 51 in the largest trunk.
static void every_log_of_the_largest_trunk_runs_on(void) {
  bucking_Market market = market_of("mill Discs\ngrade A\n" NO_LIMITS "middle 0+\nlength 1 cm 100\n");
  bucking_Trunk trunk = CYLINDER(20000, 20000);
  bucking_Saw coarse = {.grid_cm = 51, .kerf_cm = 0, .overlength_cm = 50};
  bucking_PlanOrRefusal plan = bucking_Market_best_plan(&market, &trunk, &coarse, buyers);
  EXPECT(plan.kind == bucking_PlanOrRefusal_ok);
  EXPECT(plan.ok.logs.size == 393 && plan.ok.pieces.size == 393 + 392);
  EXPECT(value_of(plan, 20000) == 393 * 31420);
  bucking_drop_Market(&market);
}

static bool is_out_of_memory = false;
static void *allocate(size_t size) { return is_out_of_memory ? NULL : malloc(size); }
static void *allocate_zeros(size_t size) { return is_out_of_memory ? NULL : calloc(1, size); }
static const bucking_Allocator allocator = {allocate, allocate_zeros, realloc, free};

// This follows README.md: with NULL for the heap, the market survives, and a plan is freed as usual.
static void planning_carries_on_after_memory_runs_out(void) {
  bucking_Market market = market_of(usual_list);
  bucking_PlanOrRefusal plan;

  is_out_of_memory = true;
  EXPECT(bucking_TRY(NULL, plan = plan_cylinder(&market, 900, 300)) == bucking_OUT_OF_MEMORY);
  is_out_of_memory = false;
  EXPECT(bucking_TRY(NULL, plan = plan_cylinder(&market, 900, 300)) == bucking_RETURNED);
  EXPECT(value_of(plan, 900) == 2 * 2830);
  bucking_drop_Market(&market);
}

static void *plan_many(void *market) {
  for (int64_t cm = 1; cm < 2000; cm += 7) {
    EXPECT(value_of(plan_cylinder(market, cm, 300), cm) == (cm + 1) / 401 * 2830);
    bucking_Quota one_log = {.mill = 0, .unit = bucking_QuotaUnit_logs, .amount = 1};
    EXPECT(use_of(plan_within(market, cm, 300, &one_log, 1)) == (cm >= 400));
  }
  return NULL;
}

static void threads_share_a_market(void) {
  bucking_Market market = market_of(usual_list);
  pthread_t threads[4];
  for (int i = 0; i < 4; i++) EXPECT(pthread_create(&threads[i], NULL, plan_many, &market) == 0);
  for (int i = 0; i < 4; i++) EXPECT(pthread_join(threads[i], NULL) == 0);
  bucking_drop_Market(&market);
}

// It's measured at every centimeter and has a defect in each, and a thousand lengths are on offer.
static void the_largest_trunk_sells_whole_at_the_highest_price(void) {
  enum { LENGTH_CM = 20000 };
  static char list[40000] = "mill Giant\ngrade A\n" NO_LIMITS "middle 0+\n";
  for (int cm = 20; cm <= LENGTH_CM; cm += 20) {
    sprintf(list + strlen(list), "length %d cm 1000000\n", cm);
  }

  static bucking_Diameter diameters[LENGTH_CM + 1];
  static bucking_Defect defects[LENGTH_CM];
  for (int cm = 0; cm <= LENGTH_CM; cm++) diameters[cm] = (bucking_Diameter){cm, 20000};
  for (int cm = 0; cm < LENGTH_CM; cm++) {
    defects[cm] = (bucking_Defect){.kind = cm % 3, .from_cm = cm, .to_cm = LENGTH_CM, .size = 100};
  }

  bucking_Market market = market_of(list);
  bucking_Trunk trunk = {
    .length_cm = LENGTH_CM,
    .diameters = {diameters, LENGTH_CM + 1, 0},
    .defects = {defects, LENGTH_CM, 0},
  };
  bucking_PlanOrRefusal plan = bucking_Market_best_plan(&market, &trunk, &saw, buyers);
  EXPECT(value_of(plan, LENGTH_CM) == INT64_C(62831853) * 100000);
  bucking_drop_Market(&market);
}

int main(void) {
  bucking_use_allocator(&allocator);
  mistakes_come_back_as_failures();
  any_byte_of_the_input_gives_a_plan_or_a_refusal();
  a_defect_of_no_known_kind_is_refused();
  a_quota_is_kept_or_refused();
  any_byte_of_a_quotas_numbers_gives_a_plan_or_a_refusal();
  the_largest_trunk_is_planned_by_logs_but_not_by_liters();
  an_overlength_is_left_on_only_if_its_set();
  every_log_of_the_largest_trunk_runs_on();
  planning_carries_on_after_memory_runs_out();
  threads_share_a_market();
  the_largest_trunk_sells_whole_at_the_highest_price();
}
