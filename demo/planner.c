// A small planning program. It keeps the inventory and the contracts, and asks the library where
// to cut each trunk. Run it in the project's folder.
#include <inttypes.h>
#include <stdio.h>
#include <stdlib.h>

#include "bucking.h"

#define COUNT(array) (sizeof(array) / sizeof(array)[0])
// A capacity of 0 tells the library that the memory is ours.
#define LIST(array) {.data = array, .size = COUNT(array), .capacity = 0}

// A mill may have logs up to the volume in its contract.
typedef struct {
  const char *price_list;
  int64_t agreed_liters, delivered_liters;
} Contract;

// The market numbers its mills in the order of this table.
static Contract contracts[] = {
  {.price_list = "demo/price_lists/huber.txt", .agreed_liters = 50000},
  {.price_list = "demo/price_lists/gruber.txt", .agreed_liters = 800},
  {.price_list = "demo/price_lists/moser.txt", .agreed_liters = 20000},
};

static bucking_Diameter stout[] = {{0, 560}, {130, 500}, {1000, 400}, {1800, 260}, {2400, 110}};
static bucking_Defect crown[] = {
  {.kind = bucking_DefectKind_knot, .from_cm = 700, .to_cm = 1600, .size = 30},
  {.kind = bucking_DefectKind_knot, .from_cm = 1600, .to_cm = 2400, .size = 55},
};

static bucking_Diameter slender[] = {{0, 380}, {130, 340}, {1000, 250}, {1900, 90}};
static bucking_Defect rotten_and_crooked[] = {
  {.kind = bucking_DefectKind_rot, .from_cm = 0, .to_cm = 80, .size = 45},
  {.kind = bucking_DefectKind_rot, .from_cm = 80, .to_cm = 290, .size = 15},
  {.kind = bucking_DefectKind_bend, .from_cm = 900, .to_cm = 1050, .size = 25},
};

// The third is the first one's twin, but by then too little is left of Gruber's contract.
static const bucking_Trunk inventory[] = {
  {.length_cm = 2400, .diameters = LIST(stout), .defects = LIST(crown)},
  {.length_cm = 1900, .diameters = LIST(slender), .defects = LIST(rotten_and_crooked)},
  {.length_cm = 2400, .diameters = LIST(stout), .defects = LIST(crown)},
};

// The first is the usual grid. Each of the others is tried if the search is too large on the one
// before it, which can happen when several contracts are nearly filled.
static const int64_t grids_cm[] = {1, 10, 20, 50, 100};

static void stop(const char *subject, bucking_Text reason) {
  fprintf(stderr, "%s: %.*s\n", subject, (int)reason.size, reason.data);
  bucking_drop_Text(&reason);
  exit(1);
}

static void add_price_list(bucking_Market *market, const char *path) {
  FILE *file = fopen(path, "rb");
  long size = file && fseek(file, 0, SEEK_END) == 0 ? ftell(file) : -1;
  uint8_t *text = size >= 0 && fseek(file, 0, SEEK_SET) == 0 ? malloc((size_t)size + 1) : NULL;
  if (!text || fread(text, 1, (size_t)size, file) != (size_t)size) {
    perror(path);
    exit(1);
  }
  fclose(file);

  bucking_IntOrBadPriceList mill =
    bucking_Market_add_price_list(market, (bucking_Bytes){text, (size_t)size});
  free(text);
  if (mill.kind == bucking_IntOrBadPriceList_failed) {
    stop(path, bucking_explain_price_list(&mill.failed));
  }
}

static void print_euros(int64_t cents) {
  printf("%4" PRId64 ".%02" PRId64 " EUR", cents / 100, cents % 100);
}

static void print_sale(const bucking_Market *market, const bucking_Log *log) {
  bucking_Str mill = bucking_Market_mill_name(market, log->mill).value;
  bucking_Str grade = bucking_Market_grade_name(market, log->grade).value;
  printf("log %3" PRId64 " cm x %2" PRId64 " cm ", log->sold_length_cm, log->middle_cm);
  print_euros(log->value_cents);
  printf("  %.*s, %.*s\n", (int)mill.size, mill.data, (int)grade.size, grade.data);
}

static void print_plan(const bucking_Market *market, const bucking_Plan *plan) {
  const bucking_Log *next_log = plan->logs.data;
  for (size_t i = 0; i < plan->pieces.size; i++) {
    bucking_Piece piece = plan->pieces.data[i];
    printf("  %4" PRId64 " to %4" PRId64 "  ", piece.from_cm, piece.to_cm);
    if (piece.kind == bucking_PieceKind_log) print_sale(market, next_log++);
    else puts(piece.kind == bucking_PieceKind_saw_cut ? "cut" : "waste");
  }
}

// Returns false if the search is too large. Each quota is what's left of a contract.
static bool plan_trunk(
  const bucking_Market *market, const bucking_Trunk *trunk, int64_t grid_cm, bucking_QuotaPlan *plan) {
  int64_t buyers[COUNT(contracts)];
  bucking_Quota quotas[COUNT(contracts)];
  for (size_t mill = 0; mill < COUNT(contracts); mill++) {
    buyers[mill] = (int64_t)mill;
    quotas[mill] = (bucking_Quota){
      .mill = (int64_t)mill,
      .unit = bucking_QuotaUnit_liters,
      .amount = contracts[mill].agreed_liters - contracts[mill].delivered_liters,
    };
  }

  bucking_Saw saw = {.grid_cm = grid_cm, .kerf_cm = 1};
  bucking_QuotaPlanOrRefusal answer = bucking_Market_best_plan_within(market, trunk, &saw,
    (bucking_IntSlice){buyers, COUNT(buyers)}, (bucking_QuotaSlice){quotas, COUNT(quotas)});
  if (answer.kind == bucking_QuotaPlanOrRefusal_failed) {
    if (answer.failed.kind == bucking_Refusal_search_too_large) return false;
    stop("no plan", bucking_explain_refusal(&answer.failed));
  }
  *plan = answer.ok;
  return true;
}

static void cut_trunk(const bucking_Market *market, size_t index) {
  bucking_QuotaPlan answer;
  size_t grid = 0;
  while (!plan_trunk(market, &inventory[index], grids_cm[grid], &answer)) {
    if (grid + 1 == COUNT(grids_cm)) {
      printf("Trunk %zu: left uncut, since the search is too large even on a grid of %" PRId64 " cm\n",
        index + 1, grids_cm[grid]);
      return;
    }
    grid++;
  }

  printf("Trunk %zu:", index + 1);
  print_euros(answer.plan.value_cents);
  printf(", and the quotas cost");
  print_euros(answer.value_without_quotas_cents - answer.plan.value_cents);
  putchar('\n');
  if (grid > 0) {
    printf("  The search was too large, so this plan is on a grid of %" PRId64 " cm.\n", grids_cm[grid]);
  }
  print_plan(market, &answer.plan);

  for (size_t mill = 0; mill < COUNT(contracts); mill++) {
    contracts[mill].delivered_liters += answer.used.data[mill];
  }
  bucking_drop_QuotaPlan(&answer);
}

static void print_contract(const bucking_Market *market, size_t mill) {
  bucking_Str name = bucking_Market_mill_name(market, (int64_t)mill).value;
  printf("%.*s has had %" PRId64 " of %" PRId64 " liters\n", (int)name.size, name.data,
    contracts[mill].delivered_liters, contracts[mill].agreed_liters);
}

int main(void) {
  bucking_Market market;
  bucking_Market_new(&market);
  for (size_t i = 0; i < COUNT(contracts); i++) add_price_list(&market, contracts[i].price_list);
  for (size_t i = 0; i < COUNT(inventory); i++) cut_trunk(&market, i);
  for (size_t i = 0; i < COUNT(contracts); i++) print_contract(&market, i);
  bucking_drop_Market(&market);
}
