// The demo, with a library that says which grid it's asked for, and that refuses the first and the
// third trunk on any grid that's finer than FINEST_CM.
#include <stdio.h>
#include <stdlib.h>

#include "bucking.h"

static bucking_QuotaPlanOrRefusal plan_or_refuse(const bucking_Market *market,
  const bucking_Trunk *trunk, const bucking_Saw *saw, bucking_IntSlice buyers,
  bucking_QuotaSlice quotas) {
  printf("(tried %d)\n", (int)saw->grid_cm);
  if (trunk->length_cm != 2400 || saw->grid_cm >= atoi(getenv("FINEST_CM"))) {
    return bucking_Market_best_plan_within(market, trunk, saw, buyers, quotas);
  }

  bucking_Refusal refusal = {.kind = bucking_Refusal_search_too_large};
  return (bucking_QuotaPlanOrRefusal){.kind = bucking_QuotaPlanOrRefusal_failed, .failed = refusal};
}

#define bucking_Market_best_plan_within plan_or_refuse
#include "../../demo/planner.c"
