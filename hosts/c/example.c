#include "resurfacing.h"

#include <inttypes.h>
#include <stdio.h>

static void print_amount(const char *name, resurfacing_Amount amount) {
  printf("%s: %" PRId64 " kg, loads: %" PRId64 "\n", name, amount.kilograms, amount.truckloads);
}

int main(void) {
  resurfacing_Point points[3][2] = {
      {{.offset = 0, .height = 1000}, {.offset = 4000, .height = 920}},
      {{.offset = 0, .height = 1000}, {.offset = 4000, .height = 830}},  // This edge has sunk.
      {{.offset = 0, .height = 1000}, {.offset = 4000, .height = 920}},
  };
  resurfacing_Range slope = {.least = -300, .most = -200};  // It has to fall by 2% to 3%.
  resurfacing_Section sections[3];
  for (int at = 0; at < 3; at++) {
    sections[at] = (resurfacing_Section){
        .station = at * 30000,
        .points = {.data = points[at], .size = 2},
        .slopes = {.data = &slope, .size = 1},
        .grinding = {.least = 0, .most = 20},
    };
  }

  resurfacing_Road road = {
      .sections = {.data = sections, .size = 3},
      .layers = {.surface = {.least = 40, .most = 60},
                 .leveling = {.least = 20, .most = 80},
                 .max_leveling_layers = 3},
      .smoothness = {.trend_length = 150000, .grade_tolerance = 20},
  };
  resurfacing_Material asphalt = {.density = 2500, .truck_payload = 20000};
  resurfacing_Materials materials = {.millings = asphalt, .leveling = asphalt, .surface = asphalt};
  resurfacing_IntSlice no_boundaries = {0};

  resurfacing_StretchListOrBadInput result = resurfacing_estimate(&road, no_boundaries, &materials);
  if (result.kind == resurfacing_StretchListOrBadInput_failed) {
    resurfacing_Text message = resurfacing_BadInput_message(&result.failed);
    fprintf(stderr, "%.*s\n", (int)message.size, message.data);
    resurfacing_drop_Text(&message);
    return 1;
  }

  const resurfacing_Outcome *outcome = &result.ok.data[0].outcome;
  if (outcome->kind == resurfacing_Outcome_itemized) {
    const resurfacing_Quantities *quantities = &outcome->itemized.quantities;
    print_amount("millings", quantities->millings);
    for (size_t layer = 0; layer < quantities->leveling.size; layer++) {
      print_amount("leveling", quantities->leveling.data[layer]);
    }
    print_amount("surface", quantities->surface);
  } else {
    puts("The limits conflict.");
  }

  resurfacing_drop_StretchList(&result.ok);
}
