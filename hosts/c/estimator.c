// A small estimating program. It keeps the survey and the prices, and asks the library for the
// quantities, and for what would clear each conflict.

#include "resurfacing.h"

#include <inttypes.h>
#include <stdio.h>

#define COUNT(array) (sizeof(array) / sizeof *(array))
#define LIST(array) {.data = (array), .size = COUNT(array), .capacity = 0}

enum { point_count = 3, spacing = 20000, half_width = 3650 };

// The old heights of the left edge, the crown and the right edge, in mm, every 20 m.
static const struct {
  int64_t heights[point_count];
  bool is_bridge_joint;
} survey[] = {
    {{52010, 52100, 52007}, false},
    {{52212, 52298, 52205}, false},
    {{52387, 52486, 52404}, false},
    {{52459, 52605, 52549}, false},  // The left edge has sunk over a culvert.
    {{52791, 52891, 52811}, false},
    {{53011, 53103, 53008}, false},
    {{53230, 53328, 53226}, false},  // Frost has heaved the road.
    {{53413, 53501, 53406}, false},
    {{53609, 53700, 53609}, true},
    {{53809, 53900, 53809}, true},
    {{54003, 54096, 54002}, false},
    {{54212, 54302, 54209}, false},
    {{54464, 54500, 54461}, true},  // This bridge is too flat to drain.
};

// Prices are in cents a tonne, and cents a load.
enum { grinding_price = 900, leveling_price = 8200, surface_price = 10400, truck_price = 14000 };

// Prints a line of the bill, and returns its cost in cents.
static int64_t print_item(const char *name, resurfacing_Amount amount, int64_t price) {
  int64_t cents = (amount.kilograms * price + 500) / 1000 + amount.truckloads * truck_price;
  printf("  %-11s %8.3f t  loads: %2" PRId64 "  $%9.2f\n", name, amount.kilograms / 1000.0,
         amount.truckloads, cents / 100.0);
  return cents;
}

static int64_t print_bill(const resurfacing_Quantities *quantities) {
  int64_t cents = print_item("grinding", quantities->millings, grinding_price);
  for (size_t layer = 0; layer < quantities->leveling.size; layer++) {
    char name[32];
    snprintf(name, sizeof name, "leveling %zu", layer + 1);
    cents += print_item(name, quantities->leveling.data[layer], leveling_price);
  }

  return cents + print_item("surface", quantities->surface, surface_price);
}

static int64_t meters(int64_t section) { return section * spacing / 1000; }

// Prints each point's grinding and layers, as in "-12+50+40".
static void print_depths(const resurfacing_Stretch *stretch) {
  resurfacing_TreatmentListList depths = stretch->outcome.itemized.depths;
  for (size_t section = 0; section < depths.size; section++) {
    printf("  %3" PRId64 " m:", meters(stretch->first_section + (int64_t)section));
    for (size_t point = 0; point < depths.data[section].size; point++) {
      const resurfacing_Treatment *work = &depths.data[section].data[point];
      printf("  -%" PRId64, work->grinding);
      for (size_t layer = 0; layer < work->leveling.size; layer++) {
        printf("+%" PRId64, work->leveling.data[layer]);
      }
      printf("+%" PRId64, work->surface);
    }
    putchar('\n');
  }
}

static void print_remedy(const resurfacing_Remedy *remedy) {
  switch (remedy->kind) {
    case resurfacing_RemedyKind_grinding:
      printf("  grind up to %" PRId64 " mm deeper", remedy->grinding);
      break;
    case resurfacing_RemedyKind_slopes:
      printf("  widen the slope limits by %.2f%% each way", remedy->slopes / 100.0);
      break;
    case resurfacing_RemedyKind_layers:
      printf("  allow %" PRId64 " more leveling layer%s on the whole road\n", remedy->layers,
             remedy->layers == 1 ? "" : "s");
      return;
    case resurfacing_RemedyKind_tolerance:
      printf("  raise the grade tolerance by %.2f%% on the whole road\n",
             remedy->tolerance / 100.0);
      return;
    case resurfacing_RemedyKind_grinding_and_slopes:
      printf("  grind up to %" PRId64 " mm deeper and widen the slope limits by %.2f%% each way",
             remedy->grinding, remedy->slopes / 100.0);
      break;
  }

  printf(" from %" PRId64 " to %" PRId64 " m\n", meters(remedy->first_section),
         meters(remedy->last_section));
}

static void print_spot(const resurfacing_Spot *spot) {
  printf("Trouble spot from %" PRId64 " to %" PRId64 " m, %s\n", meters(spot->first_section),
         meters(spot->last_section),
         spot->remedies.size == 0   ? "with no remedy"
         : spot->remedies.size == 1 ? "with this remedy:"
                                    : "with a choice of remedies:");
  for (size_t at = 0; at < spot->remedies.size; at++) print_remedy(&spot->remedies.data[at]);
}

static void print_estimate(resurfacing_StretchList stretches, resurfacing_SpotList spots) {
  int64_t cents = 0;
  size_t priced = 0;
  for (size_t at = 0; at < stretches.size; at++) {
    const resurfacing_Stretch *stretch = &stretches.data[at];
    printf("%" PRId64 " to %" PRId64 " m\n", meters(stretch->first_section),
           meters(stretch->last_section));

    if (stretch->outcome.kind == resurfacing_Outcome_itemized) {
      print_depths(stretch);
      cents += print_bill(&stretch->outcome.itemized.quantities);
      priced++;
      continue;
    }

    resurfacing_ConflictList conflicts = stretch->outcome.in_conflict;
    for (size_t each = 0; each < conflicts.size; each++) {
      printf("  no quantity: the limits conflict from %" PRId64 " to %" PRId64 " m\n",
             meters(conflicts.data[each].first_section), meters(conflicts.data[each].last_section));
    }
  }

  for (size_t at = 0; at < spots.size; at++) print_spot(&spots.data[at]);
  printf("$%.2f for %zu of %zu stretches\n", cents / 100.0, priced, stretches.size);
  if (priced < stretches.size) {
    puts("Resolve the conflicts and estimate again: the other quantities may change.");
  }
}

static int refuse(const resurfacing_BadInput *problem) {
  resurfacing_Text message = resurfacing_BadInput_message(problem);
  fprintf(stderr, "%.*s\n", (int)message.size, message.data);
  resurfacing_drop_Text(&message);
  return 1;
}

int main(void) {
  // The new surface falls by 2% to 3% from the crown to each edge.
  resurfacing_Range slopes[] = {{.least = 200, .most = 300}, {.least = -300, .most = -200}};
  resurfacing_Point points[COUNT(survey)][point_count];
  resurfacing_Section sections[COUNT(survey)];
  for (size_t at = 0; at < COUNT(survey); at++) {
    for (int point = 0; point < point_count; point++) {
      int64_t height = survey[at].heights[point];
      points[at][point] = (resurfacing_Point){
          .offset = (point - 1) * half_width,
          .height = height,
          .fixed_height = {.is_some = survey[at].is_bridge_joint, .value = height},
      };
    }

    sections[at] = (resurfacing_Section){
        .station = (int64_t)at * spacing,
        .points = LIST(points[at]),
        .slopes = LIST(slopes),
        .grinding = {.least = 0, .most = 50},
    };
  }

  resurfacing_Road road = {
      .sections = LIST(sections),
      .layers = {.surface = {.least = 40, .most = 55},
                 .leveling = {.least = 40, .most = 80},
                 .max_leveling_layers = 3},
      .smoothness = {.trend_length = 200000, .grade_tolerance = 10},
      .is_start_tied = true,  // The job begins flush with the old pavement.
  };
  resurfacing_Materials materials = {
      .millings = {.density = 2350, .truck_payload = 20000},
      .leveling = {.density = 2380, .truck_payload = 24000},
      .surface = {.density = 2420, .truck_payload = 24000},
  };
  int64_t boundaries[] = {5, 9};

  resurfacing_StretchListOrBadInput result = resurfacing_estimate(
      &road, (resurfacing_IntSlice){.data = boundaries, .size = COUNT(boundaries)}, &materials);
  if (result.kind == resurfacing_StretchListOrBadInput_failed) return refuse(&result.failed);

  resurfacing_SpotListOrBadInput spots = resurfacing_trouble_spots(&road);
  if (spots.kind == resurfacing_SpotListOrBadInput_failed) return refuse(&spots.failed);

  print_estimate(result.ok, spots.ok);
  resurfacing_drop_SpotList(&spots.ok);
  resurfacing_drop_StretchList(&result.ok);
}
