// Tests the built library from C, on a highway of real size, and checks its answers from scratch.

#include "resurfacing.h"

#include <assert.h>
#include <math.h>
#include <pthread.h>
#include <stdatomic.h>
#include <stdio.h>
#include <stdlib.h>
#include <string.h>
#include <sys/time.h>
#include <time.h>

// The highway is 100 km long, with a section every 5 m and a stretch every 500 m.
enum { section_count = 20001, spacing = 5000, spans_per_stretch = 100, stretch_count = 200 };
enum { point_count = 9, crown = 4, strip_width = 1800 };

typedef struct {
  resurfacing_Point points[section_count][point_count];
  resurfacing_Section sections[section_count];
  resurfacing_Range slopes[point_count - 1];
  int64_t boundaries[stretch_count - 1];
  resurfacing_Road road;
} Highway;

static const resurfacing_Materials materials = {
    .millings = {.density = 2350, .truck_payload = 20000},
    .leveling = {.density = 2380, .truck_payload = 22000},
    .surface = {.density = 2420, .truck_payload = 24000},
};

// The height of the crown when the road was new.
static double hills(double section) { return 300000 + 15000 * sin(section / 100.0); }

// The road has bumps everywhere, a sunken patch in each stretch, and a bridge every 5 km.
static Highway *worn_highway(void) {
  Highway *highway = calloc(1, sizeof *highway);
  assert(highway);
  for (int strip = 0; strip < crown; strip++) {
    highway->slopes[strip] = (resurfacing_Range){.least = 200, .most = 300};
    highway->slopes[crown + strip] = (resurfacing_Range){.least = -300, .most = -200};
  }
  for (int at = 1; at < stretch_count; at++) highway->boundaries[at - 1] = at * spans_per_stretch;

  uint32_t seed = 1;
  for (int at = 0; at < section_count; at++) {
    bool is_joint = at % 1000 == 498 || at % 1000 == 506;
    for (int point = 0; point < point_count; point++) {
      seed = seed * 1664525 + 1013904223;
      int wear = (int)(seed >> 16) % 25 + (at % 100 == 50 ? 120 : 0);
      int64_t as_built = llround(hills(at)) - abs(point - crown) * 45;
      highway->points[at][point] = (resurfacing_Point){
          .offset = (point - crown) * strip_width,
          .height = as_built - wear,
          .fixed_height = {.is_some = is_joint, .value = as_built},
      };
    }

    highway->sections[at] = (resurfacing_Section){
        .station = (int64_t)at * spacing,
        .points = {.data = highway->points[at], .size = point_count},
        .slopes = {.data = highway->slopes, .size = point_count - 1},
        .grinding = {.least = 5, .most = 60},
    };
  }

  highway->road = (resurfacing_Road){
      .sections = {.data = highway->sections, .size = section_count},
      .layers = {.surface = {.least = 40, .most = 50},
                 .leveling = {.least = 50, .most = 70},
                 .max_leveling_layers = 3},
      .smoothness = {.trend_length = 150000, .grade_tolerance = 10},
  };
  return highway;
}

static resurfacing_StretchListOrBadInput estimate(const Highway *highway) {
  resurfacing_IntSlice boundaries = {.data = highway->boundaries, .size = stretch_count - 1};
  return resurfacing_estimate(&highway->road, boundaries, &materials);
}

static bool is_in(resurfacing_Range range, int64_t value) {
  return range.least <= value && value <= range.most;
}

static void check_section(const Highway *highway, int at, resurfacing_TreatmentList depths) {
  const resurfacing_Section *section = &highway->sections[at];
  const resurfacing_LayerLimits *layers = &highway->road.layers;
  bool is_tied = (at == 0 && highway->road.is_start_tied) ||
                 (at == section_count - 1 && highway->road.is_end_tied);
  assert(depths.size == point_count);
  for (int point = 0; point < point_count; point++) {
    resurfacing_Treatment work = depths.data[point];
    resurfacing_Point old = section->points.data[point];
    int64_t height = old.height - work.grinding + work.surface;
    for (size_t layer = 0; layer < work.leveling.size; layer++) {
      assert(is_in(layers->leveling, work.leveling.data[layer]));
      height += work.leveling.data[layer];
    }

    assert(height == work.new_height);
    assert(!old.fixed_height.is_some || height == old.fixed_height.value);
    assert(!is_tied || height == old.height);
    assert(is_in(section->grinding, work.grinding) && is_in(layers->surface, work.surface));

    // These are in 10,000ths of a mm.
    int64_t least = 0, most = 0;
    for (int left = point - 1; left >= 0; left--) {
      least += section->slopes.data[left].least * strip_width;
      most += section->slopes.data[left].most * strip_width;
      int64_t rise = 10000 * (height - depths.data[left].new_height);
      assert(least - 10000 < rise && rise < most + 10000);
    }
  }
}

static void check_amount(resurfacing_Amount amount, int64_t cubic_mm, resurfacing_Material of) {
  assert(amount.kilograms == (cubic_mm * of.density + 999999999) / 1000000000);
  assert(amount.truckloads == (amount.kilograms + of.truck_payload - 1) / of.truck_payload);
}

// Gives each point the patch of road around it, which is another way to the same volumes.
static void check_quantities(const resurfacing_Work *work) {
  int64_t millings = 0, leveling[3] = {0}, surface = 0;
  assert(work->quantities.leveling.size <= 3);
  for (int at = 0; at <= spans_per_stretch; at++) {
    for (int point = 0; point < point_count; point++) {
      int64_t area = spacing * strip_width;
      if (at == 0 || at == spans_per_stretch) area /= 2;
      if (point == 0 || point == point_count - 1) area /= 2;

      resurfacing_Treatment depths = work->depths.data[at].data[point];
      millings += area * depths.grinding;
      surface += area * depths.surface;
      assert(depths.leveling.size <= work->quantities.leveling.size);
      for (size_t layer = 0; layer < depths.leveling.size; layer++) {
        leveling[layer] += area * depths.leveling.data[layer];
      }
    }
  }

  check_amount(work->quantities.millings, millings, materials.millings);
  check_amount(work->quantities.surface, surface, materials.surface);
  for (size_t layer = 0; layer < work->quantities.leveling.size; layer++) {
    check_amount(work->quantities.leveling.data[layer], leveling[layer], materials.leveling);
  }
}

// The old surface jumps by as much as 144 mm in a span. The new one is allowed the tolerance's 5 mm
// from the grade that the road was built with, and 3 mm for what the wear does to the trend.
static void check_smoothness(int at, resurfacing_TreatmentList before,
                             resurfacing_TreatmentList after) {
  for (int point = 0; point < point_count; point++) {
    int64_t rise = after.data[point].new_height - before.data[point].new_height;
    assert(fabs(rise - (hills(at) - hills(at - 1))) <= 8);
  }
}

// Checks an estimate in which the stretches from `first_bad` up to `end_bad` are in conflict.
static void check_estimate(const Highway *highway, int first_bad, int end_bad) {
  resurfacing_StretchListOrBadInput result = estimate(highway);
  assert(result.kind == resurfacing_StretchListOrBadInput_ok && result.ok.size == stretch_count);
  for (int index = 0; index < stretch_count; index++) {
    const resurfacing_Stretch *stretch = &result.ok.data[index];
    int first = index * spans_per_stretch;
    assert(stretch->first_section == first && stretch->last_section == first + spans_per_stretch);

    bool is_bad = first_bad <= index && index < end_bad;
    assert((stretch->outcome.kind == resurfacing_Outcome_in_conflict) == is_bad);
    if (is_bad) continue;

    resurfacing_TreatmentListList depths = stretch->outcome.itemized.depths;
    assert(depths.size == spans_per_stretch + 1);
    for (int at = 0; at <= spans_per_stretch; at++) {
      check_section(highway, first + at, depths.data[at]);
      if (at > 0) check_smoothness(first + at, depths.data[at - 1], depths.data[at]);
    }
    check_quantities(&stretch->outcome.itemized);
  }

  resurfacing_drop_StretchList(&result.ok);
}

static void every_stretch_keeps_the_rules(Highway *highway) { check_estimate(highway, 0, 0); }

static void a_mistyped_height_costs_one_stretch(Highway *highway) {
  highway->points[12345][2].height += 1000;
  check_estimate(highway, 123, 124);
}

static void a_sudden_change_of_slope_costs_one_stretch(Highway *highway) {
  resurfacing_Range slopes[point_count - 1];
  memcpy(slopes, highway->slopes, sizeof slopes);
  slopes[0] = (resurfacing_Range){.least = 365, .most = 400};
  highway->sections[19920].slopes.data = slopes;
  check_estimate(highway, 199, 200);

  // With this much room to climb, a search over the whole highway would take minutes to give up.
  highway->road.layers.leveling.most = 1000;
  highway->road.layers.max_leveling_layers = 100;
  check_estimate(highway, 199, 200);
}

static void limits_that_are_too_tight_cost_every_stretch(Highway *highway) {
  highway->road.layers.max_leveling_layers = 0;
  for (int at = 0; at < section_count; at++) highway->sections[at].grinding.most = 5;
  check_estimate(highway, 0, stretch_count);
}

// Replaces the survey with 4001 sections that are `gap` mm apart, with light wear and no bridges.
// Each slope may be `slack` from the 2.5% that the road was built with.
static void survey_closely(Highway *highway, int gap, int slack) {
  highway->road.sections.size = 4001;
  for (int strip = 0; strip < point_count - 1; strip++) {
    int slope = strip < crown ? 250 : -250;
    highway->slopes[strip] = (resurfacing_Range){.least = slope - slack, .most = slope + slack};
  }

  uint32_t seed = 1;
  for (size_t at = 0; at < highway->road.sections.size; at++) {
    highway->sections[at].station = (int64_t)at * gap;
    for (int point = 0; point < point_count; point++) {
      seed = seed * 1664525 + 1013904223;
      int64_t as_built = llround(hills((double)at * gap / spacing)) - abs(point - crown) * 45;
      highway->points[at][point].height = as_built - (int)(seed >> 16) % 12;
      highway->points[at][point].fixed_height.is_some = false;
    }
  }
}

// Estimates the road as one stretch, and returns the kind of its outcome. That should take a few
// seconds at most, so SIGPROF ends the tests if it takes 15 s of CPU time.
static int outcome_in_time(const Highway *highway) {
  setitimer(ITIMER_PROF, &(struct itimerval){.it_value.tv_sec = 15}, NULL);
  resurfacing_StretchListOrBadInput result =
      resurfacing_estimate(&highway->road, (resurfacing_IntSlice){0}, &materials);
  setitimer(ITIMER_PROF, &(struct itimerval){0}, NULL);

  assert(result.kind == resurfacing_StretchListOrBadInput_ok && result.ok.size == 1);
  int kind = result.ok.data[0].outcome.kind;
  resurfacing_drop_StretchList(&result.ok);
  return kind;
}

// Finds the spots, with the same limit on time as an estimate has.
static resurfacing_SpotList spots_in_time(const Highway *highway) {
  setitimer(ITIMER_PROF, &(struct itimerval){.it_value.tv_sec = 15}, NULL);
  resurfacing_SpotListOrBadInput result = resurfacing_trouble_spots(&highway->road);
  setitimer(ITIMER_PROF, &(struct itimerval){0}, NULL);

  assert(result.kind == resurfacing_SpotListOrBadInput_ok);
  return result.ok;
}

static void a_trend_that_cuts_through_the_hills_is_refused_in_time(Highway *highway) {
  survey_closely(highway, 1000, 50);
  highway->road.smoothness = (resurfacing_Smoothness){.trend_length = 500000, .grade_tolerance = 0};
  assert(outcome_in_time(highway) == resurfacing_Outcome_in_conflict);

  // This is just 0.4 mm a span, but it adds up to enough.
  highway->road.smoothness.grade_tolerance = 4;
  assert(outcome_in_time(highway) == resurfacing_Outcome_itemized);
}

static void slopes_that_are_too_tight_are_refused_in_time(Highway *highway) {
  survey_closely(highway, 250, 5);
  highway->road.smoothness = (resurfacing_Smoothness){.trend_length = 50000, .grade_tolerance = 0};
  highway->road.layers.max_leveling_layers = 100;
  assert(outcome_in_time(highway) == resurfacing_Outcome_in_conflict);

  highway->road.smoothness.grade_tolerance = 10;
  assert(outcome_in_time(highway) == resurfacing_Outcome_itemized);
}

static void any_mix_of_tight_and_loose_limits_is_answered_in_time(Highway *highway) {
  for (int mix = 0; mix < 48; mix++) {
    int gap = mix & 1 ? 1000 : 250, slack = (int[]){0, 5, 50}[mix / 16];
    survey_closely(highway, gap, slack);
    highway->road.smoothness.trend_length = gap * (mix & 2 ? 500 : 20);
    highway->road.smoothness.grade_tolerance = mix & 4 ? 10 : 0;
    highway->road.layers.max_leveling_layers = mix & 8 ? 100 : 3;
    bool is_itemized = outcome_in_time(highway) == resurfacing_Outcome_itemized;
    resurfacing_SpotList spots = spots_in_time(highway);
    assert(is_itemized == (spots.size == 0));
    resurfacing_drop_SpotList(&spots);
  }
}

// This is README.md's way to apply a remedy. Each section needs slopes of its own.
static void apply(resurfacing_Road *road, resurfacing_Remedy remedy) {
  road->layers.max_leveling_layers += remedy.layers;
  road->smoothness.grade_tolerance += remedy.tolerance;
  for (int64_t at = remedy.first_section; at <= remedy.last_section; at++) {
    resurfacing_Section *section = &road->sections.data[at];
    section->grinding.most += remedy.grinding;
    if (section->grinding.most > 1000) section->grinding.most = 1000;
    for (size_t strip = 0; strip < section->slopes.size; strip++) {
      resurfacing_Range *slope = &section->slopes.data[strip];
      slope->least -= remedy.slopes;
      slope->most += remedy.slopes;
      if (slope->least < -10000) slope->least = -10000;
      if (slope->most > 10000) slope->most = 10000;
    }
  }
}

static void give_each_section_its_slopes(Highway *highway) {
  static resurfacing_Range slopes[section_count][point_count - 1];
  for (int at = 0; at < section_count; at++) {
    memcpy(slopes[at], highway->slopes, sizeof highway->slopes);
    highway->sections[at].slopes.data = slopes[at];
  }
}

// The old surface is too worn to drain, so neither end can be tied within the usual slopes.
static void worn_ends_are_tied_in_once_their_slopes_are_widened(Highway *highway) {
  highway->road.is_start_tied = highway->road.is_end_tied = true;
  give_each_section_its_slopes(highway);
  resurfacing_SpotList spots = spots_in_time(highway);
  assert(spots.size == 2);
  assert(spots.data[0].first_section == 0 && spots.data[1].last_section == section_count - 1);
  for (size_t at = 0; at < spots.size; at++) {
    resurfacing_RemedyList remedies = spots.data[at].remedies;
    assert(remedies.size == 1 && remedies.data[0].kind == resurfacing_RemedyKind_slopes);
  }

  apply(&highway->road, spots.data[0].remedies.data[0]);
  check_estimate(highway, stretch_count - 1, stretch_count);
  apply(&highway->road, spots.data[1].remedies.data[0]);
  check_estimate(highway, 0, 0);
  resurfacing_drop_SpotList(&spots);
}

// Fixes a section `lift` mm above the height that it was built at.
static void add_joint(Highway *highway, int at, int lift) {
  for (int point = 0; point < point_count; point++) {
    highway->points[at][point].fixed_height.is_some = true;
    highway->points[at][point].fixed_height.value += lift;
  }
}

// The tests below put trouble in each kilometer, away from the bridges and the sunken patches.
enum { spot_count = 100 };
static int trouble_at(size_t kilometer) { return 200 * (int)kilometer + 20; }

static resurfacing_SpotList spot_in_each_kilometer(const Highway *highway, size_t remedy_count) {
  resurfacing_SpotList spots = spots_in_time(highway);
  assert(spots.size == spot_count);
  for (size_t at = 0; at < spot_count; at++) {
    const resurfacing_Spot *spot = &spots.data[at];
    assert(spot->first_section <= trouble_at(at) && trouble_at(at) <= spot->last_section);
    assert(spot->remedies.size == remedy_count);
  }

  return spots;
}

// Checks that each spot has one remedy of this kind, and that those leave every stretch itemized.
static void check_local_remedies(Highway *highway, resurfacing_RemedyKind kind) {
  resurfacing_SpotList spots = spot_in_each_kilometer(highway, 1);
  give_each_section_its_slopes(highway);
  for (size_t at = 0; at < spot_count; at++) {
    assert(spots.data[at].remedies.data[0].kind == kind);
    apply(&highway->road, spots.data[at].remedies.data[0]);
  }

  resurfacing_drop_SpotList(&spots);
  assert(outcome_in_time(highway) == resurfacing_Outcome_itemized);
}

static void low_joints_are_cleared_by_grinding(Highway *highway) {
  for (int at = 0; at < spot_count; at++) add_joint(highway, trouble_at(at), -80);
  check_local_remedies(highway, resurfacing_RemedyKind_grinding);
}

static void low_and_tilted_joints_are_cleared_by_grinding_and_slopes(Highway *highway) {
  for (int at = 0; at < spot_count; at++) {
    add_joint(highway, trouble_at(at), -80);
    highway->points[trouble_at(at)][0].fixed_height.value += 40;
  }

  check_local_remedies(highway, resurfacing_RemedyKind_grinding_and_slopes);
}

static void steps_between_joints_are_cleared_by_tolerance(Highway *highway) {
  for (int at = 0; at < spot_count; at++) {
    add_joint(highway, trouble_at(at), 0);
    add_joint(highway, trouble_at(at) + 1, 200);
  }

  resurfacing_SpotList spots = spot_in_each_kilometer(highway, 1);
  resurfacing_Remedy largest = {0};
  for (size_t at = 0; at < spot_count; at++) {
    resurfacing_Remedy remedy = spots.data[at].remedies.data[0];
    assert(remedy.kind == resurfacing_RemedyKind_tolerance);
    if (remedy.tolerance > largest.tolerance) largest = remedy;
  }

  resurfacing_drop_SpotList(&spots);
  apply(&highway->road, largest);
  assert(outcome_in_time(highway) == resurfacing_Outcome_itemized);
}

static void spots_that_nothing_clears_are_listed_in_time(Highway *highway) {
  for (int at = 0; at < spot_count; at++) add_joint(highway, trouble_at(at), -2000);
  resurfacing_SpotList spots = spot_in_each_kilometer(highway, 0);
  resurfacing_drop_SpotList(&spots);
}

// No count of layers helps here, and with 100 of them that's slow to find out.
static void sudden_changes_of_slope_get_their_remedies_in_time(Highway *highway) {
  resurfacing_Range tilted[point_count - 1];
  for (int strip = 0; strip < point_count - 1; strip++) {
    resurfacing_Range usual = highway->slopes[strip];
    tilted[strip] = (resurfacing_Range){.least = usual.least + 115, .most = usual.most + 115};
  }

  for (int at = 0; at < spot_count; at++) highway->sections[trouble_at(at)].slopes.data = tilted;
  resurfacing_SpotList spots = spot_in_each_kilometer(highway, 2);
  resurfacing_drop_SpotList(&spots);
}

// Replaces the survey with one of 5 km, with a section every 250 mm and a point every 300 mm. Every
// 500 m there's a curve, whose slope limits bank it faster than the tolerance allows.
static void survey_banked_curves(Highway *highway) {
  enum { scanned_count = 25 };
  static resurfacing_Point points[section_count][scanned_count];
  static resurfacing_Range slopes[section_count][scanned_count - 1];
  for (int at = 0; at < section_count; at++) {
    double meters = at % 2000 / 4.0;
    double banked = fmax(0, fmin(1, fmin(meters - 100, 400 - meters) / 60));
    int64_t slope = (int64_t)floor(-200 + 500 * banked + 0.5);
    for (int point = 0; point < scanned_count; point++) {
      int64_t offset = 300 * point - 3600;
      int64_t height = llround(50000 + at * 2.5 + offset * 0.02 * (banked - 1));
      points[at][point] = (resurfacing_Point){.offset = offset, .height = height};
      if (point > 0) slopes[at][point - 1] = (resurfacing_Range){slope - 30, slope + 30};
    }

    highway->sections[at] = (resurfacing_Section){
        .station = (int64_t)at * 250,
        .points = {.data = points[at], .size = scanned_count},
        .slopes = {.data = slopes[at], .size = scanned_count - 1},
        .grinding = {.least = 0, .most = 80},
    };
  }

  highway->road.layers = (resurfacing_LayerLimits){.surface = {.least = 40, .most = 60},
                                                   .leveling = {.least = 20, .most = 80},
                                                   .max_leveling_layers = 3};
  highway->road.smoothness.trend_length = 50000;
}

static void closely_surveyed_banked_curves_get_their_spots_in_time(Highway *highway) {
  survey_banked_curves(highway);
  assert(outcome_in_time(highway) == resurfacing_Outcome_in_conflict);
  resurfacing_SpotList spots = spots_in_time(highway);
  assert(spots.size == 20);
  for (int at = 0; at < 20; at++) {
    int64_t half_banked = at / 2 * 2000 + (at % 2 == 0 ? 520 : 1480);
    assert(spots.data[at].first_section < half_banked && half_banked < spots.data[at].last_section);
    assert(spots.data[at].remedies.size > 0);
  }

  resurfacing_drop_SpotList(&spots);
}

static void bad_input_is_reported(Highway *highway) {
  highway->points[7][3].height = INT64_MIN;
  resurfacing_StretchListOrBadInput result = estimate(highway);
  assert(result.kind == resurfacing_StretchListOrBadInput_failed);
  assert(result.failed.kind == resurfacing_BadInput_height);
  assert(result.failed.height.section == 7 && result.failed.height.index == 3);

  resurfacing_SpotListOrBadInput spots = resurfacing_trouble_spots(&highway->road);
  assert(spots.kind == resurfacing_SpotListOrBadInput_failed);
  assert(spots.failed.kind == resurfacing_BadInput_height);
  assert(spots.failed.height.section == 7 && spots.failed.height.index == 3);

  const char *expected = "sections[7].points[3]: heights must be within 10000000 mm of 0";
  resurfacing_Text message = resurfacing_BadInput_message(&result.failed);
  assert(message.size == strlen(expected) && memcmp(message.data, expected, message.size) == 0);
  resurfacing_drop_Text(&message);

  highway->road = (resurfacing_Road){0};
  result = estimate(highway);
  assert(result.kind == resurfacing_StretchListOrBadInput_failed);
  assert(result.failed.kind == resurfacing_BadInput_too_few_sections);
}

static void *estimate_on_thread(void *highway) {
  check_estimate(highway, 0, 0);
  resurfacing_SpotListOrBadInput spots = resurfacing_trouble_spots(&((Highway *)highway)->road);
  assert(spots.kind == resurfacing_SpotListOrBadInput_ok && spots.ok.size == 0);
  resurfacing_drop_SpotList(&spots.ok);
  return NULL;
}

static void threads_can_share_a_survey(Highway *highway) {
  pthread_t threads[3];
  for (int at = 0; at < 3; at++) {
    if (pthread_create(&threads[at], NULL, estimate_on_thread, highway) != 0) abort();
  }
  for (int at = 0; at < 3; at++) pthread_join(threads[at], NULL);
}

// The library's blocks are counted, to show that dropping a result frees everything.
static atomic_long blocks_made, blocks_freed;

static void *allocate(size_t size) {
  blocks_made++;
  return malloc(size);
}

static void *allocate_zeros(size_t size) {
  blocks_made++;
  return calloc(1, size);
}

static void release(void *block) {
  blocks_freed++;
  free(block);
}

static void run(const char *name, void (*test)(Highway *)) {
  Highway *highway = worn_highway();
  clock_t start = clock();
  test(highway);
  assert(blocks_made > 0 && blocks_freed == blocks_made);
  printf("%s: passed in %.2f s\n", name, (double)(clock() - start) / CLOCKS_PER_SEC);
  free(highway);
}

#define RUN(test) run(#test, test)

int main(void) {
  static const resurfacing_Allocator counting = {allocate, allocate_zeros, realloc, release};
  resurfacing_use_allocator(&counting);

  RUN(every_stretch_keeps_the_rules);
  RUN(a_mistyped_height_costs_one_stretch);
  RUN(a_sudden_change_of_slope_costs_one_stretch);
  RUN(limits_that_are_too_tight_cost_every_stretch);
  RUN(a_trend_that_cuts_through_the_hills_is_refused_in_time);
  RUN(slopes_that_are_too_tight_are_refused_in_time);
  RUN(any_mix_of_tight_and_loose_limits_is_answered_in_time);
  RUN(worn_ends_are_tied_in_once_their_slopes_are_widened);
  RUN(low_joints_are_cleared_by_grinding);
  RUN(low_and_tilted_joints_are_cleared_by_grinding_and_slopes);
  RUN(steps_between_joints_are_cleared_by_tolerance);
  RUN(spots_that_nothing_clears_are_listed_in_time);
  RUN(sudden_changes_of_slope_get_their_remedies_in_time);
  RUN(closely_surveyed_banked_curves_get_their_spots_in_time);
  RUN(bad_input_is_reported);
  RUN(threads_can_share_a_survey);
}
