# Road resurfacing quantities

Before bidding on a worn road, a paving contractor needs to know how much to grind off and how much asphalt to lay. This library works that out for an estimating program that's written in C.

You give it a survey, and your limits on drainage, smoothness, grinding and layers. It fits a smooth new surface over the road, and itemizes the grinding, asphalt layers and truckloads for each stretch. Of all the surfaces that keep your limits, it picks the one with the least asphalt, and then the least grinding. Where your limits conflict, it tells you the least change that would clear them. Your program keeps the surveys and the prices.

The library is written in Stet, whose compiler [proves](#whats-proved) that every stretch with a quantity keeps your limits. Smoothness is measured against the old road's *trend*, which is its hills and dips without its bumps. Finding that trend is [only tested](#whats-only-tested).

## Estimate a road

This program, which is also in [hosts/c/example.c](hosts/c/example.c), estimates a lane that's 60 m long and 4 m wide, as one stretch. Lengths are whole millimeters, and slopes are hundredths of a percent, so 250 is 2.5%.

```c
#include "resurfacing.h"

#include <inttypes.h>
#include <stdio.h>

static void print_amount(const char *name, resurfacing_Amount amount) {
  printf("%s: %" PRId64 " kg, loads: %" PRId64 "\n", name, amount.kilograms, amount.truckloads);
}

int main(void) {
  resurfacing_Point points[3][2] = {
      {{.offset = 0, .height = 1000}, {.offset = 4000, .height = 920}},
      {{.offset = 0, .height = 1000}, {.offset = 4000, .height = 830}},  // This edge has sunk.
      {{.offset = 0, .height = 1000}, {.offset = 4000, .height = 920}},
  };
  resurfacing_Range slope = {.least = -300, .most = -200};  // It has to fall by 2% to 3%.
  resurfacing_Section sections[3];
  for (int at = 0; at < 3; at++) {
    sections[at] = (resurfacing_Section){
        .station = at * 30000,
        .points = {.data = points[at], .size = 2},
        .slopes = {.data = &slope, .size = 1},
        .grinding = {.least = 0, .most = 20},
    };
  }

  resurfacing_Road road = {
      .sections = {.data = sections, .size = 3},
      .layers = {.surface = {.least = 40, .most = 60},
                 .leveling = {.least = 20, .most = 80},
                 .max_leveling_layers = 3},
      .smoothness = {.trend_length = 150000, .grade_tolerance = 20},
  };
  resurfacing_Material asphalt = {.density = 2500, .truck_payload = 20000};
  resurfacing_Materials materials = {.millings = asphalt, .leveling = asphalt, .surface = asphalt};
  resurfacing_IntSlice no_boundaries = {0};

  resurfacing_StretchListOrBadInput result = resurfacing_estimate(&road, no_boundaries, &materials);
  if (result.kind == resurfacing_StretchListOrBadInput_failed) {
    resurfacing_Text message = resurfacing_BadInput_message(&result.failed);
    fprintf(stderr, "%.*s\n", (int)message.size, message.data);
    resurfacing_drop_Text(&message);
    return 1;
  }

  const resurfacing_Outcome *outcome = &result.ok.data[0].outcome;
  if (outcome->kind == resurfacing_Outcome_itemized) {
    const resurfacing_Quantities *quantities = &outcome->itemized.quantities;
    print_amount("millings", quantities->millings);
    for (size_t layer = 0; layer < quantities->leveling.size; layer++) {
      print_amount("leveling", quantities->leveling.data[layer]);
    }
    print_amount("surface", quantities->surface);
  } else {
    puts("The limits conflict.");
  }

  resurfacing_drop_StretchList(&result.ok);
}
```

To build the library and run the program, give these commands in this folder:

```sh
stet release --lib c resurfacing.stet -o dist/c
cc -O2 -iquote dist/c hosts/c/example.c dist/c/libresurfacing.a -pthread -o dist/example
dist/example
```

It prints the *millings*, which are what's ground off, then the *leveling* layer that fills the sunken edge, and then the *surface* layer that covers the whole lane:

```text
millings: 3000 kg, loads: 1
leveling: 4500 kg, loads: 1
surface: 24000 kg, loads: 2
```

The header, dist/c/resurfacing.h, describes every struct. `stet release` proves the claims and runs the tests before it builds, and its header lists the claims as proved. `stet build` takes the same arguments and is quicker, but it skips the proofs, so its header says "not proved".

For a fuller caller, see the demo in [hosts/c/estimator.c](hosts/c/estimator.c), which is built in the same way. It prices a short road with a tied start, a sunken edge and two bridges, and prints [this bill](hosts/c/estimator.txt).

### What you pass

The call takes a road, the boundaries between its stretches, and the materials. A road is a list of cross *sections*, and each has a *station*, which is its distance along the road. The points that have the same index in each section form a *line*, such as the crown. A *strip* lies between one line and the next, and a *span* runs from one section to the next.

| You pass | What it is | Accepted |
|-|-|-|
| `road.sections` | Cross sections, in order of station | At least 2, no two at the same station, within 10,000 km of 0 |
| A section's `points` | Offsets from the center line, left to right, with the old heights and any fixed ones | At least 2, and as many in each section. Offsets all different and within 1 km of 0, and heights within 10 km |
| A section's `slopes` | The range of drainage slope across each strip. A positive one rises to the right | Within 100% |
| A section's `grinding` | How deep it has to be ground, and how deep it may be | 0 to 1 m |
| `road.layers` | The thickness of the one surface layer, and of each leveling layer under it | 1 mm to 1 m, and up to 100 leveling layers |
| `road.smoothness` | The length over which the old road's trend is taken, and how far the new grade may be from that trend. Choose a length that spans ten or more sections, but is shorter than the road's hills | Any positive length, and 0 to 100% |
| `road.is_start_tied`, `road.is_end_tied` | Whether that end is [tied in](#tie-in-the-ends) to the old road | True or false |
| `boundaries` | The index of each section where one stretch ends and the next begins | Increasing, and never the first or the last section. Leave it empty for one stretch |
| `materials` | The density and the truck payload of the millings and of each mix | 1 to 100,000 kg/m³, and at least 1 kg |

### What you get

The result has the stretches in order, and each has one of two outcomes:
- **`itemized`** has the grinding, layers and new height at every point. It also has the kilograms and truckloads of the millings and of each layer, each rounded up. Volumes are by average end area, with nothing added for waste.
- **`in_conflict`** has no quantity. It lists the shortest runs of sections whose limits can't all be kept. The stretches nearby are fitted without those sections, so they may leave out the ramp to a bridge or a tied end that's part of a conflict. [Resolve the conflicts](#clear-a-conflict) and estimate again before you bid on them.

Bad input gives `failed` instead, which `resurfacing_BadInput_message` puts into words. Leave `capacity` 0 in your own lists, and free a result with `resurfacing_drop_StretchList`. The library keeps nothing between calls, and threads may call it at once.

### What the limits mean

The limits hold at the surveyed points. Between them, a leveling layer is measured as tapering to nothing toward a point that doesn't have it.

The limits aren't rounded, so however many points and sections you survey, rounding never adds up to 1 mm past them:
- **A line is smooth** just when, between any two of its sections, its rise differs from the trend's by less than the tolerance times their distance, plus 1 mm. The trend is in whole millimeters.
- **A section drains** just when, between any two of its points, the new rise is less than 1 mm outside the range that the strips between them add up to.

## Tie in the ends

A job that stops in the middle of a highway leaves a lip above the pavement beyond. To have the ramp down to it in your bid, tie in the road's start, its end or both:

```c
resurfacing_Road road = {
    .sections = sections,
    .layers = layers,
    .smoothness = smoothness,
    .is_start_tied = true,
    .is_end_tied = true,
};
```

An end that your initializer leaves out isn't tied. If you fill in a road field by field, set both.

At a tied end, each point of the first or the last section is still paved, and its new height is its old one. The ramp keeps the usual limits, and even a sound road gets it: with a 40 mm surface and a tolerance of 0.1%, the grinding tapers from 40 mm to nothing over 40 m. The trend doesn't change, and a boundary between stretches is never tied.

A tie that your limits don't allow is a conflict like any other. The drainage slopes hold at the tied section too, so a worn end may need wider ones. If a point there is fixed at any height but its old one, no remedy clears the conflict.

## Clear a conflict

`resurfacing_trouble_spots(&road)` returns the road's trouble spots in order, each with its remedies. It refuses a bad road just as the estimate does. Free its result with `resurfacing_drop_SpotList`.

A *spot* is a longest run of sections that are each part of some conflict. Its *surroundings* run from just after the spot before it to just before the next, or to the road's ends. A remedy *clears* it if some surface can then keep every limit throughout its surroundings, ramps included.

A spot has a remedy of each kind that can clear it alone, in this order, with the least amount that does. Choose one of them.

| `kind` | What changes | Where |
|-|-|-|
| `grinding` | The deepest grinding goes up by `grinding` mm, stopping at 1 m. The required grinding stays | A run of sections |
| `slopes` | Each slope range widens at both ends by `slopes`, stopping at 100% either way | A run of sections |
| `layers` | `layers` more leveling layers are allowed, up to 100 in all | The whole road |
| `tolerance` | The grade tolerance goes up by `tolerance`, to 100% at most | The whole road |
| `grinding_and_slopes` | Both, and only if none of the four clears the spot. It has the least widening that works when grinding may be 1 m deep, and the least grinding with that | A run of sections |

You may round an amount up, since a looser limit never makes a conflict. If nothing clears a spot, it has no remedies. No remedy moves a fixed height, unties an end or changes a layer's thickness limits.

A run goes from the remedy's `first_section` to its `last_section`. With those amounts, it begins as late as it can, and then ends as early as it can. It may reach past the spot for a ramp, and it needn't cover the whole spot.

The amounts that a kind doesn't name are 0, so this applies any remedy. If your sections share one array of slopes, as the demo's do, first give each its own copy.

```c
static void apply(resurfacing_Road *road, resurfacing_Remedy remedy) {
  road->layers.max_leveling_layers += remedy.layers;
  road->smoothness.grade_tolerance += remedy.tolerance;
  for (int64_t at = remedy.first_section; at <= remedy.last_section; at++) {
    resurfacing_Section *section = &road->sections.data[at];
    section->grinding.most += remedy.grinding;
    if (section->grinding.most > 1000) section->grinding.most = 1000;
    for (size_t strip = 0; strip < section->slopes.size; strip++) {
      resurfacing_Range *slope = &section->slopes.data[strip];
      slope->least -= remedy.slopes;
      slope->most += remedy.slopes;
      if (slope->least < -10000) slope->least = -10000;
      if (slope->most > 10000) slope->most = 10000;
    }
  }
}
```

If a road has one spot, any of its remedies gets you a quantity for every stretch. But each spot is worked out by itself, from the limits that you passed, with the whole road's trend. So **a remedy for every spot may still leave a conflict** that reaches from one spot to another. Take two joints that are 20 m apart, and both too low for the grinding: deeper grinding clears each, but if one is 22 mm above the other, a tolerance of 0.1% can't join them. Estimate again after you apply remedies, and ask for the spots again if a conflict is left. Where two remedies change the same limit, `apply` adds their amounts, so you may give up less by asking again after each one.

## What's proved

Each of these is proved of `resurfacing_estimate` itself, for every call that returns. The claims are at the top of [that function](resurfacing.stet), and their terms are defined in [src/stretch_rules.stet](src/stretch_rules.stet). A *plan* is a choice of grinding and layers for every point.

- **Input.** It's refused just when it's outside the table under [What you pass](#what-you-pass), or a range's least is above its most.
- **Stretches.** They're the ones that you asked for, and itemized neighbors agree on the section that they share.
- **Depths.** At every point of an itemized stretch, the old height minus grinding plus layers is the new height. Fixed heights don't move. Every layer, the count of layers and the grinding are within their limits.
- **Tied ends.** If the stretch at a tied end is itemized, each point of that end's section is paved with just as much as is ground off it, and so leaves no lip. A tie counts as one of the limits in all that follows, at just the ends that you tied.
- **Layers.** A point's fill is in the fewest layers that can hold it. The surface layer is then as thin as it can be, and the leveling layers differ by at most 1 mm, with the thicker ones at the bottom.
- **Slopes.** Each section of an itemized stretch drains, between every two of its points, as [What the limits mean](#what-the-limits-mean) defines that.
- **Grades.** Each line is smooth, between every two sections of an itemized stretch. These two rules are also just what counts as a limit in the claims on conflicts, asphalt and remedies, so nothing stricter costs you a quantity.
- **Quantities.** Each mass comes from the stretch's own depths, stations and widths by average end area. It's never short, and is less than 1 kg over. Its trucks can carry it, and one fewer couldn't. No leveling layer is left out.
- **Conflicts.** A conflict is a run of sections whose limits no surface can keep, though one could without its first or its last section. A stretch goes without a quantity just when a conflict lies within it or shares a span with it, and then it lists all of those, in order.
- **The least asphalt.** If any plan keeps the whole road's limits, every stretch is itemized. No such plan has less asphalt at any point, and none with the same asphalt has less grinding at any point. If the road has conflicts, the same holds of each part between them, taken by itself, so a quantity may change once they're resolved.

These are proved of `resurfacing_trouble_spots` in the same way. Their terms are in [src/spot_rules.stet](src/spot_rules.stet) and [src/remedy_rules.stet](src/remedy_rules.stet).

- **Input.** A road is refused just when the estimate would refuse that road.
- **Spots.** They're in order, no two touch, and they cover just the sections of the conflicts that the estimate reports.
- **A remedy works.** It changes only what its kind names. With it applied, the road is still accepted, and some plan keeps every limit throughout the spot's surroundings, including any tie there.
- **It's the least.** No smaller amount of its kind clears the spot. With that amount, its run begins as late as it can, and then ends as early as it can. For grinding and slopes together, the widening is the least, and then the grinding.
- **None is left out.** Each of the four kinds is listed, once and in order, just when it can clear the spot. Grinding and slopes together are listed just when they can and none of the four can.

It's also proved, in [src/rules.stet](src/rules.stet), that a looser limit never makes a conflict: with the same survey and trend, sections that some plan suits still have one if any range is widened, the tolerance or the count of layers goes up, or a fixed height or a tie is dropped.

### Where the proofs stop

- **They take the trend as given.** Smoothness is one of the limits, so a wrong trend would mean wrong depths and conflicts, and leave all of the above true. The trend is fitted with floats, and is only tested. So is the fact that a remedy, or any other change of limits, leaves the trend as it was, which your next estimate relies on.
- **The trend is rounded to whole millimeters.** With a tolerance of 0, each line has to follow it exactly, so its rounding alone can put a sound road in conflict.
- **The least asphalt is a depth at each point.** It isn't the lowest price, or the least of each mix by itself.
- **They don't say that a call returns.** It's proved that no conflict is missed and that the grinding always has a solution, so neither of those checks can abort a call. Some indexes and arithmetic, and the rounding of the trend, are still checked at run time. A check that fails, or running out of memory, aborts the process unless the call is inside `resurfacing_TRY`.
- **They're about the Stet source.** The built library and its C interface are only tested.

## What's only tested

**The trend** is only tested. The tests check these things:
- It stays within half a millimeter of an exact least squares fit, on generated roads whose spacing, widths and slopes all vary.
- A road whose heights lie exactly on one grade or one vertical curve, with no rounding, is its own trend, even where a strip widens or some lines shift.
- So are generated roads with one steady line and any number of strips that change width, and they get just the thinnest surface layer. With any climbs and falls added to those, all their lines' trends depart alike, to within 1 mm.
- A change of width at many places along one crest and one banked curve makes no conflict.
- A dip near a widening is evened out, and the potholes under [How to survey](#how-to-survey) keep the depths that are given.
- Neither the limits nor a tied end affects the trend.

**That a call finishes, and doesn't abort,** is tested with the extremes of the accepted ranges, generated input, and the roads under [How long it takes](#how-long-it-takes). There's a time limit on the estimates of 50 closely surveyed roads, on the spots of 48 of those and of five highways with a spot every kilometer, and on both calls for the 5 km road. Another test checks that generated limits which chase each other upward are given up on, however much room they have.

**Which fault is reported** for bad input is tested with examples.

**The C interface** is tested on a release build by [hosts/c/tests.c](hosts/c/tests.c), which also checks that a result is freed, and calls the library from several threads.

A claim can be wrong too, so the tests also compare tiny roads with an exhaustive search, compare roads of up to 200 sections with a plain model, work out the tonnage a second way, and compare the remedies with those found by trying each amount and estimating again. The three comparisons are made with each choice of tied ends.

To check it all, run `stet prove --thorough` and then `stet test --thorough --scripts`.

## Where the trend has to guess

The trend rounds off the ends of a vertical curve, so too long a trend adds work to a sound road.

Strips may change width anywhere. If one line keeps its offset and each strip keeps a cross slope of its own, exact to the millimeter, then every line's trend departs from its old heights just as that line's does, to within 1 mm, however the road climbs and falls. If that line lies on one grade, the road is its own trend.

In two places the trend has to guess what a change of width does:
- **On a banked curve,** the grinding nearby differed from that at a constant width by up to about 25 mm, on the curves that were tried.
- **Where a lane takes over its shoulder,** the crown and the edge both keep their offsets, and the trend follows the smoother of the two. Near the end of a vertical curve that may be the edge, mostly if the taper is gradual or the sections are 20 m apart. All lines still depart alike, but the crown's trend is then off by some of what the edge gains, and you can't name the line that it should follow. On a crest between grades of 2%, the grinding differed from that at a constant width by up to 38 mm.

## How to survey

Survey one line, such as the crown, at the same offset in every section. Without that, two strips that change width within one trend length, or one that does near a crest, can add work to a sound road, or put it in conflict. That can happen even if the crown is only a few millimeters off its line.

A dip that follows a line's sideways move may pass for a slope, and **it can keep its whole depth**, with no warning. The trend may keep as much of it as the distance off the line times the slope of the section's steepest strip, wherever that strip is, and somewhat more beside a very narrow strip. That's measured from the line's usual height, and it's on top of what the tolerance leaves in any dip. With sections every 10 m and a tolerance of 0.1%, a 50 mm pothole keeps this much in the new surface:

| Surveyed | On a 2.5% road | With a curb of 75% as well |
|-|-|-|
| On its line | 10 mm | 10 mm |
| 100 mm off its line | 13 mm | All 50 mm |

With that curb, even 20 mm off the line keeps 25 mm. To avoid this, survey each line at exactly the same offset in every section, and move it only where a strip really changes width. To take in a pothole that lies between two lines, add a line through it to every section, and don't move a point over to it. Leave out curbs and other steep strips that won't be paved.

## How long it takes

A 100 km highway with 180,000 points takes about 0.2 s and 55 MB. A 5 km road with 500,000 points, in sections every 250 mm, and with 20 spots where its curves are banked too fast, takes about 2 s for its estimate and 5 s for its spots. Three things make a call slower:
- **A long trend.** The time grows with the count of sections times the count in one trend length. On that highway a trend of the whole length took 43 s. Where lines move sideways it takes several times as long: with widenings all along, a 1 km trend took 0.6 s and a 20 km one took 14 s.
- **Many conflicts,** more so if they're long, or if there are gaps between the depths that the layers can have. With the highway's count of points, 3,600 long conflicts took 3 s. With sections every 25 mm, just one of the 5 km road's ten curves took 9 s.
- **Very many stretches in conflict.** 80,000 of them took 4 s.

With a spot every kilometer, the highway's spots take from 0.1 s, if nothing clears them, to about 1 s. Whatever slows the estimate slows the spots too, often by several times as much: with layers of exact thickness and thousands of conflicts, the highway's spots took 8 s.
