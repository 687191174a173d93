# Road resurfacing quantities

A library for C programs. It fits a smooth new surface over a surveyed road, and itemizes the grinding, asphalt layers and truckloads for each stretch. Of all the surfaces that keep your limits, it picks the one with the least asphalt, and then the least grinding. Your program keeps the surveys and the prices.

## Build it, and run the demo

    stet release --lib c resurfacing.stet -o dist/c
    cc -O2 -iquote dist/c hosts/c/estimator.c dist/c/libresurfacing.a -pthread -o dist/estimator
    dist/estimator

[hosts/c/estimator.c](hosts/c/estimator.c) prices a short road with a sunken edge and two bridges, and prints [this bill](hosts/c/estimator.txt). Start your own caller from it. dist/c/resurfacing.h describes the structs.

`stet release` proves the claims and runs the tests before it builds, and its header lists the claims as proved. `stet build` takes the same arguments and is quicker, but it skips the proofs, so its header says "not proved".

## Call it

There's one main call, `resurfacing_estimate(&road, boundaries, &materials)`. Lengths are whole millimeters, and slopes are hundredths of a percent, so 250 is 2.5%.

| You pass | What it is | Accepted |
|-|-|-|
| `road.sections` | Cross sections, in order of station | At least 2, within 10,000 km of 0 |
| A section's `points` | Offsets from the center line, left to right, with the old heights and any fixed ones. The points that have the same index form a line along the road, such as the crown | At least 2, and as many in each section. Offsets within 1 km of 0, and heights within 10 km |
| A section's `slopes` | The range of drainage slope from each point to the next. A positive one rises to the right | Within 100% |
| A section's `grinding` | How deep it has to be ground, and how deep it may be | 0 to 1 m |
| `road.layers` | The thickness of the one surface layer, and of each leveling layer under it | 1 mm to 1 m, and up to 100 leveling layers |
| `road.smoothness` | The length over which the old road's trend is taken, and how far the new grade may be from that trend. Choose a length that spans ten or more sections, but is shorter than the road's hills | Any positive length, and 0 to 100% |
| `boundaries` | The index of each section where one stretch ends and the next begins | Increasing. Leave it empty for one stretch |
| `materials` | The density and the truck payload of the millings and of each mix | 1 to 100,000 kg/m³, and at least 1 kg |

The result has the stretches in order, and each has one of two outcomes:
- **`itemized`** has the grinding, layers and new height at every point. It also has the kilograms and truckloads of the millings and of each layer, each rounded up. Volumes are by average end area, with nothing added for waste.
- **`in_conflict`** has no quantity. It lists the shortest runs of sections whose limits can't all be kept. Once you've resolved them, the stretches nearby may need more work too.

Bad input gives `failed` instead, which `resurfacing_BadInput_message` puts into words. Leave `capacity` 0 in your own lists, and free a result with `resurfacing_drop_StretchList`. The library keeps nothing between calls, and threads may call it at once.

The limits hold at the surveyed points. Between them, a leveling layer is measured as tapering to nothing toward a point that doesn't have it.

A 100 km highway with 180,000 points takes about 0.2 s and 50 MB. Limits that conflict along the whole road are slower. With a grade tolerance of 0 it took 4 s, and over three minutes if 100 leveling layers were allowed too.

## What's proved

For every estimate that's returned:
- At every point of an itemized stretch, the old height minus grinding plus layers is the new height.
- Fixed heights don't move. Every layer, the count of layers and the grinding are within their limits.
- The new surface keeps the drainage slopes, and stays within the grade tolerance of the trend, with each limit's rise rounded to the nearest millimeter. Working out the trend is only tested.
- The stretches are those that you asked for, and itemized neighbors agree on the section that they share.
- A stretch without a quantity lists at least one conflict, and no surface can keep the limits of a conflict's sections.

Two steps inside the estimate are also proved, and how it puts them together is only tested:
- For a run of sections, no plan within the limits has less asphalt than the fitted one at any point, and none with the same asphalt has less grinding.
- A volume's mass is never short and is less than 1 kg over. Its trucks can carry it, and one fewer couldn't.

## What's only tested

The trend, the volumes, which input is refused, that every conflict is found and is as short as it can be, which stretches it affects, and that a call finishes. The tests compare small roads with an exhaustive search, try the extremes of the ranges above, and check the 100 km highway from C.

Indexes and arithmetic are checked at run time where they aren't proved. A check that fails, or running out of memory, aborts the process unless the call is inside `resurfacing_TRY`.
