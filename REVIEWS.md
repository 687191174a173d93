# Reviews

## 2027-01-08, of commit 4f3e174

I called a release build through its C interface. I tried tied ends, the limits of the input, surveys from 1 mm to 200 m apart, bridge decks, dips, curbs and banked curves. On 24,000 generated roads I checked the depths, millings, ties and spots from scratch, applied each lone spot's remedies, moved the boundaries and the datum, and swapped left for right. As many sound roads with changing widths each got just the surface. The generated roads showed no fault, and nothing aborted.

Below, lengths are in mm unless they say otherwise. Unless a case differs, the road is 200 m long, with points at offsets 0 and 4000, all at height 1000, and a slope of exactly 0. Grinding is 0 to 50, the surface is 40 to 60, and there are up to 3 leveling layers of 20 to 80. The trend length is 150 m, the tolerance is 0.1%, and every material has 2,500 kg/m³.

### Bug 1. A closely surveyed road gets conflicts where nothing is wrong, and no quantity

**A bridge on a plain grade.** Sections are every 250, on a grade of 0.35%, so each height is `1000 + (station * 35 + 5000) / 10000`. From 100 to 120 m, every point is fixed at its old height.
- Right: about 24,000 kg of millings and 80,000 kg of surface. That's what the same road gets with sections every 1 m or 10 m, and what a grade of 1.23% gets at 250. The deck is as straight as whole millimeters can make it, and stays where it is.
- Seen: no quantity, with 20 conflicts on the deck (403 to 404, 404 to 405, 411 to 412, and so on). They make 10 spots, whose only remedies raise the whole road's tolerance by 0.12% to 0.19%.
- Of the 300 grades from 0.01% to 3%, 107 are in conflict with sections every 250, 75 with sections every 500, and none with sections every 1 m.

**A slight dip, with nothing fixed.** Sections are every 500, and the right point is at 995 from 50 to 60 m. The boundaries are at sections 100, 200 and 300.
- Right: four quantities. With sections every 1 m, the road gets 475 kg of millings and 80,000 kg of surface.
- Seen: three stretches get none. The conflicts are 53 to 54, 219 to 220 and 341 to 342, all on perfectly level pavement, and the last is 110 m from the dip.

Why it's wrong: by rule 5 in NOTES.md, only a stretch whose limits conflict goes without a quantity. These roads have a surface that's as smooth as rule 8 asks, and the owner has already had one ticket mended because a closer survey changed the bid. The claims still hold, since they take the trend's whole millimeters as given. README.md's warning that one span may be 1 mm off its share doesn't tell a user to expect this.

### Bug 2. The spots of a closely surveyed 5 km road take nearly two minutes

Sections are every 250 for 5 km, each with 25 points that are 300 apart, from -3600 to 3600. Grinding is 0 to 80, and the trend length is 50 m. There's a banked curve every 500 m. Let `u` be the station in meters, modulo 500, and let `t = max(0, min(1, (u - 100) / 60, (400 - u) / 60))`. Each height is `50000 + station / 100 + offset * 0.02 * (t - 1)`, rounded. Each slope range is `-200 + 500 * t`, rounded, and 30 either way.
- Right: its 20 spots in seconds. The ticket for spots asked for "seconds at most" on a 100 km highway with 100 spots. This road has under three times that highway's points, and with sections every 5 m and 5 points, it takes 0.2 s.
- Seen: `resurfacing_trouble_spots` took 110 s, and the estimate took 14 s. README.md warns of twisting spots only "if the layers have a lot of room", and this road allows just 3.

### For the owner to decide

README.md or NOTES.md allows each of these, but each could hurt a bid.

1. **A curb lets a pothole pass for a slope.** On a 400 m road with sections every 10 m and no grinding, the points are at (0, 1000) and (4000, 900), with a slope of -5% to 0. At 200 m, the left one is a pothole that was surveyed at (100, 950). It's filled to 1027, between neighbors at 1040. Add a curb top at (4200, 1050) to every section, with a slope of 50% to 100%, and it's filled only to 990, so all 50 mm stay in the new road. README.md's example, of 25 mm kept at 500 mm off the line, suggests much less.
2. **A short trend smooths nothing, and no warning is given.** With sections every 10 m, no grinding and a 25 m trend, a section that has sunk to 950 is paved to 990, between neighbors at 1040.
3. **A tolerance remedy can cost another stretch its quantity.** Take 41 sections, 500 apart, with boundaries at 10 and 18. Sections 2, 4, 15, 24 and 25 are fixed at 1040, 1042, 0, 1040 and 1041. The remedy for spot 2 to 4 is 0.03% more tolerance. It clears that spot, but puts the last stretch, which had a quantity, in conflict at 24 to 25.
4. **Tolerance remedies that are added up may clear nothing.** Take bug 1's bridge, with sections every 500 and a grade of 0.18%. Each of its four spots asks for 0.02% more. Apply all four with README.md's `apply`, and all four are still there.
5. **A stretch beside a tie in conflict leaves out its ramp.** With sections every 10 m, a tied start where grinding is only 0 to 15, and a boundary at section 1, the second stretch has no millings. With the remedy applied, it has 4,500 kg. Nothing in that stretch's own result says that it may change.

## 2027-01-08, of commit ab5e69d

The code is the same as in the review above, so I looked elsewhere, again through a release build's C interface. I tried 4,000 sound roads whose shoulder changes width near a crest or a banked curve, each against the same road at both constant widths. I also tried uneven and clustered stations, sections 1 mm apart, scattered offsets, dips at a road's end, and up to 721 points across. I timed both calls on about 320 large roads with odd limits, such as no tolerance, exact layers, thousands of spots, or one spot that's 100 km long. None aborted, and the slowest call took 40 s, on 5 km that was surveyed every 25 mm. README.md's build commands work, and the C tests leak no memory.

Below, lengths are in mm unless they say otherwise. Sections are every 10 m, and the grinding, layers, trend length, tolerance and materials are those of the review above.

### Bug 3. A shoulder that widens near a crest gets a false conflict, or a step in the new surface

The road is 600 m long, with nothing fixed or tied. Its crown is at offset 0, and climbs at 1% to 200 m, curves over to 400 m, and then falls at 1%. With `m` as the station in meters, its heights in those three parts are `10000 + 10 * m`, `10000 + 10 * m - (m - 200)² / 20` and `16000 - 10 * m`. To its right, a lane of 3600 falls at 2%, with limits of -2.5% to -1.5%. Beyond that a shoulder falls at 4%, with limits of -4.5% to -3.5%. The shoulder is 1000 wide up to 180 m, and 2500 from the next section on. Every height is exact to the millimeter.

**No quantity.**
- Right: 338,250 kg of surface, and about 3,660 kg of millings for rounding off the curve's ends. The road gets 3,660 kg if the shoulder is 2500 throughout, or widens at 50 m, and 2,760 kg if it's 1000 throughout. In all three, the sections at 180 and 190 m just rise by 40.
- Seen: no quantity, with a conflict from 18 to 19, where the road is still on its straight grade. The remedies are to widen the slopes by 0.09%, or to raise the tolerance by 0.02%.
- The road is also in conflict if the widening begins at 190, 200 or 210 m, and if that 10 m taper is surveyed every 5 m or 1 m. With grades of 2%, even a 30 m taper fails if it begins at 170, 180, 190 or 200 m.

**A step, with no warning.** Survey the road every 1 m, with heights rounded, so that the shoulder widens from 180 to 181 m. Give the shoulder limits of -6% to -2%.
- Right: every point from 178 to 183 m rises by 40, as it does with a shoulder of 2500 throughout. That wider road gets 2,288 kg of millings.
- Seen: it's itemized, with 6,622 kg of millings. The three points rise by 40, 29 and 9 at 180 m, and by 40, 30 and 40 at 181 m. So at offset 4600, a shoulder that was smooth gets a step of 25 mm in 1 m, where the tolerance is 1 mm.

**A banked curve does it too.** Keep the crown level at 10000, with sections every 10 m. The lane's slope goes evenly from -2% at 200 m to 6% at 300 m, and the shoulder's is always 2% less. Heights are rounded, and each range is its slope and 0.5% either way. The shoulder is 2500 wide up to 260 m, and 1000 from 270 m on.
- Right: a quantity, as at either constant width.
- Seen: none, with a conflict from 26 to 27.

Why it's wrong: these roads have no bump or dip, they drain, and their crown keeps its offset, as README.md advises. README.md says that "strips may change width anywhere", and rules 4 and 5 in NOTES.md ask for a smooth surface and a quantity. The owner accepted that the trend rounds off a curve's ends, but at a constant width that makes neither this conflict nor this step. An earlier ticket has already had a sound road's conflict at a widening mended. The claims still hold, since they take the trend as given. This isn't bug 1, since a 10 m span has 10 mm of room, and the first road's heights aren't rounded.

### For the owner to decide

6. **With many points across, the rounding of slopes adds up, and the road can miss its drainage limits.** Each strip's limits are rounded to whole millimeters by themselves, as README.md says and an earlier ticket asked. But a scanned cross section then gets another slope and another bid, with no warning. Each road below is 200 m long and 3600 wide, and lies on one cross slope from a height of 1000, with heights rounded. With a tied start, each of the first three is in conflict there, though it isn't with just two points.

| Old slope | Limits | Points every | New slope, edge to edge | Millings | With just two points |
|-|-|-|-|-|-|
| 1.5% | 1.5% to 2.5% | 100 | 2% | 16,650 kg | 1.5%, and none |
| 1.25% | 1% to 1.5% | 50 | 2%, which is too steep | 24,413 kg | 1.25%, and none |
| 2% | 2% to 3% | 25 | 4%, which is too steep | 31,563 kg | 2%, and none |
| 0 | 1.5% to 2.5% | 25 | 0, which doesn't drain | None | 1.5%, and 45,000 kg |
