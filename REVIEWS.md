# Reviews

## 2027-01-08, of commit 4f3e174

I called a release build through its C interface. I tried tied ends, the limits of the input, surveys from 1 mm to 200 m apart, bridge decks, dips, curbs and banked curves. On 24,000 generated roads I checked the depths, millings, ties and spots from scratch, applied each lone spot's remedies, moved the boundaries and the datum, and swapped left for right. As many sound roads with changing widths each got just the surface. The generated roads showed no fault, and nothing aborted.

Below, lengths are in mm unless they say otherwise. Unless a case differs, the road is 200 m long, with points at offsets 0 and 4000, all at height 1000, and a slope of exactly 0. Grinding is 0 to 50, the surface is 40 to 60, and there are up to 3 leveling layers of 20 to 80. The trend length is 150 m, the tolerance is 0.1%, and every material has 2,500 kg/m³.

### Bug 1. A closely surveyed road gets conflicts where nothing is wrong, and no quantity

**A bridge on a plain grade.** Sections are every 250, on a grade of 0.35%, so each height is `1000 + (station * 35 + 5000) / 10000`. From 100 to 120 m, every point is fixed at its old height.
- Right: about 24,000 kg of millings and 80,000 kg of surface. That's what the same road gets with sections every 1 m or 10 m, and what a grade of 1.23% gets at 250. The deck is as straight as whole millimeters can make it, and stays where it is.
- Seen: no quantity, with 20 conflicts on the deck (403 to 404, 404 to 405, 411 to 412, and so on). They make 10 spots, whose only remedies raise the whole road's tolerance by 0.12% to 0.19%.
- Of the 300 grades from 0.01% to 3%, 107 are in conflict with sections every 250, 75 with sections every 500, and none with sections every 1 m.

**A slight dip, with nothing fixed.** Sections are every 500, and the right point is at 995 from 50 to 60 m. The boundaries are at sections 100, 200 and 300.
- Right: four quantities. With sections every 1 m, the road gets 475 kg of millings and 80,000 kg of surface.
- Seen: three stretches get none. The conflicts are 53 to 54, 219 to 220 and 341 to 342, all on perfectly level pavement, and the last is 110 m from the dip.

Why it's wrong: by rule 5 in NOTES.md, only a stretch whose limits conflict goes without a quantity. These roads have a surface that's as smooth as rule 8 asks, and the owner has already had one ticket mended because a closer survey changed the bid. The claims still hold, since they take the trend's whole millimeters as given. README.md's warning that one span may be 1 mm off its share doesn't tell a user to expect this.

### Bug 2. The spots of a closely surveyed 5 km road take nearly two minutes

Sections are every 250 for 5 km, each with 25 points that are 300 apart, from -3600 to 3600. Grinding is 0 to 80, and the trend length is 50 m. There's a banked curve every 500 m. Let `u` be the station in meters, modulo 500, and let `t = max(0, min(1, (u - 100) / 60, (400 - u) / 60))`. Each height is `50000 + station / 100 + offset * 0.02 * (t - 1)`, rounded. Each slope range is `-200 + 500 * t`, rounded, and 30 either way.
- Right: its 20 spots in seconds. The ticket for spots asked for "seconds at most" on a 100 km highway with 100 spots. This road has under three times that highway's points, and with sections every 5 m and 5 points, it takes 0.2 s.
- Seen: `resurfacing_trouble_spots` took 110 s, and the estimate took 14 s. README.md warns of twisting spots only "if the layers have a lot of room", and this road allows just 3.

### For the owner to decide

README.md or NOTES.md allows each of these, but each could hurt a bid.

1. **A curb lets a pothole pass for a slope.** On a 400 m road with sections every 10 m and no grinding, the points are at (0, 1000) and (4000, 900), with a slope of -5% to 0. At 200 m, the left one is a pothole that was surveyed at (100, 950). It's filled to 1027, between neighbors at 1040. Add a curb top at (4200, 1050) to every section, with a slope of 50% to 100%, and it's filled only to 990, so all 50 mm stay in the new road. README.md's example, of 25 mm kept at 500 mm off the line, suggests much less.
2. **A short trend smooths nothing, and no warning is given.** With sections every 10 m, no grinding and a 25 m trend, a section that has sunk to 950 is paved to 990, between neighbors at 1040.
3. **A tolerance remedy can cost another stretch its quantity.** Take 41 sections, 500 apart, with boundaries at 10 and 18. Sections 2, 4, 15, 24 and 25 are fixed at 1040, 1042, 0, 1040 and 1041. The remedy for spot 2 to 4 is 0.03% more tolerance. It clears that spot, but puts the last stretch, which had a quantity, in conflict at 24 to 25.
4. **Tolerance remedies that are added up may clear nothing.** Take bug 1's bridge, with sections every 500 and a grade of 0.18%. Each of its four spots asks for 0.02% more. Apply all four with README.md's `apply`, and all four are still there.
5. **A stretch beside a tie in conflict leaves out its ramp.** With sections every 10 m, a tied start where grinding is only 0 to 15, and a boundary at section 1, the second stretch has no millings. With the remedy applied, it has 4,500 kg. Nothing in that stretch's own result says that it may change.
