# Notes

## Rules that must always hold
1. At every point, the old height minus grinding plus layers is the new height, in whole millimeters.
2. A fixed height never moves, and a tied end that gets a quantity leaves no lip against the old road.
3. Every layer is within its thickness limits, and grinding is within its depth limits.
4. The new surface drains and is smooth, with no step where two stretches meet, however many points and sections I survey.
   - A section drains just when, between any two of its points, the rise is less than 1 mm outside the range that the strips between them add up to.
   - A line is smooth just when, between any two of its sections, its rise differs from the trend's by less than the tolerance times their distance, plus 1 mm.
5. A stretch goes without a quantity just where no surface can keep its limits. A looser limit never makes a conflict.
6. I never bid for more asphalt than the limits call for.
7. The tonnage covers the depths, and the trucks carry the tonnage with none to spare.
8. Where one line keeps its offset and each strip keeps one cross slope, exact to the millimeter, a change of width puts no step in the trend. Every line's trend departs from its old heights just as that line's does, to within 1 mm, however the road climbs and falls.
   - If that line lies exactly on one grade, the road is its own trend. If its slopes are also within their limits, and it has no fixed height, tied end or required grinding, it gets the thinnest surface layer and nothing else.
   - Where a lane takes over its shoulder, the crown and the edge both keep their offsets. I don't name the line: the trend guesses that it's the smoother of the two, and that guess stands. Near the end of a vertical curve it may be the edge. All lines then still depart alike, but the crown's trend gets some of the edge's rise.
9. The spots cover just the sections of the conflicts that the estimate reports.
10. A remedy works. Applied just as given, it leaves no conflict within its spot's surroundings. So if a road has one spot, any of its remedies gets me a quantity for every stretch.
11. I never give up more than I have to. No smaller amount would do, the run can't lose either end, and no remedy that would clear a spot alone is left out.

## Other rules
### The trend
- The trend is a parabola that's fitted by least squares around each span, for each line of points. If the trend length takes in fewer than four sections, the trend is just the old surface.
- It's rounded to whole millimeters from the road's first section on, with halves going up.
- It depends only on the survey and the trend length, and not on where the center line is.
- The height that a line gains or loses where lines move sideways, as an edge does where the road widens, isn't a bump, and stays in the trend. With each parabola, it's worked out in the first of these two ways, unless the second leaves that line's bumps both smaller, by least squares, and less rough. If the first way leaves them smaller with the anchor's bumps taken off, those are taken off for both.
  - The line follows the strips between it and the anchor. A strip that changes width in a span does so at its slope there. That comes from a parabola that's fitted to its slopes around the span, with each section counting for its width.
  - The line moves along a slope of its own. That's fitted together with the parabola, and is at most the old road's mean slope across its steepest strip in those sections. If every line moves, there's no anchor, and only this way.
- Of the lines that keep their offsets within a trend length, the anchor is the one that would leave the mean of all lines' bumps the least rough if they all followed it. If several would, it's the one whose own bumps are smallest.
- Bumps' roughness is the sum of each span's length times its squared grade, times the sum of the squared changes of grade.

### The estimate
- Every point is paved, even at a fixed height. To leave a bridge deck alone, end one job at its first joint and begin another at its second.
- A fill that's too thick for one count of layers and too thin for the next is made deeper, by grinding more or by raising the surface.
- A stretch beside one that's in conflict is fitted along with its neighbor's sections up to the conflict, so it keeps its ramp to a bridge there. It leaves out the ramp to a bridge that's part of that conflict, unless the bridge is at their boundary. It also leaves out the ramp to a tied end that's in that conflict or beyond it.
- Bad input fails the whole call, and only the first fault is reported. The road's come first, then the materials', and then the boundaries'.

### The demo
- Just before its total, the bill lists each spot and its remedies in words, with places in meters and slopes in percent.
- When a stretch is in conflict, the bill ends with "Resolve the conflicts and estimate again: the other quantities may change."
