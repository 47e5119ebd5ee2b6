# Notes

## Rules that must always hold
1. The support forces and their turning effects balance the loads exactly.
2. A written dimension is always kept, however the sketch is spaced. Dimensions that contradict
   each other are refused.
3. A beam that is unstable, or can't be solved by balance alone, is refused with the reason, and
   every other beam is solved.
4. No arrow, support or number in a sketch is dropped, and no label goes to an arrow by a guess. The
   limits in README.md are the accepted exceptions.
5. A written length measures the stretch that its line spans, or the sketch is refused. So:
   - A length that's written in a line is never given to another line.
   - An extension line that passes beside a length, between the ends of its line, never gives that
     length to a shorter stretch, with arrowheads or without.
   - One space between an arrowhead and its tick gives the same beam as none, or a refusal that says
     where the doubt is.
   - A length that no line takes is refused if it's over or under a line that has none, outside an
     end-to-end chain.
6. A spread load is solved over all of its row, and only if that row is even by the rule in
   README.md. Otherwise the sketch is refused. A space on each side of its label never gets an even
   row refused for its height.
7. A point load that's drawn clear of a support, or of another point load, is never moved onto it by
   a tick that they share.
8. The peaks are the true peaks: nowhere on the beam is the shear or the bending moment beyond them.
   With `--travel`, that holds for every position of the cabin, and for the support forces too, and
   each printed extreme is reached, or approached, with the cabin where it says.
9. Each column of a graph shows the point of the beam that's drawn above it.
10. Words written apart from a label never silently leave its load out of the cabin that the label
    names.
11. With `--snap`, every figure is exact for the positions that are printed, and two points that
    were apart never meet or change order.

## Other rules

### The page and its labels
- Tabs are refused outside notes, because their width is unknown.
- Hinges, applied couples and sloping arrows are refused.
- A load's direction comes from its arrow, so a minus sign is refused, unless it continues a bar of
  `-` or `+`.
- A `/` just before a number is refused, since the fraction may have lost its top.
- A name that ends in a number and a unit, as `P10 kN` does, is refused, since it may be P = 10 kN.
- A name has to belong to a support or a load. A loose one is refused, since an `A` may be meant as
  a triangle. One that's just over a load's label is that load's, unless it's as near to another
  load, which is a doubt.

### Supports
- A support's own columns are those of its top line, just under the beam, and not of its base.
- A wheel in ground that two supports share belongs to the nearer one.
- An `O` after a wheel counts as a capital, so `oO1` is refused as a roller that touches `O1`.

### Loads
- Loads are drawn above the beam only, since a `^` below it is a support.
- A force over a row of arrows is refused, as it could be a total or a slip for kN/m. One that's
  beside an arrow of its own may be written over several of a spread load's. Over any other arrow it
  could be that one's too.
- An arrow in a row may be a column nearer than the rest, but one that's further off isn't part of it.
  A row with two such narrower gaps running is refused as uneven.
- It's refused as a doubt if the place for a row's next arrow has an arrow that's nearer to another
  load on that line, or a name's first or last `v`, as in `v v vw`.
- A label may only cut the tops off downward shafts. One that has shafts above it too, or that's
  under the heads of an upward row, is refused. The column beside a label only excuses a short shaft
  if it's blank there, and not if it has a bar.

### Dimensions
- Dimensions may put two points in the same place, but not in the opposite order to the drawing.
- Spacing decides where a dimension sits if it isn't tied to the others.
- A tick or an arrowhead that marks no end, support or load is refused, since it was probably meant
  for one. The reason says which of the two it is.
- A head that's one space from its tick is in doubt under any column of a wide support such as `/_\`,
  unless the tick marks that support. It's refused even if its arrow has no length.

### Where a line ends
- A line with no arrowheads that stops short is refused even if it has no length. It may run on past
  its row's outermost ticks, but dashes that run on toward another tick are a line of their own.
  Only its ends count, so it may have breaks in the middle, or end at another arrow's head.
- On a row with no ticks, a line with a length and no head has to come within a space of the arrowhead
  at each end. A length that's alone between two other arrows needs no line.
- Past a row's outermost ticks, a length is in a line if a dash, or the back of a head, is within a
  space of it. It also is if it has one further off, and another or a tick on its other side.
- Dashes that touch a support or its base from below are ground, even if extension lines cross them.
  They're a line if they end at a tick, a head or a length on both sides, or on one side and run
  further than that from the support on the other. They also are if they lead from a length to a
  support and stop there.
- Ground that's within a space of a length is that length's line. Past a row's outermost ticks, that's
  only so if the length is at a tick, as in `|3 m------`. Ground that takes a length from over or
  under it is held to a line's rule.

### Which line takes a length
- A length between two dimension lines goes to the one that has no other. If neither has, it's refused.
- A line has a length if one is just over or under it, between its own ticks, whatever is on its
  other side.
- A length is over or under a line if any of its text is between that line's ends. An arrow with one
  head and no length ends where it's drawn to.
- A chain that's staggered over several lines of the sketch is refused, since a length in it may be
  the overall one.
- A crossed arrow with one length in it, and the other parts' between extension lines over or under
  it, is refused if its own length is large enough to be the overall one.
- A length may be beside its line. If it's also between two ticks, it's refused when that line has no
  other and is too short to hold it, or when it's off center toward the line. `-->|1 m|<--` is clear.

### Results
- Results are in the units of the first dimension and of the leftmost load as it's drawn, even one
  that travels. But mm and cm give m, and kg and t give kN, at a gravity of 9.80665 m/s². With no
  loads, forces are in kN.
- A result is a decimal if six places hold it exactly. Otherwise it's a fraction and a rounded decimal.
- In a graph, a column at a jump shows both sides of it, a peak between columns is drawn in the
  nearer one, and any value but zero gets at least half a row.

### With `--travel`
- A load with no name never travels, so `--travel ""` is refused.
- Two of a cabin's loads that are drawn in one column are in one place. The second reads
  `travels 0 m ahead`, with no `*`, and there's no shear between them.
- An envelope's column leaves out a shear that's only approached by the points beside it, unless
  that's a listed peak.

### With `--snap`
- A step is just a number and a unit of length, with at most one space between them. It has no name
  or sign.
- A snapped point stretches the graphs as a tick in its column would. One that's marked by a tick takes
  that tick with it.
- Two points that were in one place can't be snapped into the opposite order to the drawing.
