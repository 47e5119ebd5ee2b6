# Beams Sketched With Arrows

`beams` is for checking the quick beam sketches that engineers type in their calculation notes. It
reads a beam with its supports, loads and dimensions, solves the support forces by balance, and
draws the shear and bending diagrams in the same columns underneath. All of its arithmetic is in
exact fractions. When it refuses a sketch, it says why.

Start with [solving a sketch](#solving-a-sketch) and [drawing one](#drawing-a-sketch). Before you
rely on a result, read [what's proved](#whats-proved-and-whats-tested) and the [limits](#limits).

## Solving a sketch

Build the program, and give it a file. With no file, it reads standard input.

    stet build -o tmp/beams
    tmp/beams examples/station.txt

That prints the sketch as it was typed, and then the results:

```text
# Station beam, with a cabin on the overhang
             3 kN/m               cabin 10 kN
  v v v v v v v v v v v v v v v        |
                                       v
  ======================================
  ^                           o
  A                           B
  |<---------- 7 m ---------->|<- 2 m >|

Shear (kN)
                              ▄▄▄▄▄▄▄▄▄▄  10
  ▄▄                          ██████████
  ████▄▄                      ██████████
  ████████▄▄▄                 ██████████
  ──────────────────────────────────────  0
             ▀▀▀███████████████
                  ▀▀███████████
                     ▀▀████████
                         ▀▀████
                             ▀▀           ≈-13.357

Bending moment (kN·m)
         ▄▄▄▄▄▄▄▄                         ≈9.736
     ▄▄████████████▄
   ▄█████████████████▄▄
  ──────────────────────────────────────  0
                       ▀██████████████▀
                         ▀███████████
                           ████████▀
                            ▀████▀
                             ▀██
                              ▀           -20

Beam
  from 0 m to 9 m

Loads
  3 kN/m       from 0 m to 7 m  21 kN down
  cabin 10 kN  at 9 m           10 kN down

Support forces
  A (pin)     at 0 m  107/14 ≈ 7.643 kN up
  B (roller)  at 7 m  327/14 ≈ 23.357 kN up

Balance
  forces              loads 31 kN down            supports 31 kN up
  about the left end  loads 163.5 kN·m clockwise  supports 163.5 kN·m anticlockwise

Peaks
  positive shear  10 kN                    from 7 m to 9 m
  negative shear  -187/14 ≈ -13.357 kN     at 7 m
  sagging moment  11449/1176 ≈ 9.736 kN·m  at 107/42 ≈ 2.548 m
  hogging moment  -20 kN·m                 at 7 m
```

Check the lists of loads and supports against your sketch first, since they show how it was read.
Shear is the sum of the upward forces to the left, and a sagging moment is positive. The graphs
are stretched wherever the sketch is, so take positions from the figures.

The program exits with 0 if the beam is solved, and with 1 if it's refused, with the reason on
standard error. It exits with 2 for a wrong option or unreadable input, and with 3 if the output
couldn't be written.

## Drawing a sketch

Draw the beam as one line. Its loads go above it, and its supports and dimensions go below it. Line
things up with spaces.

| For | Type |
|-|-|
| The beam | one unbroken line of `=` |
| A pinned support | `^`, `/\`, `/_\` or `△`, just under the beam. It may have a base and hatching |
| A roller | `o` or `O`, just under the beam, or anywhere in the base of a triangle |
| A built-in end | `\|` touching the end of the beam, as in `\|=====` |
| A support's name | a word under or beside it |
| A point load | `v` or `↓` above the beam, with a label such as `10 kN` or `cabin = 800 kg` over or beside it. It may have a shaft of `\|` |
| An upward load | the same, with `^` or `↑` |
| A spread load | evenly spaced arrows, as in `vvvvv` or `v  v  v`, with a label such as `2 kN/m`. It runs from the first arrow to the last, and must be even |
| A dimension | `\|<-- 2 m -->\|` or `+-- 2 m --+` below the beam, with the length in, over or under the line. Use as many lines as you like |
| A note or a title | a line that begins with `#` |

A number is written as `12`, `2.5` or `10/3`, and needs a unit: mm, cm, m, in or ft; N, kN, MN, lb,
kip, kg or t; or a force over a length. Units may be mixed, but not in one length, as in
`5 ft 6 in`.

Written dimensions always outrank character spacing, so a sketch needn't be to scale, but it needs
at least one dimension. The `|` or `+` at each end of a dimension is its tick. Put each tick in the
column of what it measures to, or one column off, and in the same column on every line. Whatever is
within one column of a tick is placed exactly there. A point that no dimension fixes is estimated
from the character spacing, and marked with `*`.

Draw all of a spread load's arrows the same height. Where two spread loads meet, draw them on
different lines, each with an arrow in that column.

A beam is solved if it has one built-in end, or two separate supports that aren't both rollers.
Any other is refused as unstable or as not solvable by balance alone. So is a sketch with
contradictory dimensions, a label that could belong to two arrows, or a mark that means nothing.

## Moving a cabin along the beam

`--travel NAME` moves every point load with that name along the beam, as one cabin that keeps its
order and its true spacing. The other loads stay put. A load's name is all that's before its number,
without a closing `=` or `:`, and has to match exactly.

    tmp/beams --travel cabin examples/station.txt

That prints the sketch, and then the worst of the whole trip:

```text
Shear envelope (kN)
  ██▄▄                                    20.5
  ██████▄▄▄
  ███████████▄▄               ██████████
  ████████████████▄▄▄         ██████████
  ──────────────────────────────────────  0
            ▀▀▀████████████████
                  ▀▀███████████
                      ▀▀▀██████
                           ▀▀██           -20.5

Bending moment envelope (kN·m)
           ▄▄███████▄▄                    35.875
        ▄███████████████▄
      ▄███████████████████▄
    ▄███████████████████████▄
   ▄█████████████████████████▄
  ──────────────────────────────────────  0
                       ▀▀████████████▀▀
                           ▀██████▀▀
                             ▀█▀          -20

Beam
  from 0 m to 9 m

Loads
  3 kN/m       from 0 m to 7 m  21 kN down
  cabin 10 kN  travels          10 kN down

Extreme support forces
  A (pin)     at 0 m  20.5 kN up             cabin at 0 m
  A (pin)     at 0 m  107/14 ≈ 7.643 kN up   cabin at 9 m
  B (roller)  at 7 m  327/14 ≈ 23.357 kN up  cabin at 9 m
  B (roller)  at 7 m  10.5 kN up             cabin off the beam

Peaks
  positive shear  20.5 kN      at 0 m    cabin just right of 0 m
  negative shear  -20.5 kN     at 7 m    cabin just left of 7 m
  sagging moment  35.875 kN·m  at 3.5 m  cabin at 3.5 m
  hogging moment  -20 kN·m     at 7 m    cabin at 9 m
```

The cabin comes on at the left end and leaves at the right, and the beam with no cabin counts too.
The cabin's position is that of its leftmost load, so it may be negative. The cabin needs no
dimension to where it's drawn.

## Snapping estimates to a step

A point that's drawn by eye comes out at an awkward place, and `--snap STEP` moves it to a round
one. STEP is a length above zero, written as in a sketch, such as `0.5m`, `"250 mm"` or `6in`.

    tmp/beams --snap 0.5m examples/by_eye.txt

That puts the load `at 4.5 m*`. Without the option, it's `at 126/29 ≈ 4.345 m*`.

The points are the beam's ends, its supports, its point loads and the ends of its spread loads. Each
that has a `*` moves to the nearest whole number of steps from the leftmost that has none, and
halfway goes right. The beam is then solved, drawn and printed as if dimensions had put the points
there, so every figure is exact for the positions that are printed.

## What's proved, and what's tested

The support forces, the shear, the bending moment and the peaks are proved right for the beam that
was read, except that with `--travel` the envelopes and their peaks are only tested. That beam may
not be the one that you meant, because reading a sketch is only tested: which supports it has, each
load's size and direction, and which arrows make up a spread load. Printing and drawing are only
tested too.

The proofs cover the runs that finish, and don't show that the program never stops with an error of
its own. With `--snap`, they're about the snapped beam.

### What's proved

Each of these names the code that has the claim.
- **Written dimensions are kept** (`Sketch.beam`). In the beam that's solved, each dimension that
  was read runs between ends, supports or loads, and those are exactly its length apart, even if
  they're a column off its ticks. So contradictory dimensions are never solved. That sound ones are
  accepted is only tested.
- **A point load doesn't share a neighbor's tick** (`Sketch`). No end of a dimension that was read
  marks both a point load and a support that it's drawn clear of, or point loads in different
  columns. That neighbors with their own ticks are accepted, and stay apart, is only tested.
- **The support forces balance the loads** (`Beam.reactions`). They add up to exactly the loads, and
  their turning effects about the left end add up to exactly the loads'. Each acts at its support,
  and only a built-in end gives a moment.
- **The right beams are refused** (`Beam.check_is_solvable`, `Beam.reactions`). Given its supports,
  a beam is solved just if it has one built-in end, or two separate supports that aren't both
  rollers. Any other is refused for a reason that's true of it.
- **The shear and the bending moment are right** (`Diagram.new`). At every point of the beam, on
  both sides of a jump, they're what the method of sections gives.
- **The peaks are the true peaks** (`peaks_are_true`). Without `--travel`, nowhere is the shear or
  the moment beyond them. Each is reached at all of the places that it lists, and nowhere else.
- **A trip's extreme support forces are right** (`Trip.extremes`). Wherever the cabin is, each
  support's force and moment stay between its two extremes. Each extreme is reached, or approached,
  with the cabin where it says. A trip's envelopes and peaks are only tested, and so is which
  position a tie gives.
- **Snapping rounds as it should** (`Step.snap`). Each estimate is rounded to the nearest whole
  number of steps from the leftmost point that has no `*`. Halfway goes right, and the other points
  stay put. The result is checked on every run, and refused if two points would meet or change
  order, or a dimension would change. It's only tested that every point with a `*` is handed to this
  rounding, that the solved beam takes the rounded positions, and that snapping refuses no other
  sketch.
- **Labels are paired without a guess** (`attach.share_out`). Each label goes to something that it's
  near, none is dropped, and there was no other way to pair them. What counts as near is only
  tested, and so is that labels are accepted whenever there's just one way to pair them.
- **Fractions are exact.** They're added, subtracted, multiplied, divided and ordered exactly.
  They're always in lowest terms, so two are equal just if they're the same number.

src/statics.stet, src/sections.stet and src/crossing.stet have the textbook's definitions that these
are held to.

### What's checked on every run

The program stops if one of these checks fails.
- Every load and support is between the beam's ends, a spread load runs from left to right, and the
  diagrams take them in order.
- No shear or bending moment is left over past the right end.
- Each peak of a trip is reached, or approached, at its place when the beam is solved afresh with
  the cabin where it says.

### What's only tested

- **Sketches are read as they were meant.** Whole sketches are generated with mixed units, names,
  loads side by side and stacked, labels over or beside them, ticks a column off, arrowheads and
  extension lines. Each has to be read as it was meant, though it may be refused if its loads or
  labels crowd each other. One that loses a load's label has to be refused, and a typo mustn't get a
  number, an arrow or a `^` or `△` support dropped.
- **Each length measures the right stretch, and an uneven spread load is refused.** Generated
  dimension lines among extension lines are read back, with and without arrowheads and spaces by
  them. So are rows of arrows of mixed heights, or with a label across them.
- **Lines that stop short are refused, and so are lengths that miss their lines.** Lines are
  generated that stop at each distance from their ticks or the next arrowhead, and so are lengths
  far over and under blank lines. Lengths in lines that lack a tick are tried near other lines that
  could take them. Telling ground and outside arrows from dimension lines is tested on examples.
- **A spread load ends where its row does, and rollers are told from pins.** Rows are generated
  beside other loads and names, among point loads, and with changing steps. So are triangles of many
  sizes, with and without wheels. Wheels that touch a name are tested on examples.
- **No position of the cabin goes beyond a trip's peaks, and its envelopes and ties are right.**
  Generated cabins of up to four loads, upward ones too, cross generated beams. They're compared
  with the method of sections at every half meter of the beam and of the trip, on both sides, and
  the peaks with the whole beam at every seventh of a meter of the trip.
- **The right loads travel, and they keep their spacing.** Generated sketches are given a cabin, and
  its figures are read back. Others have words over and beside their loads. Drawing an envelope's
  columns is tested on examples.
- **A point that no dimension fixes is estimated by spacing, and gets a `*`.** This is tested on
  examples, and on generated sets of dimensions.
- **The right points are snapped, and are printed as if they had dimensions.** Generated sketches
  lose some dimensions and are snapped, with and without a cabin. Each has to give the same graphs
  and figures as with a dimension to every snapped point, and keep its `*`s and its note. Reading a
  step, and that other refusals come first, are tested on examples.
- **Units, rounding and all that's printed are right.** For generated sketches, every figure is read
  back in its unit and compared with the beam that was meant. Without `--travel`, every column of
  both graphs is measured against the method of sections.

## Fine points

Most sketches need none of this. Look here when one is refused, or isn't read as you meant.

### Supports and ticks

A support's name is refused if it begins or ends with wheels (`o` or `O`) that touch a capital
letter, as `oC`, `Co` and `ooB` do. Put a space between a roller and its name. `Outer`, `two` and
`O1` are names.

A sketch is refused if one tick would mark both a point load and a support, unless the load's head
is in one of that support's own columns. A built-in end's column is its `|`. It's also refused if
one tick would mark point loads in different columns. Give each neighbor its own tick, as in
`||<--`.

### Which stretch a length measures

A dimension with both arrowheads runs from one to the other. Each end is the tick that its head
touches or points at across a single space, or else the head's own column, and `><` is a single
tick. A `|` or `+` that crosses it doesn't end it, unless each part has its own length. If it has no
length in it, a single one just over or under it is its length, whatever extension lines pass by.

    |<------|- 6 m ---->|    6 m overall
    | <----- 6 m -----> |    6 m, from tick to tick
    |<-2 m--|--- 4 m -->|    2 m, and then 4 m
    |<-2 m-->           |    2 m, as far as the head

Where that leaves a doubt, the sketch is refused, with the line and column. That happens if several
parts have a length but not all, if two lengths could be one arrow's, or if one could be either of
two lines'. An arrow with one head has to run from a tick to the next, or have a length for each
part.

On a row with no ticks, an arrow with one head runs from the next arrow's head to its own. If it has
a length in it, and its tail stops two or more spaces short of that head, it's refused, whichever
way it points.

    <-- 2 m -->--- 4 m --->         2 m, and then 4 m
    <-- 2 m -->     --- 4 m --->    refused

A head that's one space from its tick is read as if it touched it, even on an arrow with one head.
But if a different support, a point load, or an end of the beam or of a row is in that head's own
column, either could be meant, and the sketch is refused. Across two or more spaces, a head ends at
its own column.

A line without arrowheads ends at every `|` or `+` in it. If it has no length in it, a single one
just over or under it is its length, whatever extension lines pass between its two ends. As with an
arrow, a length that another line needs doesn't count, and a doubt is refused.

    |       |  6 m      |
    |-------------------|    6 m overall

Such a line has to reach a tick at each end, or stop one space short of it, and a length that's
written in it counts as part of it. If it stops further off, it's refused.

    |-- 2 m | ---- 4 m ---- |    2 m, and then 4 m
    |--2 m---               |    refused

A length that's written in a line never goes to another. `|-- 3 m --->`, `|<-- 3 m ---` and
`|-- 3 m ----` each lack a tick, so they're refused, whatever is over or under them. It's the same
at the left end.

A length that's alone between two ticks, as in `|  2 m  |`, needs no line, and measures from one to
the other if no line takes it. A line doesn't if it's two lines away, if it has no arrowheads and
those ticks reach beyond its ends, or if a chain of such lengths runs from end to end of it. But a
length that's up against a line with none, as in `|--| 0.3 m      |`, is refused as a doubt.

A length that no line takes is also refused if it's written over or under a dimension line that has
no length, however many lines away, and even if its ticks reach beyond that line. The one exception
is a chain of such lengths, one or more, side by side, that runs from end to end of that line.
Ground under a support isn't a dimension line, and nor are the outside arrows of `-->|1 m|<--`.

    |       |      6 m      |    refused      |  2 m  |      4 m      |    2 m, and then 4 m
    |       |               |                 |       |               |
    |<--------------------->|                 |<--------------------->|

### Where a spread load ends

A row is refused if it has no two neighboring arrows without forces of their own, and a point load
in its direction is on the same line, outside it. Draw it with more arrows, or on a different line.

### A spread load must be even

A spread load whose arrows differ in height is refused, upward or downward. These don't count as
differing:
- an arrow that has a force of its own;
- an arrow whose shaft is cut short by a label written across it, or runs into a built-in end;
- the two end arrows, when they're as tall as each other and taller than the rest, as in a box.

A label excuses only the arrows in its own columns, or at a single space on each side of it, as in
`|||| 2 kN/m ||||`. It never excuses one that's taller than the rest. Nor does it excuse them if
just one arrow is clear of it, and that one rises past it. An end arrow with a force of its own
still has to match the other end to make a box.

### More about `--travel`

A load that's off the beam weighs on nothing, and one that's right at an end is on it. A figure
that's only approached, as when a load comes up to a support or leaves an end, counts in full.

- Each column of an envelope reaches the highest and the lowest value that its point ever sees, on
  both sides of a jump. A listed peak that falls between columns is drawn in the nearer one.
- Each support has its most upward force, and then its most downward or least upward. A built-in end
  also has its most anticlockwise moment, and then its most clockwise.
- A peak takes the leftmost place where it's reached or approached. For that place, or for a
  support, the cabin is `off the beam` if that serves, or else at the leftmost position that does.
  That reads `at` if the figure is reached there, or else `just left of`, or else `just right of`.
- Each load after the cabin's leftmost reads like `travels 2 m ahead`, with a `*` unless dimensions
  fix that distance. They needn't be tied to the beam.

A sketch that's refused without the option is refused for the same reason with it. It's also
refused if no load has the name, or a spread load has it.

Words that are written apart from a label, such as a title with no `#`, join the front of that
load's name. If the label itself has exactly NAME, the sketch is refused, and the reason quotes the
changed name. A single label such as `parked cabin 3 kN` just stays put.

The time grows with the square of the number of loads in the cabin. A few take no time to speak of,
and 200 take seconds.

### More about `--snap`

A STEP that isn't a length above zero is a wrong option.

Positions are still printed from the beam's left end, even if that has moved. The units stay the
same, and so do each `*` and the note about estimates. With `--travel`, the sketch is snapped with
the cabin where it's drawn, and then the cabin travels.

A sketch that's refused without the option is refused for the same reason with it. It's also refused
if it can't be snapped:
- Two points that were apart would meet, or two points would change order. Try a smaller step.
- A written dimension would change. One that isn't tied to the others has a `*` at both ends, so it
  has to be a whole number of steps long.

## Limits

These sketches are solved, though you may have meant another beam:
- A point load that's in step with a row, on the same line, is part of that row, even if it's a
  column nearer than the rest. So the spread load runs on to it.
- Upward rows on different lines each stop at their own last head. If they're a step apart, the beam
  between them is unloaded.
- `|--2 m-->|--6 m-->|` is a chain of 8 m. Lengths in a chain are never measured from a common
  origin.
- A label excuses short arrows by the rule above, so a row whose short arrows all stop right at a
  label or its spaces is solved as even. `6 kN/m| |` over `v v v v v` is one, though it may be a
  step.
- A row whose only tall arrows are two equal ends is solved as even too.
- A length on an outside arrow's tail may measure the next stretch. In `->| |<-- 0.3 m |`, it's the
  one that it's written in, and not the narrow gap.
- A bare `|` under the beam isn't a support, even if it runs down to the ground.
- An `O` under a support is a wheel, and not its name, so a pin becomes a roller.
- Near another support, `o1` and `B oC` are read as that support's name, so a roller that was meant
  is lost.
- A name goes to one load, even if it's written over the gap between two. `half of` is only a name,
  so `half of 10 kN` weighs 10 kN.

The rule about wheels in names also refuses sound names in capitals, such as `OUT` and `TWO`.

A no-break space in a label is refused, so type an ordinary one. It splits the label in two, and
only gets by after a name that's still near enough to join its load.

## Finding your way in the code

`stet prove --thorough` proves the claims, and `stet test --thorough --scripts` runs the tests.
NOTES.md has the rules that must always hold. A rule's tests are in the .tests file beside its
module, and src/limits.tests has one for each limit above.

| To see how it | Read, in src/ |
|-|-|
| Reads a whole sketch | sketch.stet, page.stet and frame.stet |
| Reads the dimensions | dimensions.stet, which calls the modules in the next three rows |
| Cuts a row into lines | heads.stet, spans.stet and dimension_lines.stet |
| Tells whether a line reaches its ends, or is ground | reach.stet and ground.stet |
| Decides which line takes a length | stretches.stet and blanks.stet |
| Reads the loads | labeling.stet, arrows.stet, arrow_rows.stet and heights.stet |
| Turns columns into positions, and snaps them | layout.stet, ticks.stet and grid.stet |
| Solves the beam | beam.stet, diagram.stet and peaks.stet |
| Moves a cabin | trip.stet and envelope.stet |
| Prints the results | report.stet, travel.stet and graph.stet |
