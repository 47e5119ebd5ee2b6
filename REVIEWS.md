# Reviews

## 2027-01-09, after `--snap`

Two bugs, both in reading a sketch. Each sketch below exits with 0, with no option.

### Bug 1: a spread load is put on the wrong stretch, or cut short

Both sketches have a short row with a point load at one end, and another point load on the same line.

```text
  5 kN                    8 kN
   |        2 kN/m         |
   |       ________________|
   |       |               |
   v       v               v
   =========================
   ^                       o
   |< 2 m >|<---- 4 m ---->|
```

- **Right:** 2 kN/m from 2 m to 6 m, with 23/3 and 40/3 kN at the supports and a sagging peak of
  7.111 kN·m, or else a refusal. The bar and the whole label are over that stretch, and the 5 kN
  isn't in step with its arrows. The program gives those figures if the row has five arrows. Rule 4
  in NOTES.md says that no label goes to an arrow by a guess.
- **Got:** `2 kN/m  from 0 m to 2 m  4 kN down`, with 25/3 and 26/3 kN and a peak of 2.778 kN·m. There's
  no `*`. It's the same with no bar, and the label between the last two shafts.

```text
  5 kN             10 kN
   |        2 kN/m   |
   |_________________|______
   |           |     |     |
   v           v     v     v
   =========================
   ^                       o
   |<-------- 8 m -------->|
```

- **Right:** 2 kN/m from 0 m to 8 m, with 15.5 kN at each support and a peak of 27.5625 kN·m, or else a
  refusal. The row has three evenly spaced arrows under one bar, and runs from the first to the last.
  The program gives those figures if the 10 kN is on another line.
- **Got:** `2 kN/m  from 4 m* to 8 m  8 kN down`, with 9.5 and 13.5 kN and a peak of 23 kN·m.

Of 31,091 generated sketches with a row of two to six arrows among point loads, 193 lost some or all
of the row's stretch. Each of those rows had two or three arrows.

### Bug 2: a roller that touches its name is dropped

```text
        10 kN
          v
  =====================
  ^                ^  oC
  |<------ 6 m ------>|
```

- **Right:** a refusal. The beam has three supports, and is refused as not solvable by balance if the
  `C` is left out. A name may be beside its support, and `^A` is read as a pin named A. Rules 3 and 4
  in NOTES.md say that such a beam is refused, and that no support is dropped.
- **Got:** a beam on two pins, with `oC (pin)  at 5.1 m*  80/17 ≈ 4.706 kN up`.

The same goes for a wheel in a base. With `oA` under one `^` and `oB` under the other, the beam is only
on rollers, but it's solved as on two pins. Far from any other support, `oC` is refused.

### For the owner to decide

Each of these follows README.md or NOTES.md.
- **A title with no `#` can leave part of a cabin behind.** A line of words just over a label joins that
  load's name. Take two loads `cabin 5 kN`, 1.2 m apart on a 6 m span, with `Station beam` over the
  second. `--travel cabin` moves only the first, and gives at most 7 and 8 kN at the supports, where
  each needs 9 kN. Only the list of loads shows it. Should a name that merely ends in NAME be refused?
- **Distances from the left end are read as a chain, even under their ticks.** Take
  `|--------|--------------|`, with `2 m` centered under its middle tick and `6 m` ending under its last.
  That's solved as an 8 m beam. Should a length that straddles a tick be refused?
- **`--snap` refuses a cabin whose only dimension is its own spacing,** unless that's a whole number of
  steps, as 1.2 m isn't with `--snap 0.5m`. README.md invites such a sketch for `--travel`. This is
  the open question in NOTES.md.
- **A pin that's named `O` from below is solved as a roller.** The figures are the same, but with a real
  roller at the other end, the beam is called unstable.

The five limits in README.md behave as it says, and each can give a beam that wasn't meant. The owner
has already accepted the first four. The fifth solves a row with two tall ends as even.

### What was tried, and found sound

The generated sketches were checked against a separate solver in exact fractions.
- `--travel`: 3,000 sketches, with overhangs, built-in ends, upward loads and many ties, for peaks,
  support forces, cabin positions and ties. On 800, every column of both envelopes was measured.
- `--snap`: 6,000 sketches with missing and untied dimensions, for positions, `*`s, peaks and refusals.
  Also steps that are zero, tiny, huge or misspelled.
- 40,000 of the given cases with random typos. None made the program panic.
- About 60 sketches by hand: tapers, boxes, walls, feet and inches, wide characters, and names that
  look like marks.
- A file cut short at every byte, one with CRLF, a link, a folder, two sketches in one file, the
  program's own output, and a full disk.
- Speed: 800 loads among 400 untied dimensions take 0.1 s, and a cabin of 50 among 150 other loads takes
  2 s. That rose to 31 s only with 100 dimensions that each had a different denominator.

## 2027-01-09, a second look, at dimensions, labels and units

Two more bugs, both in reading a dimension line that lacks a mark at one end. Each sketch below exits
with 0, with no option and no `*`. No code has changed since the review above, so bugs 1 and 2 are
still open.

### Bug 3: a line with no tick at its outer end turns the overall length into a part's

```text
          10 kN       5 kN
            v          v
  =================================
  ^         |          |          o
  |<- 2 m ->|          |-- 3 m --->
  |<------- 8 m -------|--------->|
```

- **Right:** a refusal, since README.md says that an arrow with one head has to run from a tick to the
  next. Or else an 8 m beam with its loads at 2 m and 5 m, 9.375 and 5.625 kN at the supports and a peak
  of 18.75 kN·m, which the program gives for `|-- 3 m -->|`. By rule 7 in NOTES.md, the 8 m measures
  its whole arrow.
- **Got:** `from 0 m to 11 m`, with the 5 kN `at 8 m`, 9.545 and 5.455 kN, and a peak of 19.091 kN·m.

It's the same with `|<-- 3 m ---`, with a line of extension lines between the two rows, and with
`|-- 3 m ----`, which README.md says is refused for stopping short.

### Bug 4: on a row with no ticks, an arrow with one head is stretched across blank space

```text
          10 kN       5 kN
            v          v
  =================================
  ^         |          |          o
  <-- 2 m -->          --- 4 m --->
            |<-- 3 m ->|
```

- **Right:** a refusal, by the same sentence of README.md and by rule 7. The program does refuse it if
  that row is `|<- 2 m ->|          --- 4 m -->|`. Or else a 9 m beam, with 10 and 5 kN at the supports
  and a peak of 20 kN·m, which it gives for `<-- 4 m --->`.
- **Got:** `from 0 m to 6 m`, with 7.5 kN at each support and a peak of 15 kN·m. The 4 m is measured from
  the 10 kN, across ten blank columns.

It happens to the right too. With `<-- 2 m ---          <-- 3 m --->` as the only row, the 5 kN is put
at 2 m, though that line ends under the 10 kN.

### For the owner to decide

- **A short dimension with outside arrows gives its length to the next stretch,** if that length is on
  an arrow's tail and comes within a space of the next tick. This is a usual way to draft a narrow
  gap. README.md's rule for arrows with one head allows the reading, but the `->` is ignored. Here the
  10 kN is put at 1.7 m, not 0.3 m, and the pin gets 10.5 kN, not 12.833. With more spaces after
  `0.3 m`, it's refused. Should a length on either of two outside arrows always be refused?

  ```text
    10 kN       5 kN
      v          v
    =========================
    ^ |          |          o
  ->| |<-- 0.3 m |<-- 4 m ->|
    |<-------- 6 m -------->|
  ```
- **A prop that's drawn as `|`, from the beam down to shared hatching, is ignored.** So a beam on a pin,
  a prop and a roller is solved on two supports. Should a `|` under the beam be refused if it marks no
  point and meets no dimension?
- **A name can miss part of a cabin in two more ways.** `cabin` over the gap between two labels is
  refused if it overlaps both. With the labels a column further apart, it names just one, and only
  that one travels. And in `cabin  5 kN`, with two spaces, the name goes to another load whose label is
  under the word, so that load travels instead. Only the list of loads shows either.
- **A no-break space counts as a space, except in a label.** With one in `9 kN`, as a word processor
  may put there, the reason given is that "9 needs a unit".

### What was tried

Each generated sketch was compared with the beam that it was drawn from.
- Dimensions: 50,000 sketches in chains, from a baseline and overlapping, with six kinds of line,
  extension lines, ground, and lengths in, over, under and beside their lines. 240 were read otherwise
  than meant. In the 29 of those that I read, one was a case like bug 3, and the rest had a length
  crowded into a neighbor's place.
- 77,000 sketches with one tick or head rubbed out. 54 were solved with other positions, which led to
  bug 4.
- Labels and names: 80,000 sketches with two to four loads, stacked, upward and under bars, and rows of
  four to nine arrows. No name went astray. A row ran on to a point load in 996, as README.md's first
  limit warns. One force went to the arrow beside it and not one under it, as NOTES.md says.
- Units and printing: 5,900 solved sketches that mix every unit, with sizes from 0.001 mm to 9999 m,
  overhangs and built-in ends. Support forces, peaks, rounding and the graphs' columns all agree with a
  separate solver in exact fractions.
- About 70 sketches by hand, options that are repeated or misspelled, and files that are empty, in
  UTF-16 or with only CR. Nothing made the program panic.
