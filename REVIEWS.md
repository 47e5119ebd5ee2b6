# Reviews

## 2027-01-09, after `--snap`

Two bugs, both in reading a sketch. Each sketch below exits with 0, with no option.

### Bug 1: a spread load is put on the wrong stretch, or cut short

Both sketches have a short row with a point load at one end, and another point load on the same line.

```text
  5 kN                    8 kN
   |        2 kN/m         |
   |       ________________|
   |       |               |
   v       v               v
   =========================
   ^                       o
   |< 2 m >|<---- 4 m ---->|
```

- **Right:** 2 kN/m from 2 m to 6 m, with 23/3 and 40/3 kN at the supports and a sagging peak of
  7.111 kN·m, or else a refusal. The bar and the whole label are over that stretch, and the 5 kN
  isn't in step with its arrows. The program gives those figures if the row has five arrows. Rule 4
  in NOTES.md says that no label goes to an arrow by a guess.
- **Got:** `2 kN/m  from 0 m to 2 m  4 kN down`, with 25/3 and 26/3 kN and a peak of 2.778 kN·m. There's
  no `*`. It's the same with no bar, and the label between the last two shafts.

```text
  5 kN             10 kN
   |        2 kN/m   |
   |_________________|______
   |           |     |     |
   v           v     v     v
   =========================
   ^                       o
   |<-------- 8 m -------->|
```

- **Right:** 2 kN/m from 0 m to 8 m, with 15.5 kN at each support and a peak of 27.5625 kN·m, or else a
  refusal. The row has three evenly spaced arrows under one bar, and runs from the first to the last.
  The program gives those figures if the 10 kN is on another line.
- **Got:** `2 kN/m  from 4 m* to 8 m  8 kN down`, with 9.5 and 13.5 kN and a peak of 23 kN·m.

Of 31,091 generated sketches with a row of two to six arrows among point loads, 193 lost some or all
of the row's stretch. Each of those rows had two or three arrows.

### Bug 2: a roller that touches its name is dropped

```text
        10 kN
          v
  =====================
  ^                ^  oC
  |<------ 6 m ------>|
```

- **Right:** a refusal. The beam has three supports, and is refused as not solvable by balance if the
  `C` is left out. A name may be beside its support, and `^A` is read as a pin named A. Rules 3 and 4
  in NOTES.md say that such a beam is refused, and that no support is dropped.
- **Got:** a beam on two pins, with `oC (pin)  at 5.1 m*  80/17 ≈ 4.706 kN up`.

The same goes for a wheel in a base. With `oA` under one `^` and `oB` under the other, the beam is only
on rollers, but it's solved as on two pins. Far from any other support, `oC` is refused.

### For the owner to decide

Each of these follows README.md or NOTES.md.
- **A title with no `#` can leave part of a cabin behind.** A line of words just over a label joins that
  load's name. Take two loads `cabin 5 kN`, 1.2 m apart on a 6 m span, with `Station beam` over the
  second. `--travel cabin` moves only the first, and gives at most 7 and 8 kN at the supports, where
  each needs 9 kN. Only the list of loads shows it. Should a name that merely ends in NAME be refused?
- **Distances from the left end are read as a chain, even under their ticks.** Take
  `|--------|--------------|`, with `2 m` centered under its middle tick and `6 m` ending under its last.
  That's solved as an 8 m beam. Should a length that straddles a tick be refused?
- **`--snap` refuses a cabin whose only dimension is its own spacing,** unless that's a whole number of
  steps, as 1.2 m isn't with `--snap 0.5m`. README.md invites such a sketch for `--travel`. This is
  the open question in NOTES.md.
- **A pin that's named `O` from below is solved as a roller.** The figures are the same, but with a real
  roller at the other end, the beam is called unstable.

The five limits in README.md behave as it says, and each can give a beam that wasn't meant. The owner
has already accepted the first four. The fifth solves a row with two tall ends as even.

### What was tried, and found sound

The generated sketches were checked against a separate solver in exact fractions.
- `--travel`: 3,000 sketches, with overhangs, built-in ends, upward loads and many ties, for peaks,
  support forces, cabin positions and ties. On 800, every column of both envelopes was measured.
- `--snap`: 6,000 sketches with missing and untied dimensions, for positions, `*`s, peaks and refusals.
  Also steps that are zero, tiny, huge or misspelled.
- 40,000 of the given cases with random typos. None made the program panic.
- About 60 sketches by hand: tapers, boxes, walls, feet and inches, wide characters, and names that
  look like marks.
- A file cut short at every byte, one with CRLF, a link, a folder, two sketches in one file, the
  program's own output, and a full disk.
- Speed: 800 loads among 400 untied dimensions take 0.1 s, and a cabin of 50 among 150 other loads takes
  2 s. That rose to 31 s only with 100 dimensions that each had a different denominator.
