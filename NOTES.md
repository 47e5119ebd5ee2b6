# Notes

## Open questions
SPEC.md is a brief, so these were decided without the owner.
- **Should a position with no dimension be refused?** It's placed by character spacing, and the
  report marks it. A sketch with no dimension at all has no scale, and is refused.
- **Are two triangles "solvable by balance alone"?** Yes. All loads are vertical, so neither one
  pushes sideways.
- **Are hinges, applied couples, sloping arrows or tapering loads needed?** SPEC.md names none, so
  they're refused. A built-in end is read, since a cantilever can't be drawn without one.

## Rules that must always hold
1. The support forces and their turning effects balance the loads exactly.
2. A written dimension is always kept, however the sketch is spaced. Dimensions that contradict
   each other are refused.
3. A beam that is unstable, or can't be solved by balance alone, is refused with the reason, and
   every other beam is solved.
4. No arrow, support or number in my sketch is dropped, and no label goes to an arrow by a guess.
5. The peaks are the true peaks: nowhere on the beam is the shear or the bending moment beyond them.
6. Each column of a graph shows the point of the beam that's drawn above it.
