# Notes

## Open questions about the spec
- **Does a conflicting loop jam the clock if nothing drives it?** Here it doesn't, as in a real
  clock. It jams once the drive reaches it.
- **Does the game end?** The spec names no end, so a town runs for as long as it has a tower, and
  its towers are ranked by what they have earned.

## Rules that must always hold
1. My dials turn at exactly the rate, and in the direction, that my wheels' tooth counts give.
2. Two wheels drive each other only when their sizes and the spacing of their shafts agree, and
   nothing in my frame overlaps or sticks out.
3. A loop with conflicting ratios jams my clock, and nothing else does.
4. A wheel has only one owner. Nobody else can draft, mount or take a wheel of mine.
5. I'm paid once for each whole day that a dial stays close to the sky, and for no other day.
6. I never spend coins that I don't have, and nobody else can spend mine.
7. The draft is fair: nobody sees my wishes, and nobody behind me in the queue gets a wheel that I
   wanted more than the one I got.
