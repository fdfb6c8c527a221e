# Notes

## Open questions about the spec
- **Does a conflicting loop jam the clock if nothing drives it?** Here it doesn't, as in a real
  clock. It jams once the drive reaches it.
- **Does the game end?** The spec names no end, so a town runs for as long as it has a tower, and
  its towers are ranked by what they have earned. An abandoned town still holds every dawn.
- **Should the cutter refuse a wheel that fits nowhere in your tower?** Here it takes up to 34 coins
  for one, and only a trial would have warned you. Coarse wheels of about 90 teeth or more fit in no
  tower, and a fine 120 has no place in about one tower in eleven.
- **May rivals work out what you drafted, and when you ordered?** Here they can, since they see a wheel
  leave the yard, the queue move, and a gap in the town's wheel numbers. Numbering orders by tower
  would hide the orders.
- **Should giving up a tower wait for a dawn that's due?** Here it doesn't, so the wheel that it would
  have drafted can go to a rival, and the days that an outage missed may bring less salvage.
- **Should an account have a quota?** Here it has only the server library's 100,000 idempotency keys a
  day. Their replies can hold over 150 MB, which on a small server gets others a 507 for a new town.

## Rules that must always hold
1. My dials turn at exactly the rate, and in the direction, that my wheels' tooth counts give.
2. Two wheels drive each other only when their sizes and the spacing of their shafts agree, and
   nothing in my frame overlaps or sticks out.
3. A loop with conflicting ratios jams my clock once the drive reaches it, and nothing else does.
4. A wheel has only one owner. Nobody else can draft, mount or take a wheel of mine.
5. I'm paid once for each whole day that a dial stays close to the sky, and for no other day.
6. I never spend coins that I don't have, and nobody else can spend mine. They only go to the cutter,
   and only come from wages and scrap.
7. The draft is fair: nobody sees my wishes, and nobody behind me in the queue gets a wheel that I
   wanted more than the one I got. Nobody gets two at one dawn, or jumps the queue.
8. Nobody has more than 40 wheels, moves their tower's fixed shafts, or backdates a dial's run.

## Other rules
- A restorer has one tower at a time. Giving it up, or deleting the account, destroys its wheels,
  coins and score. A town goes with its last tower.
- Any restorer can see any town, and join one that has room, at the back of its queue. Rivals see a
  tower's name, earnings, last wages and place in the queue, and aren't shown its wheels.
- A name is 1 to 40 printable characters, and needn't be unique. Invisible ones, such as a soft
  hyphen, count as printable.
- A town's first day begins when it's founded, with six wheels in the yard. It keeps the length of
  day that it was founded with.
- Clocks run through an outage: each missed dawn is held when the server is back. While a town's dawn
  is due, joining it, orders, scrapping, wishes, mounting and setting get 409 `dawn`, and can be tried
  again. A tower can still be given up, and then takes no part in that dawn.
- Wishes stand until they're replaced, and skip wheels that have left the yard. A wheel can be drafted
  at the dawn that ends its `last_day`.
- Wheels at the cutter count toward the 40. A restorer with 40 is passed over in the draft, and keeps
  their place.
- An order can't be canceled, and a mounted wheel can't be scrapped. A price's fraction of a coin is
  dropped.
- A new layout only restarts the dials whose rates it changes.
- A dial's error counts whole turns, so one that laps the sky isn't close to it.
- The diary keeps the last 14 days.
