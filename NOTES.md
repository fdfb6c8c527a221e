# Notes

## Rules that must always hold
1. My dials turn at exactly the rate, and in the direction, that my wheels' tooth counts give.
2. Two wheels drive each other only when their sizes and the spacing of their shafts agree, and
   nothing in my frame overlaps or sticks out.
3. A loop with conflicting ratios jams my clock once the drive reaches it, and nothing else does.
4. A wheel has only one owner. Nobody else can draft, mount or take a wheel of mine.
5. I'm paid once for each whole day that a dial stays close to the sky, and for no other day.
6. I never spend coins that I don't have, and nobody else can spend mine. They only go to the cutter,
   and only come from wages and scrap.
7. The draft is fair: nobody sees my wishes, and nobody behind me in the queue gets a wheel that I
   wanted more than the one I got. Nobody gets two at one dawn, or jumps the queue.
8. Nobody has more than 40 wheels, moves their tower's fixed shafts, or backdates a dial's run.
9. The cutter never takes an order for a wheel that has no place in my tower, and never says
   `no_place` of a wheel that has one.
10. A refused order costs me nothing: no coins, no time at the cutter and no room in my rack.

## Other rules
- A restorer has one tower at a time. Giving it up, or deleting the account, destroys its wheels,
  coins and score.
- A town has no last day. It runs for as long as it has a tower, even if nobody plays, and goes with
  its last one.
- Any restorer can see any town, and join one that has room, at the back of its queue. Rivals see a
  tower's name, earnings, last wages and place in the queue, and aren't shown its wheels.
- Rivals may work out what you drafted, and that you ordered something. They see a wheel leave the
  yard, the queue move, and a gap in the town's wheel numbers.
- Accounts have no quota of their own, only the server library's 100,000 idempotency keys a day.
- A name is 1 to 40 printable characters, and needn't be unique. Invisible ones, such as a soft
  hyphen, count as printable.
- A town's first day begins when it's founded, with six wheels in the yard. It keeps the length of
  day that it was founded with.
- Clocks run through an outage: each missed dawn is held when the server is back. While a town's dawn
  is due, joining it, orders, scrapping, wishes, mounting and setting get 409 `dawn`, and can be tried
  again.
- A tower can be given up while dawn is due. It takes no part in that dawn, so the wheel that it would
  have drafted can go to a rival.
- Wishes stand until they're replaced, and skip wheels that have left the yard. A wheel can be drafted
  at the dawn that ends its `last_day`.
- Wheels at the cutter count toward the 40. A restorer with 40 is passed over in the draft, and keeps
  their place.
- An order's refusals come in this order: bad input, `no_tower`, `dawn`, `no_place`, `rack_full` and
  `too_few_coins`. A refused order takes no wheel number.
- Only orders need a place. Any wheel in the yard can be wished for and drafted, and a wheel with no
  place that's already owned or at the cutter stays, with no refund.
- An order can't be canceled, and a mounted wheel can't be scrapped. A price's fraction of a coin is
  dropped.
- A conflicting loop that nothing drives doesn't jam.
- A new layout only restarts the dials whose rates it changes.
- A dial's error counts whole turns, so one that laps the sky isn't close to it.
- The diary keeps the last 14 days.
