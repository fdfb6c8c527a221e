# Notes

## Open questions
- **Should U+2800, the blank Braille pattern, be ignored when names are compared?** It looks like a
  space, but Unicode calls it neither a space nor default ignorable. So for now it counts as a
  look-alike, and "Old Tom" with one on the end can join Old Tom's town.

## Rules that must always hold
1. My dials turn at exactly the rate, and in the direction, that my wheels' tooth counts give.
2. Two wheels drive each other only when their sizes and the spacing of their shafts agree, and
   nothing in my frame overlaps or sticks out.
3. A loop with conflicting ratios jams my clock once the drive reaches it, and nothing else does.
4. A wheel has only one owner. Nobody else can draft, mount or take a wheel of mine.
5. I'm paid wages once for each whole day that a dial stays close to the sky, and for no other day.
   The layout that stands at dawn counts for the whole of the day that it ends.
6. I never spend coins that I don't have, and nobody else can spend mine. They only go to the cutter,
   and only come from wages, prizes and scrap.
7. The draft is fair: nobody sees my wishes, and nobody behind me in the queue gets a wheel that I
   wanted more than the one I got. Nobody gets two at one dawn, or jumps the queue.
8. Nobody has more than 40 wheels, moves their tower's fixed shafts, or backdates a dial's run. Once a
   dawn or a setting has ended a run, no later layout brings it back.
9. The cutter never takes an order for a wheel that has no place in my tower, and never says
   `no_place` of a wheel that has one.
10. A refused order costs me nothing: no coins, no time at the cutter and no room in my rack.
11. A commission pays one prize at most, once, and only to its best entry. I only lose entered wheels
    by winning or giving up my tower.
12. A wheel is never in my tower and my entry at once, and an entry never has two cut wheels.
13. Until it's judged, my entry makes no difference to anything that a rival is shown.
14. A wheel is salvaged just if it was drafted from the yard, and that never changes.
15. A wheel that I give leaves my rack and reaches the yard together, once, and I'm paid for it once.
16. Only I can give a wheel of mine, and nobody gets it from the yard except by the draft.
17. A wrong password never deletes my account.
18. My wages and runs depend only on the layouts that stand at each dawn, and on the dials that I set.
19. Nobody joins my town under my tower's name.

## Other rules
- `DELETE /me` takes its password from the body. A JSON null counts as none, and anything else that isn't
  a string is wrong. Wrong guesses are slowed down, as they are at login.
- A restorer has one tower at a time. Giving it up, or deleting the account, destroys its wheels,
  entry, coins and score. A result that it won stays in the town's view, under the tower's name.
- A town has no last day. It runs for as long as it has a tower, even if nobody plays, and goes with
  its last one.
- Any restorer can see any town, and join one that has room, at the back of its queue. Rivals see a
  tower's name, earnings, last wages and place in the queue, and aren't shown its wheels.
- Rivals may work out what you drafted, and that you ordered something. They see a wheel leave the
  yard, the queue move, and a gap in the town's wheel numbers. They may also know a wheel that you give
  by its teeth, if they saw you draft it.
- A key counts toward its account's quota for 24 hours from when its write was saved, whichever session
  sent it. Refused writes, repeats, signing up, logging in and logging out don't count. An empty
  `KEYS_PER_ACCOUNT` counts as not set.
- A name is 1 to 40 printable characters. Invisible ones, such as a soft hyphen, count as printable.
  A letter is one of Unicode's category L, and a digit one of Nd, so "Ⅻ" or "½" alone isn't a name.
- Case is compared by Unicode's default rules, so "ß" matches "SS", and Turkish "ı" doesn't match "I".
  A space is any of Unicode's white space.
- Joining's refusals come in this order: bad input, 404, `has_tower`, `town_full`, `dawn` and `name_taken`.
- A given-up tower's name is free even while the town's last result still shows it as the winner.
- A town's first day begins when it's founded, with six wheels in the yard. It keeps the length of
  day that it was founded with.
- Clocks run through an outage: each missed dawn is held when the server is back. While a town's dawn
  is due, joining it, orders, scrapping, giving, wishes, mounting, setting, entering and withdrawing
  get 409 `dawn`, and can be tried again. Each commission is judged at its own missed dawn.
- A tower can be given up while dawn is due. It takes no part in that dawn, so the wheel that it would
  have drafted, or the prize that it would have won, can go to a rival.
- Wishes stand until they're replaced, and skip wheels that have left the yard. A wheel can be drafted
  at the dawn that ends its `last_day`.
- A list of wishes has 40 wheels at most, even if gifts have put more than that in the yard.
- Wheels at the cutter count toward the 40. A restorer with 40 is passed over in the draft, and keeps
  their place. Entered wheels count too, even at the dawn that they win, since judging follows
  the draft.
- An order's refusals come in this order: bad input, `no_tower`, `dawn`, `no_place`, `rack_full` and
  `too_few_coins`. A refused order takes no wheel number.
- A gift's refusals are scrapping's, in this order: `no_tower`, `dawn`, `no_wheel`, `not_ready`,
  `mounted` and `entered`. Then comes `not_salvaged`. A refused gift takes no wheel number.
- A wish for a given wheel's old number doesn't count for it. A wheel that's drafted again can be given
  again, and pays each time.
- Only orders need a place. Any wheel in the yard can be wished for and drafted, and a wheel with no
  place that's already owned or at the cutter stays, with no refund.
- An entry's refusals come in this order: bad input, `no_tower`, `dawn` and `no_commission`; then for
  each wheel in turn `no_wheel`, `not_ready`, `mounted` and `mounted_twice`; then `too_many_cut`,
  `does_not_fit` and `too_far`. A withdrawal can only meet the first four.
- In a tower's layout, `entered` comes where `mounted` does in an entry: for each wheel in turn, after
  `not_ready`.
- Every wheel of an entry counts as one of its wheels, even one that meshes with nothing. That goes for
  the limit on cut wheels, for a tie, and for what a winner gives up.
- A prize shows in a tower's `earned`, and not in the `last_wages` that rivals see.
- An entry is for one commission. A losing one isn't carried over to the next.
- Wheels that were owned before there were commissions count as cut, even if they were drafted, so they
  can't be given.
- An order can't be canceled, and a mounted wheel can't be scrapped. A price's fraction of a coin is
  dropped.
- A conflicting loop that nothing drives doesn't jam.
- A dial that stands still has a run too, which earns nothing. A jam counts as standing still.
- A dial's error counts whole turns, so one that laps the sky isn't close to it.
- The diary keeps the last 14 days.
