# Notes

## Open questions
There are none.

## Rules that must always hold
1. **Rates.** My dials turn at exactly the rate, and in the direction, that my wheels' tooth counts give.
2. **The frame.** Two wheels drive each other only when their sizes and the spacing of their shafts
   agree. Nothing in my frame overlaps or sticks out, and its fixed shafts never move.
3. **Jams.** A loop with conflicting ratios jams my clock once the drive reaches it, and nothing else does.
4. **Owning a wheel.** A wheel has only one owner, and nobody has more than 40. Nobody else can draft,
   mount, give or take a wheel of mine, and nobody gets one from the yard except by the draft.
5. **Runs.** I'm paid wages once for each whole day that a dial stays close to the sky, and for no other
   day. My wages and runs depend only on the dials that I set, and on the layout that stands at each
   dawn, which counts for the whole of the day that it ends. Nobody backdates a run, and once a dawn or
   a setting has ended one, no later layout brings it back.
6. **Coins.** I never spend coins that I don't have, and nobody else can spend mine. They only go to the
   cutter, and only come from wages, prizes and scrap. A refused order costs me nothing: no coins, no
   time at the cutter and no room in my rack.
7. **The draft** is fair. Nobody sees my wishes, and nobody behind me in the queue gets a wheel that I
   wanted more than the one I got. Nobody gets two at one dawn, or jumps the queue.
8. **A place.** The cutter never takes an order for a wheel that has no place in my tower, and never says
   `no_place` of a wheel that has one.
9. **Salvage.** A wheel is salvaged just if it was drafted from the yard, and that never changes.
10. **Gifts.** A wheel that I give leaves my rack and reaches the yard together, once, and I'm paid for
    it once.
11. **Entries.** A wheel is never in my tower and my entry at once, and an entry never has two cut wheels.
    Until it's judged, my entry makes no difference to anything that a rival is shown.
12. **Prizes.** A commission pays one prize at most, once, and only to its best entry. I only lose
    entered wheels by winning or giving up my tower.
13. **Passwords.** A wrong password never deletes my account.
14. **Names.** Nobody joins my town under my tower's name.

## Other rules

### Accounts and keys
- In `DELETE /me`, a `password` that's a JSON null counts as none, and anything else that isn't a string
  is wrong. Wrong guesses are slowed down, as they are at login.
- A key counts toward its account's quota for 24 hours from when its write was saved, whichever session
  sent it. Refused writes, repeats, signing up, logging in and logging out don't count.

### Towns and towers
- A restorer has one tower at a time. Giving it up, or deleting the account, destroys its wheels,
  entry, coins and score. A result that it won stays in the town's view, under the tower's name, though
  that name is free again.
- A town's first day begins when it's founded, with six wheels in the yard. The town has no last day. It
  runs for as long as it has a tower, even if nobody plays, and goes with its last one.
- Any restorer can see any town, and join one that has room, at the back of its queue. Rivals see a
  tower's name, earnings, last wages and place in the queue, and aren't shown its wheels.
- Rivals may work out what you drafted, and that you ordered something. They see a wheel leave the
  yard, the queue move, and a gap in the town's wheel numbers. They may also know a wheel that you give
  by its teeth, if they saw you draft it.
- `GET /towns` lists 50 towns at a time, unless `limit` asks for another number from 1 to 200.

### Names
- A name is 1 to 40 printable characters. Invisible ones, such as a soft hyphen, count as printable.
  A letter is one of Unicode's category L, and a digit one of Nd, so "Ⅻ" or "½" alone isn't a name.
- Case is compared by Unicode's default rules, so "ß" matches "SS", and Turkish "ı" doesn't match "I".
  A space is any of Unicode's white space.

### Dawn and wages
- Clocks run through an outage. Each missed dawn is held when the server is back, and each commission is
  judged at its own dawn.
- While a town's dawn is due, joining it, orders, scrapping, giving, wishes, mounting, setting, entering
  and withdrawing get 409 `dawn`, and can be tried again.
- A tower can be given up while dawn is due. It takes no part in that dawn, so the wheel that it would
  have drafted, or the prize that it would have won, can go to a rival.
- A dial that stands still has a run too, which earns nothing. A jam counts as standing still.
- A dial's error counts whole turns, so one that laps the sky isn't close to it.
- The diary keeps the last 14 days.

### Wheels
- A list of wishes, a layout, an entry or a trial lists 40 wheels at most.
- Wishes stand until they're replaced, and skip wheels that have left the yard. A wish for a given
  wheel's old number doesn't count for it. A wheel can be drafted at the dawn that ends its `last_day`.
- A restorer with 40 wheels is passed over in the draft, and keeps their place. Wheels at the cutter
  count toward the 40.
- An order can't be canceled or refunded, even an older one for a wheel that has no place.
- A wheel that's drafted again can be given again, and pays each time.
- Wheels that were owned before there were commissions count as cut, even if they were drafted, so they
  can't be given.

### Commissions
- Every wheel of an entry counts as one of its wheels, even one that meshes with nothing. That goes for
  the limit on cut wheels, for a tie, and for what a winner hands over.
- A prize isn't part of the `last_wages` that rivals see.

### The order of refusals
- **Joining:** bad input, 404, `has_tower`, `town_full`, `dawn` and `name_taken`.
- **An order:** bad input, `no_tower`, `dawn`, `no_place`, `rack_full` and `too_few_coins`. A refused one
  takes no wheel number.
- **Scrapping:** `no_tower`, `dawn`, `no_wheel`, `not_ready`, `mounted` and `entered`.
- **A gift:** those of scrapping, and then `not_salvaged`. A refused one takes no wheel number.
- **An entry:** bad input, `no_tower`, `dawn` and `no_commission`; then for each wheel in turn `no_wheel`,
  `not_ready`, `mounted` and `mounted_twice`; then `too_many_cut`, `does_not_fit` and `too_far`. A
  withdrawal can only meet the first four.
- **A tower's layout:** for each wheel in turn, `entered` comes where `mounted` does in an entry.
