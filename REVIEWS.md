# Reviews

## 2027-01-09, at e538610

**No bug found.** All of this was tried on the built server:

- Six towns of one to six restorers played 114 days each, against a separate model written for this
  review. It compared each move's error, and each day's coins, racks, yards, queues and diaries. That took
  in 472 gifts, full racks, leaving and rejoining, and 66 commissions with up to six entries. Only hour
  dials earned wages there, so those of the moon and the seasons were read and not played.
- About 21,000 random trials of up to 40 wheels agreed with that model on fit, jams and exact rates.
- 32 gifts and scraps of one wheel at once paid once. So did 32 gifts with one key, repeated after a kill.
  A rival couldn't give the wheel, or use the key. Deleting an account left no tower behind, even in a
  race with founding a town, or just before a kill.
- 300 towns missed 120 dawns each, and the server was killed three more times as it caught up. That took
  10 seconds, and every wage was right. Data from before commissions was upgraded as NOTES.md says.
- Odd names, markup in the picture, extreme wheel numbers, malformed bodies and calls with no token.

### For the owner to decide
README.md or NOTES.md names each of these, but each could hurt a player.

1. **A cut wheel can't be given,** though the ticket makes no such exception. Order a fine 8, wait a
   day and give it: 409 `not_salvaged`. A wheel that was drafted before there were commissions gets the
   same, so a long-time player with a full rack can still only destroy those. See NOTES.md's open question.
2. **One person with many accounts can stop others' orders.** With `STET_MEMORY=160M`, 200 accounts sent
   60,000 keyed writes in under a minute. Another player's order and a new town then got 507, and
   signing up got 503. Dawns, wishes and gifts went on. Ten seconds after the writes stopped, orders
   worked again, but sign-ups still didn't after a restart. One account alone only got itself refused.
   Should accounts have a smaller quota of keys?
3. **Strangers can fill a town, under a member's name.** Four accounts joined a town of two, all as
   "A", which was already a tower's name. The next got `town_full`, and nobody can remove them.
   Standings and a commission's result show only the name, so nobody can tell which "A" is which. A name
   of just a soft hyphen or U+3164 is accepted too, and looks blank.
4. **Rivals can tell what you drafted, and that you ordered.** In a town of two, wheel 3 left the yard
   early, its drafter went to the back of the queue, and the yard's numbers skipped 7, which was her order.
