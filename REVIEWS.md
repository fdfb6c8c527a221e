# Reviews

## 2027-01-09, at e538610

**No bug found.** All of this was tried on the built server:

- Six towns of one to six restorers played 114 days each, against a separate model written for this
  review. It compared each move's error, and each day's coins, racks, yards, queues and diaries. That took
  in 472 gifts, full racks, leaving and rejoining, and 66 commissions with up to six entries. Only hour
  dials earned wages there, so those of the moon and the seasons were read and not played.
- About 21,000 random trials of up to 40 wheels agreed with that model on fit, jams and exact rates.
- 32 gifts and scraps of one wheel at once paid once. So did 32 gifts with one key, repeated after a kill.
  A rival couldn't give the wheel, or use the key. Deleting an account left no tower behind, even in a
  race with founding a town, or just before a kill.
- 300 towns missed 120 dawns each, and the server was killed three more times as it caught up. That took
  10 seconds, and every wage was right. Data from before commissions was upgraded as NOTES.md says.
- Odd names, markup in the picture, extreme wheel numbers, malformed bodies and calls with no token.

### For the owner to decide
README.md or NOTES.md names each of these, but each could hurt a player.

1. **A cut wheel can't be given,** though the ticket makes no such exception. Order a fine 8, wait a
   day and give it: 409 `not_salvaged`. A wheel that was drafted before there were commissions gets the
   same, so a long-time player with a full rack can still only destroy those.
2. **One person with many accounts can stop others' orders.** With `STET_MEMORY=160M`, 200 accounts sent
   60,000 keyed writes in under a minute. Another player's order and a new town then got 507, and
   signing up got 503. Dawns, wishes and gifts went on. Ten seconds after the writes stopped, orders
   worked again, but sign-ups still didn't after a restart. One account alone only got itself refused.
   Should accounts have a smaller quota of keys?
3. **Strangers can fill a town, under a member's name.** Four accounts joined a town of two, all as
   "A", which was already a tower's name. The next got `town_full`, and nobody can remove them.
   Standings and a commission's result show only the name, so nobody can tell which "A" is which. A name
   of just a soft hyphen or U+3164 is accepted too, and looks blank.
4. **Rivals can tell what you drafted, and that you ordered.** In a town of two, wheel 3 left the yard
   early, its drafter went to the back of the queue, and the yard's numbers skipped 7, which was her order.

## 2027-01-09, at bd7b7fc

**No bug found.** This one looked where the last didn't. All of it was tried on the built server:

- **Whole clocks.** Eleven towers built all three trains from cut wheels, and ran for 339 days against a
  separate model in exact fractions. Rates, drift, coins and all twelve wages in README.md's table agreed,
  through dials that drifted and 84 that were set again. The games began on the first release (83fc608),
  and went through an upgrade with another `DAY_SECONDS` and a 40-day outage. Each picture's wheels, sizes
  and arrows matched its tower, going by the markup.
- **Ties.** In 16 towns, four entries had the same gain. Fewer wheels won, and then the queue before that
  draft, even when the winner drafted at that dawn, or the best entrant had withdrawn or deleted their
  account. A scratch build dealt the salvage and commissions, and the real one took and judged the entries.
- **A month's outage** of ten towns with 60-second days and empty frames, backdated by that scratch build.
  Their 432,000 dawns took 27 seconds, and a new town kept its own time meanwhile.
- **The data folder.** A second server, a changed byte or a lost journal stopped the start. A link worked,
  and a folder that was swapped while in use got 503. While a file size limit blocked saving, orders were
  refused, and their retries were then charged once. A journal that was cut short after a kill started
  without its tail, and the log said so.
- **Accounts and lists.** Logging out and then a kill, a deleted account's name taken again, one key across
  sessions and routes, and paging through 232 towns, even after the cursor's town had gone.
- 150 random `/spots` against brute force, README.md's first train in 150 towers, and bad `DAY_SECONDS`.
  While 64 callers sent `no_place` orders or the largest `/spots`, another player waited 0.2 seconds at most.

Not seen: drafting salvage that has no place in the tower, since none came up, and a token's expiry.

### For the owner to decide
The four above still stand. The docs allow for these two as well, but each could hurt a player.

5. **A layout that's undone at once still ends every run.** On day 364, a tower whose dials had each run
   for over 330 days sent `PUT /tower/works` with no mounts, and then its old layout on the same day. All
   three runs went to 0. Its 40 coins a day take 100 days to come back, which costs 1,380. A player who
   sends only the wheels that they mean to add would lose the same. Should a run go on if its rate at dawn
   is what it was at the last one?
6. **A wrong password deletes a fresh session's account.** Within ten minutes of logging in, `DELETE /me`
   with `{"password": "wrong wrong"}` got 204, and the account and its tower were gone for good. Later it
   gets 403. README.md's "with `password`, ten minutes after login" doesn't say that one sent sooner is
   ignored, so a client that asks for it as a confirmation would accept anything.
