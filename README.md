# Wheels for the Tower Clock

A slow workshop game, as an HTTP service. Up to six restorers share a town and its invented sky.
Each has a tower with a drive and three empty dials, for the hours, the moon and the seasons. Draft
salvaged wheels or have new ones cut, fit them into your frame, and be paid for each day that a dial
keeps up with the sky. A whole clock takes about 16 wheels and three or four weeks. Every ten days
the town also commissions a table clock, and pays for the truest one that's built from salvage.

## Running it

    stet build
    DAY_SECONDS=60 tmp/main

It listens on `HOST`:`PORT` (127.0.0.1:8080), and keeps its data in `DATA` (data/). `DAY_SECONDS` is
the length of a day in new towns, from a second to a week. It's 24 hours if it isn't set.

`KEYS_PER_ACCOUNT` is how many idempotency keys an account may use in 24 hours, from 1 to 100,000. It's
200 if it isn't set. Any other value stops the start.

**Enough accounts can still fill any server,** and anyone can sign up for more. Each key's reply stays in
memory for 24 hours. That's about 1 KB for a new tower, and 13 KB for one with a train of 40 wheels. So at
the usual quota **one account can take about 3 MB**, or 0.2 MB if its tower is new, and that grows in step
with the quota. Once three quarters of the memory limit (`STET_MEMORY`) is in use, writes that add data
get 507 for everyone, and sign-ups fail, until keys expire. With `STET_MEMORY=160M`, that takes some 40
accounts with the largest towers, or 500 with new ones.

Sign up, and put the `token` that comes back in `TOKEN`:

    curl 127.0.0.1:8080/join --json '{"name": "ann", "password": "a long password"}'
    clock() { url=127.0.0.1:8080$1; shift; curl "$url" -H "Authorization: Bearer $TOKEN" "$@"; }

    clock /towns --json '{"town": "Orlo", "tower": "Old Tom"}'
    clock /tower/wishes -X PUT --json '{"wheels": [3, 1]}'
    clock /tower/wheels --json '{"teeth": 8, "pitch": "fine"}'
    clock '/spots?x1=360&y1=530&r1=136&x2=360&y2=270&r2=216'
    clock /tower/trial --json '{"mounts": [{"teeth": 8, "pitch": "fine", "x": 90, "y": 90, "layer": 1}]}'

After the next dawn you own wheels 3 and 7. Put the pinion in the frame, and have a look. It will
turn once you move it to your `drive.at`.

    clock /tower/works -X PUT --json '{"mounts": [{"wheel": 7, "x": 90, "y": 90, "layer": 1}]}'
    clock /tower/picture -o tower.html

## The game

**Names.** A new town's or tower's name needs a visible letter or digit, in any script, or it gets 400.
Invisible means default ignorable, in Unicode. Joining a town under the name of one of its towers gets
409 `name_taken`, until that tower is given up. Names are shown as typed, and compared without regard to
case, spaces, invisible characters, or whether an accent is typed separately.
Towns may share a name, and names that
were saved before these rules stay as they are.

**Wheels** have 8 to 120 teeth. A `fine` wheel's radius is 2 mm for each tooth, and its teeth stand
4 mm beyond that. A `coarse` one's are 3 mm and 6 mm. You can own 40.

- **Salvage** is free. Three to five wheels reach the town's yard each dawn, and stay for three days.
  Rank the ones you want, in secret. At dawn each restorer in the queue gets their best wish that's
  left. Those who got one go to the back, in reverse order.
- **The cutter** makes a wheel for 4 coins and one more for every 4 teeth. It does one at a time,
  and takes a day for each 40 teeth or part of that. You start with 100 coins, and scrap fetches 2.
- **Giving** a spare wheel to the yard pays the same 2 coins, as scrap. It's there at once, under a new
  number, and stays as long as one that arrived today. Anyone in town may draft it, and so may you.
  A cut wheel gets 409 `not_salvaged`, since the draft would turn it into salvage.

The cutter only makes a wheel that **has a place** in your tower, which means that a trial of it alone
would be accepted at some point of the frame, on a fixed shaft or not. What you have mounted doesn't
count. Any other order gets 422 `no_place` and costs nothing, and the message gives the most teeth that
your tower can take at that pitch. Every tower can take up to 100 fine teeth, or 66 coarse ones.
Salvage isn't checked, so try a larger wheel before you wish for it.

**The frame** is 1000 by 800 mm, with three layers. Wheels at the same point share a shaft and turn
together. The drive and the dials have fixed shafts, and you can put others anywhere.

- Two wheels **mesh** if they have the same layer and pitch, and their spacing is less than 1 mm from
  the sum of their radii. They turn in opposite directions, at rates in inverse ratio to their teeth.
- Any other two in a layer have to stay clear of each other's teeth. Shafts are 5 mm in radius and
  run through every layer, so a wheel has to clear all but its own. A layout that doesn't fit is refused.
- A loop with conflicting ratios can be mounted, but once the drive reaches it, it **jams** the whole
  clock.

For a first train, put 8 teeth on the drive and 8 times its `turns_per_day` on the hour dial, and ask
`/spots` where an idler of 60 teeth would mesh with both.

**Wages** are paid at dawn, and only the layout that stands then counts. If a dial's rate isn't exactly
what it was at the last dawn, it's set to the sky and its run starts over. From then on its error adds
up, and it's paid for each whole day that it stays within its slack:

| Dial | One turn takes | Slack | Days 1 to 6 | From day 7 | From day 30 | From day 100 |
|-|-|-|-|-|-|-|
| hours | 1 day, clockwise | 10 minutes | 2 | 4 | 6 | 8 |
| moon | 17 to 37 days, either way | 30 minutes | 3 | 6 | 9 | 12 |
| seasons | 150 to 400 days, either way | 60 minutes | 5 | 10 | 15 | 20 |

You can set a dial that has drifted. That day isn't paid, and its run starts over, whatever
layouts come before or after.

So you can try other layouts during the day, and lose nothing if a dial has its old rate by dawn, from
any wheels. Its `days_run`, `minutes_ahead` and `next_wage` show what that dawn would give the present layout.

## Commissions

From its first dawn, a town always has a `commission` for a table clock, which is open for ten days.
It asks for one dial that turns once in 2 to 20 days, in a given direction. The frame follows a
tower's rules, but has just two fixed shafts: a drive at (350, 400), which turns clockwise once a day,
and the dial at (650, 400).

**An entry** is made of wheels from your rack. All but one have to be `salvaged`, which means drafted
from the yard, and the dial may gain or lose 10 minutes a day at most. You can replace or withdraw it
until `last_day` ends, and rivals aren't shown it. Your tower shows it as `entry`, and each of its
wheels as `entered`. They count toward your 40, and can't be scrapped or mounted in your tower.

**Judging** is at the dawn that ends `last_day`, after wages and the draft. The entry that gains or
loses least wins. A tie goes to fewer wheels, and then to whoever was earlier in the queue before that
draft. The winner gets 200 coins, which count toward `earned`, and gives up the entry's wheels. All
others go back to their racks. The town shows the result as `last_commission`, and the next one opens.

### A first entry, by hand

Say that the commission is for 7.25 days, clockwise. Use four fine wheels: A on the drive turns B on a
middle shaft, and C on that shaft turns D on the dial. Then the dial turns clockwise, once in
(B × D) / (A × C) days.

1. **Draft three, and work out the fourth.** With a salvaged 20, 24 and 60 as A, C and D, you need
   B = 7.25 × 20 × 24 / 60 = 58, so order a 58 from the cutter.
2. **Check the gain,** since B is seldom whole. It's 1,440 × (exact B / your B − 1) minutes a day, so a
   59 would lose 24.4, which is too far. The nearest whole B is always close enough if it has 72 teeth
   or more. Otherwise, try your wheels in other roles.
3. **Find the middle shaft.** It's 2 × (20 + 58) = 156 mm from the drive, and 2 × (24 + 60) = 168 mm
   from the dial. Those have to add up to at least the 300 mm between the two. One answer is (494, 339).

       clock '/spots?x1=350&y1=400&r1=156&x2=650&y2=400&r2=168'

4. **Try it,** before you pay the cutter. A and B go in layer 1, and C and D in layer 2.

       clock /tower/entry/trial --json '{"mounts": [
         {"teeth": 20, "pitch": "fine", "x": 350, "y": 400, "layer": 1},
         {"teeth": 58, "pitch": "fine", "x": 494, "y": 339, "layer": 1},
         {"teeth": 24, "pitch": "fine", "x": 494, "y": 339, "layer": 2},
         {"teeth": 60, "pitch": "fine", "x": 650, "y": 400, "layer": 2}]}'

5. **Enter it,** once the 58 is ready, with your own wheels' numbers.

       clock /tower/entry -X PUT --json '{"mounts": [
         {"wheel": 2, "x": 350, "y": 400, "layer": 1}, {"wheel": 19, "x": 494, "y": 339, "layer": 1},
         {"wheel": 8, "x": 494, "y": 339, "layer": 2}, {"wheel": 11, "x": 650, "y": 400, "layer": 2}]}'

For an anticlockwise dial, put a salvaged idler between A and B, or between C and D. It reverses the
dial without changing its period, whatever its teeth.

## Routes

All but joining, logging in and `GET /healthz` need a token, which lasts 30 days. A refusal is
`{"error", "message"}`. A write that repeats an `idempotency-key` header within 24 hours is only done once.
Once you've used your quota of keys, a write with a new one gets 429 `too_many` and changes nothing.
Repeats of earlier keys still work, and so do writes with no key.

| Route | Input | What it does |
|-|-|-|
| `POST /join`, `POST /login` | `name`, `password` | Returns a token |
| `POST /logout` | | Ends the session |
| `DELETE /me` | `password` | Ends the account. A wrong password gets 403 `bad_password`. You can leave it out for ten minutes after login |
| `GET /towns` | `?from=&limit=` | Lists towns, a page at a time |
| `POST /towns` | `town`, `tower` | Founds a town, with your tower in it |
| `GET /towns/:id` | | Its sky, yard, standings, commissions and next dawn |
| `POST /towns/:id/towers` | `tower` | Takes a tower there |
| `GET /tower` | | Your coins, wheels, wishes, entry, diary, and each dial's exact rate and drift |
| `GET /tower/picture` | | Your frame, as a web page |
| `DELETE /tower` | | Gives up your tower |
| `PUT /tower/wishes` | `wheels` | Ranks the yard's wheels, best first |
| `POST /tower/wheels` | `teeth`, `pitch` | Orders a wheel that has a place in your tower |
| `DELETE /tower/wheels/:number` | | Scraps one |
| `POST /tower/wheels/:number/give` | | Gives a salvaged one to the yard, and returns it as the town's `yard` shows it |
| `PUT /tower/works` | `mounts`: `wheel`, `x`, `y`, `layer` | Replaces your whole layout |
| `POST /tower/trial` | `mounts`: `teeth`, `pitch`, `x`, `y`, `layer` | Tries any wheels, for free |
| `PUT /tower/entry` | `mounts`: `wheel`, `x`, `y`, `layer` | Replaces your whole entry. An empty list withdraws it |
| `POST /tower/entry/trial` | `mounts`: `teeth`, `pitch`, `x`, `y`, `layer` | Tries any wheels in the commission's frame, for free |
| `POST /tower/dials/:dial/set` | | Sets a dial at the next dawn |
| `GET /spots` | `?x1=&y1=&r1=&x2=&y2=&r2=` | Points at meshing distances from two shafts |

## Limits

- **Letters that only look alike count as different in names,** such as a Latin and a Cyrillic "o". U+2800,
  the blank Braille pattern, counts as a look-alike too. So "Old Tom" with one on the end can join Old
  Tom's town, and looks the same.
- **`DELETE /me` reads only a field named `password`, in the body.** One in the query, under another name,
  or in JSON that starts with a byte order mark and is labeled as a form or as text, counts as none. So
  within ten minutes of login, such a request deletes the account.

## What's proved

These hold of the code that works out each answer, whatever it's given:

- **Meshes and fit.** Two wheels mesh exactly when their layer, pitch and spacing agree. A layout passes
  the check for fit exactly when its teeth keep the distances above from each other, from every shaft
  and from the frame's edge.
- **A place.** The search for a wheel's place finds one exactly when the wheel alone would fit at some
  point of the frame, and the most teeth that it works out are exact. Every set of shafts that's invented
  for a tower has a place for up to 100 fine teeth, or 66 coarse ones.
- **Orders.** If you have a tower and its dawn isn't due, the cutter says `no_place` exactly when the
  wheel has none there, whatever your wheels and coins. An order that it refuses changes nothing.
- **Gifts.** A gift is taken exactly when dawn isn't due and the wheel is yours, ready, salvaged, and in
  neither your tower nor your entry. It then leaves your rack, and is in the yard with the same teeth
  and pitch, the town's next number and a `last_day` two days off. You get 2 coins, and nothing else
  changes. One that's refused changes nothing.
- **Rates.** In a running clock the drive keeps its rate, every two wheels in mesh turn in the exact
  ratio of their teeth and in opposite directions, and no shaft turns unless the drive forces it to. A
  clock is jammed exactly when no rates at all would satisfy its wheels.
- **Wages.** A dial earns the table's wage exactly when it has run a whole day and is within its slack.
  A dial that's within its slack was also within it at every earlier dawn of its run. A jammed, still
  or backward dial earns nothing.
- **Judging.** When a commission's last day ends, the best of the entries that were collected wins. That's
  the one that gains or loses least, then the one with fewer wheels, and then the earlier in the queue.
  Collecting each tower's entry for judging is only tested.

These hold of what every route and job saves. They're in src/rules.stet, which also checks all but
the last two of them at run time.

- **Days** pass one at a time, and never before the town's `next_dawn`, which then moves on by one day.
  A town keeps its sky and its length of day. While dawn is due, no tower is taken or edited, and no
  wheel is ordered or mounted.
- **Dawn** pays every tower just what its stored wheels earned that day, and 200 more to a commission's
  winner. Nothing else adds to its earnings.
- **Layouts** fit their frame, and a tower keeps its town and its fixed shafts.
- **Runs.** Moving wheels restarts no dial, and the rates from before the day's first move are remembered
  until dawn. Dawn restarts exactly the dials whose rates differ from those, and pays them nothing. A run
  only ever starts over from today, so no layout undoes a setting or a dawn's restart.
- **Coins** start at 100, and never go below 0. They only go to the cutter, at its price, and only come
  from wages, prizes and scrap. Nobody else can spend them.
- **Wheels** keep their teeth, and never pass straight from their owner to another. Only their owner can
  mount, scrap or give them. An ordered one waits until at least the next day for any of those, and a
  mounted one isn't scrapped or given. A rack holds 40. A wheel is only ordered if it has a place in its
  owner's tower. It becomes salvaged when it's drafted, and that never changes otherwise.
- **The yard.** A restorer can only add a wheel to an existing town's yard by giving up salvage with the
  same teeth and pitch. So no gift turns a cut wheel into salvage.
- **The draft** is the only way to own a wheel from the yard. It gives you one at most, which you wished
  for. Unless your rack is full, any wheel in the yard that you'd have liked better went to someone
  ahead of you. Between dawns, a queue only changes as restorers join at the back or leave.
- **Commissions** ask for 2 to 20 days, and don't change while they're open. Each is judged once, at the
  dawn that ends its tenth day, and no dawn leaves a town without one. The winning wheels leave the game,
  and make no room in that dawn's draft. The result names their tower, and stays until the next.
- **An entry** fits its frame, is within 10 minutes a day, and has one cut wheel at most. Only its owner
  changes it, until dawn ends it along with its commission. Its wheels are only lost by winning, or with
  the tower.
- **Names.** A name that's given to a town or a tower has a visible letter or digit, and a tower's isn't
  the same as any other in its town. Which characters are visible, and which names are the same, is
  only tested.
- **An entered wheel** is always its entrant's own, and is never in a tower too.
- **A town** has one to six towers, each with one place in its queue. Nobody owns a wheel there without
  one of those towers.

**Secrets.** Your wishes, coins and entry make no difference to a town's view, or to a rival's tower,
picture or trials, even when one of those requests is refused (src/privacy.stet). What comes of them can
still show, as when the wheel that you wished for leaves the yard at dawn, or your entry wins.

**Where the proofs stop.**

- Apart from gifts, they don't say that a valid move is accepted, or saves what was asked for. Nor do
  they say that dawn comes.
- They trust the store and sign-in, and each route to pass on the real caller and what they sent.
- They leave out calls that panic, which save nothing. Some rules rest on such checks, which every dawn
  makes: that it's due, that its queue has no repeats and only its own towers, that each pick is still
  in the yard, and that the winner owns the entered wheels and loses just those.
- The proof of secrecy says nothing of how long a reply takes.

**Only tested:**

- That valid moves are accepted and do what was asked, such as replacing wishes or setting just one
  dial. A long random game is compared with a plain model of the rules (src/model.tests).
- That a good entry is accepted, the order of an entry's refusals, and the gain that `too_far` and a
  result show.
- Which refusal a gift gets, and that the town's view doesn't say who gave a wheel.
- That each dial is paired with its own shaft and its own part of the sky. A whole clock is built to a
  town's view, and followed to its wages.
- What replies show, including runs, drift, the sky's directions, fractions in lowest terms and the teeth in
  a `no_place` message.
- That a tower's largest wheel fits on a fixed shaft, so that only `no_place` needs a search of the frame.
- The queue's order after a draft, what salvage arrives and how long it stays, the cutter's days, the
  length of a town's first day, and the ranges of an invented sky.
- That wheels from before there were commissions count as cut.
- That no other reply gives away your wishes or your entry, even once it has lost, and that none
  shows a rival what you ordered or mounted.
- That a name is free once its tower is given up, and that `name_taken` comes last.
- That a wrong password never deletes an account.
- The quota of keys, and that a flood of them from 200 accounts doesn't stop others (test/flood.py).
- That crashes, races and retries lose nothing and pay nothing twice.
- That a tower has room for a whole clock. One is planned for each of the 256 most lopsided towers.
- That a yard copes with six full racks of gifts. That's slow/full_racks.sh, which is run by hand.
