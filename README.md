# Wheels for the Tower Clock

This is a slow workshop game, which you play by sending requests to an HTTP service. Up to six restorers
share a town and its invented sky. Each has a tower with a drive and three empty dials, for the hours, the
moon and the seasons. You draft salvaged wheels or have new ones cut, fit them into your frame, and are
paid for each day that a dial keeps up with the sky. A whole clock takes about 16 wheels and three or four
weeks. Every ten days the town also commissions a table clock, and pays for the truest one that's built
from salvage.

## Your first wage

This example drives the hour dial of a new tower, and takes under a minute once the server is built. It
needs curl 7.82 or later, and jq. Run its steps in one shell, from the top of the project.

Build the server and start it, with a scratch folder for its data and days that last five seconds.

```sh
stet build
DATA=$(mktemp -d) DAY_SECONDS=5 tmp/main &
server=$!
url=http://127.0.0.1:8080
until curl -sf -o /dev/null $url/healthz; do sleep 1; done
```

Sign up, and found a town with your tower in it. `clock` sends a request with your token, and `tower`
reads a field of your tower.

```sh
token=$(curl -s $url/join --json '{"name": "ann", "password": "a long password"}' | jq -r .token)
clock() { route=$1; shift; curl -s "$url$route" -H "Authorization: Bearer $token" "$@"; }
tower() { clock /tower | jq -c "$1"; }
clock /towns --json '{"town": "Orlo", "tower": "Old Tom"}' | jq -c .drive
```

Every tower is different. Its drive turns clockwise 4 to 9 times a day, and the hour dial has to turn
clockwise once. So the drive gets a pinion of 8 teeth, and the dial gets a wheel with 8 teeth for each of
those turns. An idler of 60 teeth goes between them, so that both turn the same way. Order all three.

```sh
teeth=$(tower '8 * .drive.turns_per_day')
order() { clock /tower/wheels --json "{\"teeth\": $1, \"pitch\": \"fine\"}" | jq .wheel; }
pinion=$(order 8) idler=$(order 60) wheel=$(order $teeth)
```

Two fine wheels mesh when their shafts are 2 mm apart for each tooth that they have between them. Ask for
a spot where the idler meshes with both of the others.

```sh
x1=$(tower .drive.at.x) y1=$(tower .drive.at.y) r1=$((2 * (8 + 60)))
x2=$(tower '.dials[0].at.x') y2=$(tower '.dials[0].at.y') r2=$((2 * (60 + teeth)))
spot=$(clock "/spots?x1=$x1&y1=$y1&r1=$r1&x2=$x2&y2=$y2&r2=$r2" | jq '.spots[0]')
x=$(echo "$spot" | jq .x) y=$(echo "$spot" | jq .y)
```

Wait four or five days for the cutter, and mount the wheels. The next dawn sets the dial to the sky, and
the one after that pays for its first whole day.

```sh
until [ "$(tower '.wheels[-1].ready_on <= .day')" = true ]; do sleep 1; done
clock /tower/works -X PUT --json @- <<END | jq -c '.dials[0].spin'
{"mounts": [
  {"wheel": $pinion, "x": $x1, "y": $y1, "layer": 1},
  {"wheel": $idler, "x": $x, "y": $y, "layer": 1},
  {"wheel": $wheel, "x": $x2, "y": $y2, "layer": 1}]}
END
until [ "$(tower '.earned > 0')" = true ]; do sleep 1; done
tower '.diary[0].wages'
```

That prints how the dial turns, and then its first wage of 2 coins.

```text
{"turns_per_day":"1/1","direction":"clockwise","days_per_turn":1}
{"hours":2,"moon":0,"seasons":0}
```

Save a picture of your clock to open in a browser, and stop the server when you've finished playing. For
a game that lasts, see [Running a server](#running-a-server).

```sh
clock /tower/picture -o tmp/tower.html
kill $server
```

## The game

A town's days end at dawn, which pays the wages, hands out salvage and judges any commission that's due.
Your score is all that you've `earned`.

**Wheels** have 8 to 120 teeth. A `fine` wheel's radius is 2 mm for each tooth, and its teeth stand
4 mm beyond that. A `coarse` one's are 3 mm and 6 mm. You can own 40.

- **Salvage** is free. Three to five wheels reach the town's yard each dawn, and stay for three days.
  Rank the ones you want, in secret. At dawn each restorer in the queue gets their best wish that's
  left. Those who got one go to the back, in reverse order.
- **The cutter** makes a wheel for 4 coins and one more for every whole 4 teeth. It does one at a
  time, and takes a day for each 40 teeth or part of that. You start with 100 coins.
- **Scrapping** a spare wheel pays 2 coins. A spare is one that's ready, and isn't mounted or entered.
- **Giving** a spare wheel to the yard pays the same 2 coins. It's there at once, under a new
  number, and stays as long as one that arrived today. Anyone in town may draft it, and so may you.
  A cut wheel gets 409 `not_salvaged`, since the draft would turn it into salvage.

The cutter only makes a wheel that **has a place** in your tower, which means that a trial of it alone
would be accepted at some point of the frame, on a fixed shaft or not. What you have mounted doesn't
count. Any other order gets 422 `no_place` and costs nothing, and the message gives the most teeth that
your tower can take at that pitch. Every tower can take up to 100 fine teeth, or 66 coarse ones.
Salvage isn't checked, so try a larger wheel before you wish for it. A trial is free, and shows how any
wheels would run.

**The frame** is 1000 by 800 mm, with three layers. Wheels at the same point share a shaft and turn
together. The drive and the dials have fixed shafts, and you can put others anywhere.

- Two wheels **mesh** if they have the same layer and pitch, and their spacing is less than 1 mm from
  the sum of their radii. They turn in opposite directions, at rates in inverse ratio to their teeth.
- Any other two in a layer have to stay clear of each other's teeth. Shafts are 5 mm in radius and
  run through every layer, so a wheel has to clear all but its own. A layout that doesn't fit is refused.
- A loop with conflicting ratios can be mounted, but once the drive reaches it, it **jams** the whole
  clock.

**Wages** are paid at dawn, and only the layout that stands then counts. If a dial's rate isn't exactly
what it was at the last dawn, it's set to the sky and its run starts over. From then on its error adds
up, and it's paid for each whole day that it stays within its slack:

| Dial | One turn takes | Slack | Days 1 to 6 | From day 7 | From day 30 | From day 100 |
|-|-|-|-|-|-|-|
| hours | 1 day, clockwise | 10 minutes | 2 | 4 | 6 | 8 |
| moon | 17 to 37 days, either way | 30 minutes | 3 | 6 | 9 | 12 |
| seasons | 150 to 400 days, either way | 60 minutes | 5 | 10 | 15 | 20 |

You can set a dial that has drifted. That day isn't paid, and its run starts over, whatever
layouts come before or after.

So you can try other layouts during the day, and lose nothing if a dial has its old rate by dawn, from
any wheels. Its `days_run`, `minutes_ahead` and `next_wage` show what that dawn would give the present layout.

**Names.** A new town's or tower's name needs a visible letter or digit, in any script, or it gets 400.
Towns may share a name. But joining a town under the name of one of its towers gets 409 `name_taken`, until
that tower is given up. Names are shown as typed, and compared without regard to case, spaces, invisible
characters, or whether an accent is typed separately. Invisible means default ignorable, in Unicode.

## Commissions

From its first dawn, a town always has a `commission` for a table clock, which is open for ten days.
It asks for one dial that turns once in 2 to 20 days, in a given direction. The frame follows a
tower's rules, but has just two fixed shafts: a drive at (350, 400), which turns clockwise once a day,
and the dial at (650, 400).

**An entry** is made of wheels from your rack. All but one have to be `salvaged`, which means drafted
from the yard, and the dial may gain or lose 10 minutes a day at most. You can replace or withdraw it
until `last_day` ends, and rivals aren't shown it. Your tower shows it as `entry`, and each of its
wheels as `entered`. They count toward your 40, and can't be scrapped or mounted in your tower.

**Judging** is at the dawn that ends `last_day`, after wages and the draft. The entry that gains or
loses least wins. A tie goes to fewer wheels, and then to whoever was earlier in the queue before that
draft. The winner gets 200 coins, which count toward `earned`, and hands over the entry's wheels, too
late to make room in that draft. Every other entry ends, and its wheels go back to their rack. The town
shows the result as `last_commission`, and the next one opens.

### Planning an entry

Say that the commission is for 7.25 days, clockwise. Use four fine wheels: A on the drive turns B on a
middle shaft, and C on that shaft turns D on the dial. Then the dial turns clockwise, once in
(B × D) / (A × C) days.

1. **Draft three, and work out the fourth.** With a salvaged 20, 24 and 60 as A, C and D, you need
   B = 7.25 × 20 × 24 / 60 = 58.
2. **Check the gain,** since B is seldom whole. It's 1,440 × (exact B / your B − 1) minutes a day, so a
   59 would lose 24.4, which is too far. The nearest whole B is always close enough if it has 72 teeth
   or more. Otherwise, try your wheels in other roles.
3. **Find the middle shaft.** It's 2 × (20 + 58) = 156 mm from the drive, and 2 × (24 + 60) = 168 mm
   from the dial. Those have to add up to at least the 300 mm between the two. One of the answers from
   `GET /spots` is (494, 339).
4. **Try it** with `POST /tower/entry/trial`, before you order B from the cutter. A and B go in layer 1,
   and C and D in layer 2.
5. **Enter it** with `PUT /tower/entry`, once B is ready.

For an anticlockwise dial, put a salvaged idler between A and B, or between C and D. It reverses the
dial without changing its period, whatever its teeth.

## Routes

All but joining, logging in and `GET /healthz` need a token, which lasts 30 days. A refusal is
`{"error", "message"}`. A write that repeats an `idempotency-key` header within 24 hours is only done once.
Once you've used your quota of keys, which is usually 200 in 24 hours, a write with a new one gets 429
`too_many` and changes nothing. Repeats of earlier keys still work, and so do writes with no key.

| Route | Input | What it does |
|-|-|-|
| `POST /join`, `POST /login` | `name`, `password` | Returns a token |
| `POST /logout` | | Ends the session |
| `DELETE /me` | `password` | Ends the account. A wrong password gets 403 `bad_password`. You can leave it out for ten minutes after login |
| `GET /towns` | `?from=&limit=` | Lists towns, a page at a time |
| `POST /towns` | `town`, `tower` | Founds a town, with your tower in it |
| `GET /towns/:id` | | Its sky, yard, standings, commissions and next dawn |
| `POST /towns/:id/towers` | `tower` | Takes a tower there |
| `GET /tower` | | Your coins, wheels, wishes, entry, diary, and each dial's exact rate and drift |
| `GET /tower/picture` | | Your frame, as a web page |
| `DELETE /tower` | | Gives up your tower |
| `PUT /tower/wishes` | `wheels` | Ranks the yard's wheels, best first |
| `POST /tower/wheels` | `teeth`, `pitch` | Orders a wheel that has a place in your tower |
| `DELETE /tower/wheels/:number` | | Scraps one |
| `POST /tower/wheels/:number/give` | | Gives a salvaged one to the yard, and returns it as the town's `yard` shows it |
| `PUT /tower/works` | `mounts`: `wheel`, `x`, `y`, `layer` | Replaces your whole layout |
| `POST /tower/trial` | `mounts`: `teeth`, `pitch`, `x`, `y`, `layer` | Tries any wheels, for free |
| `PUT /tower/entry` | `mounts`: `wheel`, `x`, `y`, `layer` | Replaces your whole entry. An empty list withdraws it |
| `POST /tower/entry/trial` | `mounts`: `teeth`, `pitch`, `x`, `y`, `layer` | Tries any wheels in the commission's frame, for free |
| `POST /tower/dials/:dial/set` | | Sets a dial at the next dawn |
| `GET /spots` | `?x1=&y1=&r1=&x2=&y2=&r2=` | Points at meshing distances from two shafts |

## Limits

- **Letters that only look alike count as different in names,** such as a Latin and a Cyrillic "o". U+2800,
  the blank Braille pattern, counts as a look-alike too. So "Old Tom" with one on the end can join Old
  Tom's town, and looks the same.
- **`DELETE /me` reads only a field named `password`, in the body.** One in the query, under another name,
  or in JSON that starts with a byte order mark and is labeled as a form or as text, counts as none. So
  within ten minutes of login, such a request deletes the account.

## Running a server

`stet build` writes the server to tmp/main. It takes these settings from its environment. A bad value stops
the start, and an empty `DAY_SECONDS` or `KEYS_PER_ACCOUNT` counts as not set.

| Setting | What it sets | If it isn't set |
|-|-|-|
| `HOST`, `PORT` | Where the server listens | 127.0.0.1 and 8080 |
| `DATA` | The folder for its data | data/ |
| `DAY_SECONDS` | The length of a day, from a second to a week. A town keeps the one that it was founded with | 24 hours |
| `KEYS_PER_ACCOUNT` | How many idempotency keys an account may use in 24 hours, from 1 to 100,000 | 200 |

**Enough accounts can still fill any server,** and anyone can sign up for more. Each key's reply stays in
memory for 24 hours. That's about 1 KB for a new tower, and 13 KB for one with a train of 40 wheels. So at
the usual quota **one account can take about 3 MB**, or 0.2 MB if its tower is new, and that grows in step
with the quota. Once three quarters of the memory limit (`STET_MEMORY`) is in use, writes that add data
get 507 for everyone, and sign-ups fail, until keys expire. With `STET_MEMORY=160M`, that takes some 40
accounts with the largest towers, or 500 with new ones.

Data from earlier releases still opens. Names that were saved before there were rules on them stay
as they are.

## What's proved, and what's only tested

`stet prove --thorough` checks the proofs, and `stet test --thorough --scripts` runs the tests.

**These are proved of the code that works out each answer,** whatever it's given.

- Wheels mesh, and a layout fits, exactly when the distances above say so.
- Rates and directions follow exactly from tooth counts, and no shaft turns unless the drive forces it
  to. A clock is jammed exactly when no rates would satisfy its wheels.
- A dial earns the table's wage exactly when it has run a whole day and is within its slack. A jammed,
  still or backward dial earns nothing.
- If you have a tower and dawn isn't due, the cutter says `no_place` exactly when the wheel has none.
  Every new tower's shafts have a place for up to 100 fine teeth, or 66 coarse ones.
- A gift is taken exactly when dawn isn't due and the wheel is your own spare salvage. It then moves to the
  yard as described above, and pays 2 coins. A refused gift, order or entry changes nothing.
- The best of the entries that were collected wins a commission. Collecting them is only tested.
- Your wishes, coins and entry make no difference to a town's view, or to a rival's tower, picture or
  trials (src/privacy.stet). What comes of them can still show, as when your entry wins.

**These are proved of what every route and job saves** (src/rules.stet).

- **Days** pass one at a time, and never early. While dawn is due, no tower is taken or edited.
- **Pay.** Dawn pays each tower just what its stored wheels earned, and 200 more to a winner. Coins start at
  100, never go below 0, only go to the cutter at its price, and only come from wages, prizes and scrap.
- **Runs.** A layout restarts no dial. Dawn restarts exactly the dials whose rates differ from those before
  the day's first layout, and a run is never backdated.
- **Wheels** keep their teeth, and never pass straight from one owner to another. Only their owner can mount,
  scrap or give them. A rack holds 40, a layout fits its frame, and no gift turns a cut wheel into salvage.
- **The draft** is the only way to own a wheel from the yard, and gives you at most one that you wished
  for. Unless your rack is full, any there that you'd have liked better went to someone ahead of you.
- **Commissions** don't change while they're open, and each is judged once. An entry fits, is within 10
  minutes a day, and has one cut wheel at most. Its wheels are its entrant's own, aren't in a tower, and are
  only lost by winning or with the tower.
- **A town** has one to six towers, and nobody jumps its queue between dawns. A new name has a visible
  letter or digit, and a new tower's isn't the same as another in its town.

**The proofs have limits.** They trust the store and sign-in, and each route to pass on the real caller and
what they sent. Apart from gifts, they don't say that a valid move is accepted, and they don't say that dawn
comes, or how long a reply takes. They leave out calls that panic, which save nothing. Some rules rest on
checks that panic, which every dawn makes of its time, its queue, its picks and the winner's wheels.

**These are only tested.**

- Valid moves are accepted and do what was asked, and refusals come in the right order. A long random game
  is compared with a plain model of the rules (src/model.tests).
- Replies show the right things, and no other reply gives away your wishes or your entry, or what you
  ordered or mounted.
- Each dial is paired with its own shaft and its own part of the sky, and a tower has room for a whole clock.
- The queue's order after a draft, the salvage that arrives and how long it stays, the cutter's days, a
  town's first day and the invented skies are as described.
- The right characters count as visible, the right names count as the same, and a given-up name is free.
- A wrong password doesn't delete an account, within the limit above.
- Crashes, races and retries lose nothing and pay nothing twice, and rows from earlier releases still play.
- The quota of keys holds, and a flood of them from 200 accounts doesn't stop others (test/flood.py).
- The example at the top runs as shown (test/readme.py).
- A yard copes with six full racks of gifts. That's slow/full_racks.sh, which is run by hand.
