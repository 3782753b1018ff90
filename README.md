# Drought Water Exchange

During a drought, the towns and farms along a river each get a weekly allowance of water. This HTTP
service lets them trade it, without overfilling a channel or taking the flow that has to stay there.

Each week has one *round*. A *planner* opens it with a *plan*, which gives the river and the
allowances. Traders then *seal* offers to buy or sell, which nobody else can see. When the planner
closes the round, the service accepts the most valuable workable trades in turn, allowing for what
seeps away between the seller and the buyer. It issues release and pumping schedules and bills, and
names the stretch of river that blocked each refused trade.

## Running a week

Build the service and start it. The first start creates the planner's account.

    stet build
    PLANNER_NAME=planner PLANNER_PASSWORD='a long password' tmp/main

It listens on `HOST` (127.0.0.1) and `PORT` (8080), and keeps its data in the folder `DATA` (data).
In this week, a farm at a dam sells water to a town below a gorge. Run it from another shell, with
curl 7.82 or later:

```sh
call() { curl -s "127.0.0.1:8080$2" -H "Authorization: Bearer $1" ${3:+--json} ${3:+"$3"}; echo; }
enter() {
  curl -s "127.0.0.1:8080/$1" --json "{\"name\": \"$2\", \"password\": \"a long password\"}" |
    sed 's/.*"token":"\([^"]*\)".*/\1/'
}
planner=$(enter login planner) farm=$(enter join farm) town=$(enter join town)

call "$planner" /rounds '{"week": "2027-03-08", "plan": {
  "sites": [{"name": "dam", "inflow": 1200}, {"name": "mouth"}],
  "channels": [{"name": "gorge", "from": "dam", "to": "mouth",
                "capacity": 1100, "protected_flow": 800, "seepage_percent": 10}],
  "allowances": [{"trader": "farm", "site": "dam", "units": 200},
                 {"trader": "town", "site": "mouth", "units": 300}]}}'

round=/rounds/2027-03-08
call "$farm" $round/offers '{"side": "sell", "units": 200, "price": 2.00}'
bid=$(call "$town" $round/offers '{"side": "buy", "units": 150, "price": 4.00}' | cut -d'"' -f4)
call "$planner" $round/close '{}'; sleep 1

call "$town" $round/releases              # 1100 into the gorge, of which 110 are lost
call "$town" $round/pumping               # the town pumps 390
call "$town" $round/bills                 # 280.00 for 90 units, from the farm's 100
call "$town" $round/offers/$bid/refusals  # the gorge would rise above its capacity
```

## Rationing and revising a week

With `"ration": true`, each allowance's `units` is an entitlement, and the service grants what the
river can spare. `priority` runs from 1, the default, which is served first, to 9. Those of one
priority get equal fractions of their entitlements, as far as the river allows. In the same shell:

```sh
orchard=$(enter join orchard)
plan() { echo '{"ration": true,
  "sites": [{"name": "dam", "inflow": '$1'}, {"name": "mouth"}],
  "channels": [{"name": "gorge", "from": "dam", "to": "mouth",
                "capacity": 1100, "protected_flow": 800, "seepage_percent": 10}],
  "allowances": [{"trader": "farm", "site": "dam", "units": 200, "priority": 2},
                 {"trader": "orchard", "site": "dam", "units": 100, "priority": 2},
                 {"trader": "town", "site": "mouth", "units": 300}]}'; }

call "$planner" /plans/preview "{\"plan\": $(plan 989)}"  # 67, 33 and 300, and nothing is stored
call "$planner" /rounds "{\"week\": \"2027-03-15\", \"plan\": $(plan 1200)}"  # all in full

round=/rounds/2027-03-15
call "$farm" $round/offers '{"side": "sell", "units": 40, "price": 3.00}'
call "$farm" $round/offers '{"side": "sell", "units": 80, "price": 2.00}'
call "$town" $round/offers '{"side": "buy", "units": 150, "price": 4.00}'

# The forecast falls, and the grants become 141, 70 and 300.
curl -s -X PUT "127.0.0.1:8080$round/plan" -H "Authorization: Bearer $planner" \
  --json "{\"plan\": $(plan 1100)}"; echo

call "$orchard" $round      # revision 1: 70 units of an entitlement of 100, limited by the gorge
call "$farm" $round/offers  # its cut of 59 took all of the dearer offer, and left 61 at 2.00
call "$planner" $round/close '{}'; sleep 1
call "$town" $round/bills   # 171.00 for 55 units, from the farm's 61
```

A revision replaces the whole plan. It shrinks a trader's offers to sell only as far as is needed to
leave them what they mean to keep, which is what they left unoffered when they last sealed or
withdrew an offer. A trader who is left out or moved to another site loses all of their offers.
Revising the plan back restores none of them, so preview it first.

## Charging a levy

A plan's `levy` is what a buyer pays the exchange for each delivered unit, on top of the trade's
`amount`. It's written as a price is, and is 0.00 if left out, even in a revision. Every member sees
it in the round. Here is the first week again, with a levy, in the same shell:

```sh
call "$planner" /rounds '{"week": "2027-03-22", "plan": {"levy": 0.25,
  "sites": [{"name": "dam", "inflow": 1200}, {"name": "mouth"}],
  "channels": [{"name": "gorge", "from": "dam", "to": "mouth",
                "capacity": 1100, "protected_flow": 800, "seepage_percent": 10}],
  "allowances": [{"trader": "farm", "site": "dam", "units": 200},
                 {"trader": "town", "site": "mouth", "units": 300}]}}'

round=/rounds/2027-03-22
call "$farm" $round/offers '{"side": "sell", "units": 200, "price": 2.00}'
call "$town" $round/offers '{"side": "buy", "units": 150, "price": 4.00}'
call "$planner" $round/close '{}'; sleep 1
call "$town" $round/bills
```

```json
{"bills": [{"trader": "town", "charges": 280.00, "levy": 22.50, "credits": 0.00, "due": 302.50,
            "trades": [{"offer": "…", "side": "buy", "price": 4.00,
                        "other_offer": "…", "other_site": "dam",
                        "released": 100, "delivered": 90, "amount": 280.00, "levy": 22.50}]}],
 "total_levy": 22.50}
```

The farm pays no levy, and is still owed 280.00. `total_levy` is the sum over the bills that are
listed, so the planner's is what the exchange takes that week.

**A levy never takes a buyer past their bid.** Where it would, that trade's levy is only what the
bid leaves. With a levy of 1.00, the town would pay 80.00 and not 90.00, which makes 4.00 a unit in
all.

## Limits to know about

- Two traders who agree on one price may pay no levy, and the levy can be raised after bids are
  sealed.
- Diversions are never cut, even if their water goes unused.
- A protected flow doesn't stop the last site from pumping all that arrives. To keep water there,
  add a channel below it.
- Every member sees each site's total pumping, which gives away a lone trader's business.
- Closing can't be undone, and a slow closing holds up other weeks'.
- A week that's canceled and opened again has no offers, though a repeated `idempotency-key` still
  gets its old answer.

A round can have 200 sites and 500 traders, with 4 offers each. A quantity can be up to
1,000,000,000 units, and a price or a levy up to 1,000,000.00. A member's name can have 64 bytes,
and a site's or a channel's can have 100.

A full round usually closes in a second or two. With a million blocked pairs it took 12 seconds, and
with a million that each just fail to break even, it took 5 minutes, or 17 with all ten retries. A
try at closing may take an hour. Rationing 500 traders at 200 sites took under 0.1 seconds.

## Accounts

Anyone may join and become a member, but only those whom a round's plan names may trade in it.

**To replace the planner,** restart with a `PLANNER_NAME` that nobody has, and a `PLANNER_PASSWORD`:

    PLANNER_NAME=warden PLANNER_PASSWORD='another long password' tmp/main

That account is then the only planner, and can close or cancel the rounds that are open. The old one
is an ordinary member, even on the tokens that they hold.

Log in as the new planner to check that it worked. If the name is a member's, even a former
planner's, or the account can't be added, as with too short a password, the service starts with the
planner as before. It does so too if `PLANNER_NAME` isn't set. If older data has several planners,
start with the name of the one to keep.

**To change your password,** send `old_password` and `new_password` to `POST /password`. It answers
as `/login` does, with a new token, and all of your earlier tokens stop working. A wrong old password
gets 403 `bad_password`, and a new one that `/join` would refuse gets 400 `bad_password`. The planner
does the same, since `PLANNER_PASSWORD` is only used to add an account.

**If you've lost your account,** nobody can set its password for you, not even the planner. Join
under a new name, which the planner then enters in place of the old one. For a round that's already
open, they revise its plan, which removes the old account's offers. Earlier bills stay with the old
account.

## Routes

All but `/join`, `/login` and `/healthz` need a bearer token. Where a route lists allowances,
offers, pumping or bills, a trader gets their own, and the planner gets everyone's.

| Route | What it does |
|-|-|
| `POST /join`, `/login`, `/logout` | Joins or logs in by `name` and `password`, for a token. Logging out ends just that token |
| `POST /password` | Changes the caller's password, by `old_password` and `new_password` |
| `POST /rounds` | The planner opens the round of the `week` that starts on that Monday |
| `POST /plans/preview` | Shows the planner the levy, flows and allowances that a `plan` would give |
| `GET /rounds?from=&limit=` | Lists the rounds, latest first. Pass a page's `next` as `from` |
| `GET /rounds/:week` | Its `status`, its `revision`, its `levy`, its flows before trading, and its allowances |
| `PUT /rounds/:week/plan` | The planner replaces an open round's `plan`. It answers as the `GET` does |
| `DELETE /rounds/:week` | The planner cancels an open round, with its offers |
| `POST /rounds/:week/offers` | Seals an offer. Send an `idempotency-key` header to retry safely |
| `GET /rounds/:week/offers` | Lists offers. The planner sees nobody else's while the round is open |
| `DELETE /rounds/:week/offers/:id` | Withdraws an offer from an open round |
| `POST /rounds/:week/close` | The planner closes it. Its status goes from `open` to `closing`, and then `closed` |
| `GET /rounds/:week/releases` | What to release into each channel, and the water balance |
| `GET /rounds/:week/pumping` | What each trader pumps |
| `GET /rounds/:week/bills` | Each trade, its levy, and what's `due`, which is negative if the trader is owed |
| `GET /rounds/:week/offers/:id/refusals` | The offer's refused trades, each with a `channel` and a `reason` |

- **Sites** are where water enters, channels meet and traders pump. At a fork, give all channels but
  one a `diversion`, which is its flow before trading. The one without takes the rest. Where there's
  no such channel, the rest flows out of the river.
- **An allowance** shows its `entitlement`, its `priority`, and the `units` that were granted. If it
  was cut, `limited_by` is the first `site` or `channel` that one more unit would leave short.
- **An offer to buy** counts delivered units, and **an offer to sell** counts units given up. Buying
  from upstream raises the flow between the two sites, and loses more to seepage. Buying from
  downstream lowers it, and loses less.
- **A bill's sums** are exact, and may have more digits than a client's floating-point numbers hold.
- **A refusal's reason** is `capacity`, `protected_flow`, `seepage` (the bid doesn't cover the
  losses), `rounding` (the trade doesn't work out in whole units) or `trade_limit`. Once a round has
  20,000 trades, a further one has to fill one of its offers, or be the first trade of either.

[NOTES.md](NOTES.md) has the rules that must always hold, and the finer ones that aren't given here.

## What's proved, and what's only tested

`stet prove --thorough` checks the proofs, which hold for every input, and
`stet test --thorough --scripts` runs the tests.

### Proved

**The river stays within its limits.** No channel goes below its protected flow or above its
capacity. The water that enters equals the water taken, lost and flowing out, at each site and over
the whole river. The schedules show those flows, and nobody is told to pump less than nothing.

**An accepted plan is used as it was entered.** Nobody is granted more than their entitlement. They
get less only if the plan asks for rationing and the service finds a shortage, whose place it names.

**Nobody sells more than they mean to.** A trader's offers to sell never come to more than their
allowance, or include water that they mean to keep. Fitting their offers to a new allowance takes
off just as much as that needs, and leaves their bids alone. No offer is filled past its units.

**Prices are honored.** A buyer pays no more per delivered unit than they bid, even with the levy,
and a seller gets no less than they asked. Only buyers pay the levy, and they pay all of it that
their bid allows. Over a week's bills, what's due adds up to `total_levy`, to the cent.

**Any round can be worked out.** For any accepted plan and any offers, clearing ends, and neither it
nor adding up the bills can panic. The bills have at most 50,000 lines. Clearing could still run out
of memory, or of the hour that a try may take.

**Sealed offers are opened only where they have to be.** A stored offer is read only for its trader,
to revise or close its round, or for the planner once the round is no longer open. The allowance
that the planner sees doesn't depend on any offer.

**Accounts have two safeguards.** Only the code that appoints the planner uses the library's call to
change a role, and nothing uses its call to set a password without the old one.

### Checked on every change

The store refuses a change that breaks one of these rules. Only the planner opens, revises, cancels
or closes a round. Its river and allowances are always ones that the proof of clearing covers, and
they and its levy change only in a revision, which is counted. Only its trader or a revision changes
an offer, and only until closing. Results never change. The store also checks the offers that a
revision leaves, though with the same code that the route uses.

### Only tested

- **Which trades are made** is compared with a plain model, as are their order, their sizes and the
  channel and reason of each refusal. The random rivers have up to five sites, or 199 for the order
  alone. So it's only tested that a workable trade is made, and that the river is never blamed for
  the limit on trades.
- **Which plans are accepted, and who is granted each unit,** are compared with a model too. Tests
  also check that no allowance is cut while the river could spare it a unit, and that a later
  priority changes no earlier grant.
- **What a revision does to a whole round** is tested: that it fits each trader's offers, and who
  loses theirs. So is that a preview shows what a round would.
- **A round is billed at its latest plan's levy,** and the levy changes no trade, schedule or
  refusal.
- **The routes save, fetch and show the right data,** including the largest sums and bills of 43,000
  lines. No proof rules out a panic in them.
- **No reply gives away another trader's offer.** How long a reply takes isn't compared.
- **Offers, revisions and closings survive** races, crashes and disk faults.
- **Accounts work as described above.** That covers signing in and out, naming any member in a plan,
  replacing the planner and changing a password, and that the last two change no round.
