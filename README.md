# Drought Water Exchange

An HTTP service that clears sealed offers to buy and sell water along a branching river. Each week,
the planner enters the river and the allowances, which the service can ration, and traders seal
their offers. At closing, the service accepts the most valuable workable trades in turn. It then
issues release and pumping schedules, bills, and the stretch of river that blocked each refused
trade.

## Running it

    stet build
    PLANNER_NAME=planner PLANNER_PASSWORD='a long password' tmp/main

It listens on `HOST` (127.0.0.1) and `PORT` (8080), and keeps its data in the folder `DATA` (data).
Here is a whole week, from another shell:

```sh
call() { curl -s "127.0.0.1:8080$2" -H "Authorization: Bearer $1" ${3:+--json} ${3:+"$3"}; echo; }
enter() {
  curl -s "127.0.0.1:8080/$1" --json "{\"name\": \"$2\", \"password\": \"a long password\"}" |
    sed 's/.*"token":"\([^"]*\)".*/\1/'
}
planner=$(enter login planner) farm=$(enter join farm) town=$(enter join town)

call "$planner" /rounds '{"week": "2027-03-08", "plan": {
  "sites": [{"name": "dam", "inflow": 1200}, {"name": "mouth"}],
  "channels": [{"name": "gorge", "from": "dam", "to": "mouth",
                "capacity": 1100, "protected_flow": 800, "seepage_percent": 10}],
  "allowances": [{"trader": "farm", "site": "dam", "units": 200},
                 {"trader": "town", "site": "mouth", "units": 300}]}}'

round=/rounds/2027-03-08
call "$farm" $round/offers '{"side": "sell", "units": 200, "price": 2.00}'
bid=$(call "$town" $round/offers '{"side": "buy", "units": 150, "price": 4.00}' | cut -d'"' -f4)
call "$planner" $round/close '{}'; sleep 1

call "$town" $round/releases              # 1100 into the gorge, of which 110 are lost
call "$town" $round/pumping               # the town pumps 390
call "$town" $round/bills                 # 280.00 for 90 units, from the farm's 100
call "$town" $round/offers/$bid/refusals  # the gorge would rise above its capacity
```

## Rationing and revising a week

With `"ration": true`, each allowance's `units` is an entitlement, and the service grants what the
river can spare. `priority` runs from 1, the default, which is served first, to 9. Those of one
priority get equal fractions of their entitlements, as far as the river allows. In the same shell:

```sh
orchard=$(enter join orchard)
plan() { echo '{"ration": true,
  "sites": [{"name": "dam", "inflow": '$1'}, {"name": "mouth"}],
  "channels": [{"name": "gorge", "from": "dam", "to": "mouth",
                "capacity": 1100, "protected_flow": 800, "seepage_percent": 10}],
  "allowances": [{"trader": "farm", "site": "dam", "units": 200, "priority": 2},
                 {"trader": "orchard", "site": "dam", "units": 100, "priority": 2},
                 {"trader": "town", "site": "mouth", "units": 300}]}'; }

call "$planner" /plans/preview "{\"plan\": $(plan 989)}"  # 67, 33 and 300, and nothing is stored
call "$planner" /rounds "{\"week\": \"2027-03-15\", \"plan\": $(plan 1200)}"  # all in full

round=/rounds/2027-03-15
call "$farm" $round/offers '{"side": "sell", "units": 40, "price": 3.00}'
call "$farm" $round/offers '{"side": "sell", "units": 80, "price": 2.00}'
call "$town" $round/offers '{"side": "buy", "units": 150, "price": 4.00}'

# The forecast falls, and the grants become 141, 70 and 300.
curl -s -X PUT "127.0.0.1:8080$round/plan" -H "Authorization: Bearer $planner" \
  --json "{\"plan\": $(plan 1100)}"; echo

call "$orchard" $round      # revision 1: 70 units of an entitlement of 100, limited by the gorge
call "$farm" $round/offers  # its cut of 59 took all of the dearer offer, and left 61 at 2.00
call "$planner" $round/close '{}'; sleep 1
call "$town" $round/bills   # 171.00 for 55 units, from the farm's 61
```

A revision replaces the whole plan. It shrinks a trader's offers to sell, the dearest first, only as
far as is needed to leave them what they mean to keep. That's what they left unoffered when they
last sealed or withdrew an offer. A trader who is left out or moved to another site loses all of
their offers. Revising the plan back restores none of them, so preview it first.

## Charging a levy

A plan's `levy` is what a buyer pays the exchange for each delivered unit, on top of the trade's
`amount`. It's written as a price is, and is 0.00 if left out, even in a revision. Every member sees
it in the round. Here is the first week again, with a levy, in the same shell:

```sh
call "$planner" /rounds '{"week": "2027-03-22", "plan": {"levy": 0.25,
  "sites": [{"name": "dam", "inflow": 1200}, {"name": "mouth"}],
  "channels": [{"name": "gorge", "from": "dam", "to": "mouth",
                "capacity": 1100, "protected_flow": 800, "seepage_percent": 10}],
  "allowances": [{"trader": "farm", "site": "dam", "units": 200},
                 {"trader": "town", "site": "mouth", "units": 300}]}}'

round=/rounds/2027-03-22
call "$farm" $round/offers '{"side": "sell", "units": 200, "price": 2.00}'
call "$town" $round/offers '{"side": "buy", "units": 150, "price": 4.00}'
call "$planner" $round/close '{}'; sleep 1
call "$town" $round/bills
```

```json
{"bills": [{"trader": "town", "charges": 280.00, "levy": 22.50, "credits": 0.00, "due": 302.50,
            "trades": [{"offer": "…", "side": "buy", "price": 4.00,
                        "other_offer": "…", "other_site": "dam",
                        "released": 100, "delivered": 90, "amount": 280.00, "levy": 22.50}]}],
 "total_levy": 22.50}
```

The farm pays no levy, and is still owed 280.00. `total_levy` is the sum over the bills that are
listed, so the planner's is what the exchange takes that week.

**A levy never takes a buyer past their bid.** Where it would, that trade's levy is only what the
bid leaves. With a levy of 1.00, the town would pay 80.00 and not 90.00, which makes 4.00 a unit in
all.

## Accounts

**To replace the planner,** restart with a `PLANNER_NAME` that nobody has, and a `PLANNER_PASSWORD`:

    PLANNER_NAME=warden PLANNER_PASSWORD='another long password' tmp/main

That account is then the only planner, and can close or cancel the rounds that are open. The old one
is an ordinary member, even on the tokens that they hold.

Log in as the new planner to check that it worked. If the name is a member's, even a former
planner's, or the account can't be added, as with too short a password, the service starts with the
planner as before. It does so too if `PLANNER_NAME` isn't set. If older data has several planners,
start with the name of the one to keep.

**To change your password,** send `old_password` and `new_password` to `POST /password`. It answers
as `/login` does, with a new token, and all of your earlier tokens stop working. A wrong old password
gets 403 `bad_password`, and a new one that `/join` would refuse gets 400 `bad_password`. The planner
does the same, since `PLANNER_PASSWORD` is only used to add an account.

**If you've lost your account,** nobody can set its password for you, not even the planner. Join
under a new name, which the planner then enters in place of the old one. For a round that's already
open, they revise its plan, which removes the old account's offers. Earlier bills stay with the old
account.

## Routes

All but `/join`, `/login` and `/healthz` need a bearer token. Where a route lists allowances,
offers, pumping or bills, a trader gets their own, and the planner gets everyone's.

| Route | What it does |
|-|-|
| `POST /join`, `/login`, `/logout` | Accounts, by `name` and `password` |
| `POST /password` | Changes the caller's password, by `old_password` and `new_password` |
| `POST /rounds` | The planner opens the round of the `week` that starts on that Monday |
| `POST /plans/preview` | Shows the planner the levy, flows and allowances that a `plan` would give |
| `GET /rounds?from=&limit=` | Lists the rounds, latest first. Pass a page's `next` as `from` |
| `GET /rounds/:week` | Its `status`, its `revision`, its `levy`, its flows before trading, and its allowances |
| `PUT /rounds/:week/plan` | The planner replaces an open round's `plan`. It answers as the `GET` does |
| `DELETE /rounds/:week` | The planner cancels an open round, with its offers |
| `POST /rounds/:week/offers` | Seals an offer. Send an `idempotency-key` header to retry safely |
| `GET /rounds/:week/offers` | Lists offers. The planner sees nobody else's while the round is open |
| `DELETE /rounds/:week/offers/:id` | Withdraws an offer from an open round |
| `POST /rounds/:week/close` | The planner closes it. Its status goes from `open` to `closing`, and then `closed` |
| `GET /rounds/:week/releases` | What to release into each channel, and the water balance |
| `GET /rounds/:week/pumping` | What each trader pumps |
| `GET /rounds/:week/bills` | Each trade, its levy, and what's `due`, which is negative if the trader is owed |
| `GET /rounds/:week/offers/:id/refusals` | The offer's refused trades, each with a `channel` and a `reason` |

- **Sites** are where water enters, channels meet and traders pump. At a fork, give all channels but
  one a `diversion`, which is its flow before trading. The one without takes the rest. Where there's
  no such channel, the rest flows out of the river.
- **An allowance** shows its `entitlement`, its `priority`, and the `units` that were granted. If it
  was cut, `limited_by` is the first `site` or `channel` that one more unit would leave short.
- **An offer to buy** counts delivered units, and **an offer to sell** counts units given up. Buying
  from upstream raises the flow between the two sites, and loses more to seepage. Buying from
  downstream lowers it, and loses less.
- **A bill's sums** are exact, and may have more digits than a client's floating-point numbers hold.
- **A refusal's reason** is `capacity`, `protected_flow`, `seepage` (the bid doesn't cover the
  losses), `rounding` (the trade doesn't work out in whole units) or `trade_limit`. Once a round has
  20,000 trades, a further one has to fill one of its offers, or be the first trade of either.
- **Limits:** 200 sites and 500 traders in a round, 4 offers each, 1,000,000,000 units, a price or a
  levy of 1,000,000.00, 64 bytes in a member's name, and 100 in a site's or a channel's. A full
  round usually closes in a second or two. With a million blocked pairs it took 12 seconds, and with
  a million that each just fail to break even, 5 minutes. If those had all ten retries, that would
  be about half of the hour that a try may take. Rationing 500 traders who stop at 200 different
  sites took under 0.1 seconds.

[NOTES.md](NOTES.md) has the rules, and the choices made where the spec is silent.

## What's proved, and what's tested

The proofs cover the code that works out a round. They don't cover signing in, finding the member
whom a plan names, saving and fetching the right data, or writing replies, and they don't rule out a
panic there. Nor do they say that a workable plan is accepted, or that a workable trade is made.

**Proved, about the plan**
- An accepted plan's river has the sites, inflows, capacities, protected flows, seepage and
  diversions that the planner entered. Each allowance has the site, entitlement and priority that
  were entered, and each site takes just what's granted there.
- Nobody is granted more than their entitlement, or less unless the plan asks for rationing.
- An allowance is cut only where the service finds a shortage, and it names the place that was
  found. That the river really couldn't spare it one more unit is only tested.

**Proved, about offers**
- A trader's offers to sell never add up to more than their allowance.
- An offer is accepted if it fits the allowance and the limit of four, and couldn't trade with the
  trader's own. A withdrawal removes just that offer.
- Sealing or withdrawing an offer records what's then unoffered as what the trader means to keep,
  and a refused one doesn't. None of that water is ever for sale.
- When a trader's offers are fitted to a new allowance, what they mean to keep stays the same, and
  the units for sale fall just far enough to leave it, or to nothing. So passing through a higher
  allowance costs them nothing. No offer is new, larger or repriced, every bid stays, and without a
  cut no offer changes. That a revision does this for each trader who stays at their site is only
  tested.
- A stored offer is read only for its trader, to close or revise its round, or for the planner once
  the round is no longer open. That no reply then gives it away is only tested.
- Reading an allowance shows nothing about its trader's offers. In a revision, the offers that are
  kept stay private to their trader, and keeping them can't fail or change the allowance that the
  planner sees.

**Proved, about clearing**
- For any accepted plan and any offers, clearing ends, and doesn't panic. It could still run out of
  memory, or of the hour that a try may take.
- No channel goes below its protected flow or above its capacity, and trading changes no limit,
  inflow or outflow.
- The water that enters equals the water taken, lost and flowing out, at each site and over the
  whole river, before and after any trades. A channel loses its percentage, rounded up.
- A trader trades only under their own offers, and no offer is filled past its units. A buyer pays
  no more per delivered unit than they bid, and a seller gets no less than they asked.
- Before the levy, the buyers pay just what the sellers get.
- Each site's traders pump just what the river gives that site, and nobody pumps less than nothing.
- An attempt at a trade blames the limit on trades only once the round has reached it, and both
  offers have traded. That the river is never blamed in its place, and which reason a refusal keeps
  through its retries, are only tested.
- A round's bills have at most 50,000 lines. Saving and reading them is only tested, with 43,000.

**Proved, about schedules and bills**
- A release schedule shows the river's flows, limits and balance after trading.
- A pumping schedule shows the trader's allowance, plus what they bought, less what they sold.
- A bill shows each of the trader's trades, with the same units and amount whatever the levy is.
- What's due is the bill's charges plus its levy, less its credits. It's never more than the trades
  would come to at the trader's own prices.
- A seller pays no levy. A buyer pays all of it on each delivered unit, unless that would take the
  trade past their bid, and then they pay just their bid. No levy is negative. That the levy is the
  one in the round's latest plan is only tested.
- Over all of a week's bills, what's due adds up to `total_levy`, to the cent.
- Working out the bills of any round that was cleared doesn't panic, and no sum is too large for it.
  Writing the sums in the reply is only tested.

**Proved, about accounts**
- Only the code that appoints the planner uses the library's call to change a member's role. Whom it
  appoints is only tested.
- Nothing uses the library's call to set a password without the old one.

**Checked at run time,** on every change to the store
- Only the planner opens, revises, cancels or closes a round. Only its trader or a revision changes
  an offer, and only until the round closes. Results never change.
- A round has only a river and allowances that the proof of clearing covers, and they change only in
  a revision, which is counted. The job checks that they're covered again before it clears, and that
  the offers are frozen.
- A round's levy changes only in a revision.
- A revision leaves each trader with just the offers that carrying them over gives, or with none if
  they've moved. This check uses the same code as the route does.

**Only tested**
- Which trades are made, their order and sizes, and the very channel and reason of each refusal.
  These are compared with a plain model, on random plans of up to five sites, with units, prices and
  seepage up to their limits. Their gains and ranks are also compared on rivers of up to 199 sites.
- That a lone bid at or above the asking price is filled, if the river and the money allow it.
- The cut-offs of 50 sizes, ten retries and 20,000 trades. Random rounds with a small limit on
  trades are compared with the model, and with the same round without a limit.
- That a workable plan is accepted, and that a channel with no diversion takes all that's left.
- That a plan can name anyone who has joined.
- Who is granted each unit, which place limits them, and which rationed plans are refused. These are
  compared with a model that grants a unit at a time, on small random plans of up to five sites.
- That no allowance is cut while the river could spare it a unit, and that a later priority changes
  no earlier grant. These are also tried with units and seepage up to their limits.
- Which offer a cut shrinks first, who loses their offers in a revision, and that a preview shows
  what a round would.
- That a round is billed at its latest plan's levy, and that a levy changes no trade, schedule or
  refusal. Clearing isn't given the levy.
- Saving the plan and the results, the routes' replies, and the other offer that a bill or a refusal
  names.
- That offers, revisions and closings survive races, crashes and disk faults, and that no reply,
  even to a revision, gives away another trader's offer. How long a reply takes isn't compared.
- Who the planner is after a restart, and that a replaced one has only a member's rights.
- That a change of password shuts out the old one and every earlier token, through races and crashes
  too, and touches nobody else's account.
- That neither of those changes a round, an offer or a result.
