# Notes

## Open questions about the spec
None.

## What must always hold
1. No trade takes a channel below its protected flow or above its capacity.
2. The water that enters equals the water taken, lost and flowing out, in whole units, at each site and over the whole river.
3. I never pay more per delivered unit than I bid, even with the levy, and never get less per unit that I give up than I asked.
4. I never buy or sell more than I offered, or sell more than my allowance.
5. Nobody else, not even the planner, sees my offers before closing.
6. A week is cleared once, with every offer that was acknowledged and not withdrawn, as any revisions left it, and its schedules and bills never change afterward.
7. Trades get their turns in order of value, and if mine is refused, I'm told which stretch of river blocked it. I'm never told that the river stopped a trade that only the limit on trades stopped.
8. A week is cleared on the river of its latest accepted plan and the allowances granted under it, and no accepted plan, revision or offer can stop it from being cleared.
9. Once a planner has been replaced, they can do and see only what an ordinary member can.
10. Once I've changed my password, neither the old one nor any earlier token gets into my account. Nobody can set another member's password.
11. Replacing a planner or changing a password changes no round, offer, schedule or bill.
12. My allowance is never cut while the river could spare me another unit, and no entitlement of a later priority changes what I'm granted.
13. A revision never leaves me selling water that I meant to keep. If I stay at my site, it takes no more from my offers than that needs.
14. A revision tells the planner nothing about anyone's offers.
15. Over all of a week's bills, what's due adds up to `total_levy`, to the cent.
16. A levy changes no trade, schedule or refusal, and nothing that I'm paid for the water that I sell.
17. A plan can name anyone who has joined.
18. A closed week's bills can always be read, and show every sum exactly.

## Other rules

### The river
- A week is one lump of water. Schedules give weekly totals, and there's no travel time or storage.
- A channel's capacity applies where the water enters it, and its protected flow at the far end, after seepage. Its loss is rounded up to a whole unit.
- Tributaries may join and canals may fork off, but branches don't rejoin, so there is just one route between any two sites. Both sides of an island are entered as one channel.
- Trading changes no site's outflow.
- A plan that breaks a limit before any trade, even after any rationing that it asks for, is refused, and the refusal names the site or the channel. In a rationed plan, a channel that's too small for its own protected flow gets 422 `protected_flow`.

### Allowances and offers
- A trader has one allowance in a round, at one site. It may be 0. Their bids have to be below their own asking prices.
- An offer that breaks several rules is refused for the first of `too_many_offers`, `over_allowance` and `trades_with_self`.
- Within a priority, rationing is as if each unit went to whoever has the smallest fraction of their entitlement, and of equals, the earlier in the plan. An allowance stops when it's full, or its next unit would leave a site short or a channel below its protected flow.
- In testing for a shortage, a channel carries no more than its capacity. A cut allowance's `limited_by` is found going downstream, once all the granting is done.
- A plan without `ration` may give priorities. They're shown, and change nothing.
- A preview lists the allowances in the order that a round would, which needn't be the plan's.

### Revisions
- A revision counts even if it changes nothing, and one that's refused changes nothing. Of two that are sent together, the one that's saved last stands. A missing or closed round is reported before a plan that doesn't work out.
- With or without rationing, offers to sell shrink the dearest first, and of equals, the later. Bids don't shrink, and nor does any offer whose allowance isn't cut. Offers keep their ids and their order. The trader isn't sent word, and sees it in their offers and the round's `revision`.
- A trader has moved unless their site's name matches exactly. Their own name only has to name the same member.
- Sealing or withdrawing an offer of either side sets what a trader means to keep in that round. A refused request doesn't, and nor does a repeat under an `idempotency-key`. In a round that was stored before this was recorded, it's what was unoffered at the upgrade.

### Closing and trades
- The planner closes a round by a request, and there's no timer. A round that's `closing` can't be canceled. If it can't be cleared or saved, for lack of memory or disk, it's tried again until it can be.
- A trade's value is its gain per delivered unit: the bid, less the asking price of the water that has to be given up to deliver it. Of trades with equal gain, to a millionth of a cent, the earlier bid goes first, and then the earlier offer to sell.
- An offer may be partly filled. A trade is as large as both offers and the river allow, and the rest of one that's cut down is listed as refused.
- If rounding would take the largest trade over the bid, it's cut by 49 units at most, and is refused even if a still smaller one would work. Each side gets or gives at least one unit.
- A pair whose bid meets the asking price, but doesn't cover the route's seepage, has its turn after all that do. It trades only if the cost in whole units is within the bid, as when the flow's losses don't rise by a unit.

### Refusals
- A pair counts as refused only if both offers had units left at its turn, and its prices meet, either as written or after seepage. A bid that's simply too low has no refusals.
- A pair that's refused for anything but seepage is tried again once the others have had their turns, until nothing more trades, and at most ten times. So if a later trade makes a pair workable, some that are worth less may get the water first.
- A pair that could trade but for the limit on trades is refused for `trade_limit`, and names the channel that it would for any other reason. It keeps that reason unless it then trades, even if later trades have taken the room that it had.
- If several channels block a trade's next unit, the one nearest the buyer is named. A bid that doesn't cover the seepage is refused for that, unless not even one unit could get through. For seepage and rounding, it's the seeping channel on the route without whose seepage the seller would give up the least, and of equals, the one nearest the seller.

### Bills
- The buyer and the seller split the gain evenly, so each can work out the other's price. The buyer keeps an odd cent. The service issues bills, and doesn't collect them.
- The levy gives way to the bid for each trade alone, so what's waived on one isn't made up on another.
- After closing, a trader is told the other offer's id and site, but not who made it.

### Accounts
- The planner checks who owns a name before entering it. That goes for a name with an `@` too, since the service confirms no address.
- Accounts and closed rounds are never deleted.
- If `PLANNER_NAME` names one of several planners, and the others' removal can't be saved, the service doesn't start.
- A password has at least 8 characters and at most 4,096 bytes, and can't be a common one or the member's own name. A new one is checked before the old one is. It may be one that they've had before, even the current one, which then works, though their earlier tokens still end.
