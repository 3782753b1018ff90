# Notes

## Open questions about the spec
- **Does "most valuable" mean per unit, or in total?** Here it's the gain per delivered unit: the bid, less the asking price of the water that has to be given up to deliver it. So a large offer can't push past a better price.
- **At what price is a trade made?** Here the buyer and the seller split the gain evenly, and the exchange takes nothing. So each can work out the other's price after closing.
- **What if the river breaks a limit before any trade?** Here the planner's entry is refused, and names the channel. The planner has to cut allowances or change the limit.
- **May branches rejoin?** Here tributaries may join and canals may fork off, but there is just one route between any two sites. Enter both sides of an island as one channel.
- **Who closes a week?** Here the planner does, by a request. There's no timer.

## What must always hold
1. No trade takes a channel below its protected flow or above its capacity.
2. The water that enters equals the water taken, lost and flowing out, in whole units, at each site and over the whole river.
3. I never pay more per delivered unit than I bid, and never get less per unit that I give up than I asked.
4. I never buy or sell more than I offered, or sell more than my allowance.
5. Nobody else, not even the planner, sees my offers before closing.
6. A week is cleared once, with every offer that was acknowledged and not withdrawn, and its schedules and bills never change afterward.
7. The most valuable workable trade goes first, and if mine is refused, I'm told which stretch of river blocked it.
