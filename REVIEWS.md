# Reviews

## 2027-01-08, at 66a6d97

### Bug: a member with an `@` in their name can never trade
**Input.** `POST /join` with `{"name": "ann@example.com", "password": "a long password"}` gets 200,
and so does `/login`. The planner then sends `POST /rounds`:

    {"week": "2027-03-08", "plan": {"sites": [{"name": "dam", "inflow": 1200}], "channels": [],
      "allowances": [{"trader": "ann@example.com", "site": "dam", "units": 200}]}}

**Right answer.** 201, with an allowance for that member. NOTES.md says that anyone may join, and
that those whom the plan names may trade. Nothing rules out such a name, and an email address is a
common one to choose. If it isn't allowed, `/join` has to say so.

**What it did.** The whole plan gets 400 `bad_plan`, "plan.allowances[0].trader: Nobody has joined
under that name." That's false: joining again gets 409 `taken`. A preview and a revision are refused
too, and a restart doesn't help. `Smith@Millbrook` and `Farm @ Millbrook` fare the same, and `@farm`
works. The only way out is to join under another name, and no reply says so.

### For the owner to decide
README.md or NOTES.md allows each of these, but each could hurt a user.

1. **Two traders can avoid the levy.** At one site, with a levy of 1.00, an offer of 1,000 units at
   2.00 and a bid at 4.00 pay the seller 3,000.00 and the exchange 1,000.00. If both say 3.00, the
   seller gets the same and the exchange gets 0.00. No bill says that any levy was waived. This
   bears on the open question in NOTES.md.
2. **The levy can be raised after the bids are sealed,** and the round closed at once. In the
   ticket's case 1, a revision to 1,000.00 took the town from 302.50 to its whole bid of 360.00.
3. **A mistaken revision removes offers for good, and nobody is told.** Retyping `dam` as `Dam`
   removed the farm's offer. So did raising its allowance from 200 to 2,000 and putting it back: its
   offer of 120 was gone, though the plan was as it began.
4. **Other traders can use up the 20,000 trades, and the refusal then misleads.** I had 498 traders
   pass water back and forth, as in `gated_lakes` in test/run.stet. On another branch, with the
   README's gorge, a bid for 150 at 2.50 from an offer at 2.00 got nothing, where it otherwise gets
   90. It was told that the gorge "would rise above its capacity of 1100", which carried 1,000.
5. **A slow closing holds up every other week's.** With 1,000 offers of 100,000 units at 2.00, and
   1,000 such bids at 2.04 from 199 channels downstream that each lose 0.01%, closing took 83
   seconds. A round with no offers, closed a second later, waited for all of it.
6. **A larger bid can get nothing where a smaller one is filled.** Over an empty channel that loses
   0.01%, with 20,000 offered at 99.99, a bid of 100.00 for 9,999 is filled. One for 15,000 gets
   none.
7. **The order isn't strictly the most valuable first.** Of 13,444 small random rounds, 12 differed
   from starting again at the best pair after each trade, by at most 4 units for any bid.
8. **Anyone can join under a look-alike name.** `fаrm`, with a Cyrillic а, joined beside `farm`, and
   a plan may name either.

Also, README.md's limit on names is 100 bytes, but `/join` refuses one of more than 64.

### What I tried, and found right
All of it was against the built server.
- 36,321 random plans of up to seven sites, against a model of my own. Of those, 13,444 were
  accepted and closed, and 6,083 were revised first. Grants, trades, releases, levies and refusals
  all matched, the pumping gave those releases, and what's due added up to `total_levy`.
- Odd levies, weeks, names and page cursors, and unknown or repeated fields.
- A stranger, a member with no allowance and a rival trader, before and after closing.
- Repeated requests, and offers, revisions and closings sent together, some with a kill among them.
- A restart, a replaced planner, and data reached through a link. With a second copy running, or a
  data file cut short, the service refuses to start.
- Rounds of 500 traders and 2,000 offers, on up to 200 sites. Bills of 40,000 lines took 0.15
  seconds to read.

## 2027-01-08, second review, at 2a12c96
The code is the same as in the review above, so its bug still stands.

### Bug: a week's bills can never be read if one seller is owed too much
This takes a river and prices near the limits, so an ordinary week won't meet it.

**Input.** The planner opens a round with no levy, and:
- a site `lake`, and 185 sites `spring0` to `spring184`, each of the 186 with an inflow of
  1,000,000,000
- a channel from each spring to the lake, with a `capacity` of 1,000,000,000, a `protected_flow` of
  0 and a `seepage_percent` of 99.5
- a seller at the lake with 1,000,000,000 units, and a buyer at each spring with 0

The seller offers 1,000,000,000 at 0.00, and each buyer bids for 1,000,000,000 at 1,000,000.00. All
of it is accepted, and the round closes. Then ask for `GET /rounds/:week/bills`.

**Right answer.** 200. Each buyer owes 500,000,000,000,000.00, so the seller has `credits` of
92,500,000,000,000,000.00. SPEC.md says that closing issues bills, and every number that was entered
is within README.md's limits. With 184 springs, the bills are right.

**What it did.** The seller and the planner both get 500 `internal`, and the log shows a panic,
"Overflow". So the planner can read nobody's bill for that week, nor its `total_levy`. A buyer still
gets their own bill, and the schedules still tell the seller to give up the water. A restart doesn't
help, and a closed round can't be canceled or revised.

### For the owner to decide
README.md or NOTES.md allows each of these, but each could hurt a user.

1. **A first priority can get nothing while water runs to waste,** since diversions are never cut. A
   weir with 1,000 units diverts 600 to a canal, and has to leave 400 in the river. A town at the
   weir, of priority 1, was granted 0 of 300. A farm on the canal, of priority 9, got all of its
   100, and 500 flowed out of the canal's end. The town's `limited_by` names the river.
2. **The last site may pump all of a protected flow.** In README.md's rationed river, a town at the
   mouth that's entitled to 5,000 was granted all 990 that arrive. The gorge protects 800, and
   nothing flows out. To keep water at the mouth, the planner has to add a channel below it.
3. **Anyone can read the business of a trader who is alone at a site.** In README.md's first week, a
   stranger who had just joined saw the dam's `taken` go from 200 to 100, and the mouth's from 300
   to 390. Those are the farm's and the town's allowances and trades, without their names.
4. **A member can block the planner's replacement,** by joining first under the new name. The
   service then starts, and the old planner keeps every right. Only a line in the log says so.
   Going back to a former planner's name leaves the present one in place too.
5. **Canceling a week and opening it again drops its offers, and leaves no sign.** The round shows
   `revision` 0, as before. A trader who then repeats their offer under its `idempotency-key` gets
   201 with the old id, though they have no offer. Only the header `x-already-done` differs.
6. **Closing the wrong week can't be undone.** I closed a week that was two months away, with no
   offers. It can't be canceled or opened again, so nobody can ever trade that week's water.
7. **A closing can take 17 minutes.** That was with 984,064 pairs that each just fail in whole
   units, across 195 channels, and four more traders who force all ten retries. It's within the half
   hour that README.md allows for, and a restart begins the work again.

### What I tried, and found right
All of it was against the built server.
- Upgrades from the builds at ca9c713 and d7d76f8, with a week that was open, one that was closed,
  and one that was killed just after the request to close it. Tokens, offers, bills and idempotency
  keys all carried over. The old builds then refuse the newer data, and don't drop any of it.
- 1,500 random rationed rounds of 10 to 60 sites, with forks and tributaries. For each pair that had
  units left, I worked out the trade on the final flows. None whose prices met lacked a refusal,
  none could still be made at its largest size, and each channel that was named for its capacity or
  protected flow did block the next unit. What's due added up to `total_levy`.
- Ten stops, and ten kills, during a closing. A closing that ran out of memory at 64 MB, which let
  another week close, and finished after a restart with more.
- Bills of 32 MB, with names of control characters, read by twelve callers at once.
- A planner whose name is an email address, is too long, or is spelled in another case or Unicode
  form. Older data with two planners. A replaced planner who repeats a revision under its key.
- One idempotency key from two traders, on two bodies, and on a login with a wrong password.
- Odd numbers in offers, odd passwords, and members' names in several scripts.
