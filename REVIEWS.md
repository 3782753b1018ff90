# Reviews

## 2027-01-08, at 66a6d97

### Bug: a member with an `@` in their name can never trade
**Input.** `POST /join` with `{"name": "ann@example.com", "password": "a long password"}` gets 200,
and so does `/login`. The planner then sends `POST /rounds`:

    {"week": "2027-03-08", "plan": {"sites": [{"name": "dam", "inflow": 1200}], "channels": [],
      "allowances": [{"trader": "ann@example.com", "site": "dam", "units": 200}]}}

**Right answer.** 201, with an allowance for that member. NOTES.md says that anyone may join, and
that those whom the plan names may trade. Nothing rules out such a name, and an email address is a
common one to choose. If it isn't allowed, `/join` has to say so.

**What it did.** The whole plan gets 400 `bad_plan`, "plan.allowances[0].trader: Nobody has joined
under that name." That's false: joining again gets 409 `taken`. A preview and a revision are refused
too, and a restart doesn't help. `Smith@Millbrook` and `Farm @ Millbrook` fare the same, and `@farm`
works. The only way out is to join under another name, and no reply says so.

### For the owner to decide
README.md or NOTES.md allows each of these, but each could hurt a user.

1. **Two traders can avoid the levy.** At one site, with a levy of 1.00, an offer of 1,000 units at
   2.00 and a bid at 4.00 pay the seller 3,000.00 and the exchange 1,000.00. If both say 3.00, the
   seller gets the same and the exchange gets 0.00. No bill says that any levy was waived. This
   bears on the open question in NOTES.md.
2. **The levy can be raised after the bids are sealed,** and the round closed at once. In the
   ticket's case 1, a revision to 1,000.00 took the town from 302.50 to its whole bid of 360.00.
3. **A mistaken revision removes offers for good, and nobody is told.** Retyping `dam` as `Dam`
   removed the farm's offer. So did raising its allowance from 200 to 2,000 and putting it back: its
   offer of 120 was gone, though the plan was as it began.
4. **Other traders can use up the 20,000 trades, and the refusal then misleads.** I had 498 traders
   pass water back and forth, as in `gated_lakes` in test/run.stet. On another branch, with the
   README's gorge, a bid for 150 at 2.50 from an offer at 2.00 got nothing, where it otherwise gets
   90. It was told that the gorge "would rise above its capacity of 1100", which carried 1,000.
5. **A slow closing holds up every other week's.** With 1,000 offers of 100,000 units at 2.00, and
   1,000 such bids at 2.04 from 199 channels downstream that each lose 0.01%, closing took 83
   seconds. A round with no offers, closed a second later, waited for all of it.
6. **A larger bid can get nothing where a smaller one is filled.** Over an empty channel that loses
   0.01%, with 20,000 offered at 99.99, a bid of 100.00 for 9,999 is filled. One for 15,000 gets
   none.
7. **The order isn't strictly the most valuable first.** Of 13,444 small random rounds, 12 differed
   from starting again at the best pair after each trade, by at most 4 units for any bid.
8. **Anyone can join under a look-alike name.** `fаrm`, with a Cyrillic а, joined beside `farm`, and
   a plan may name either.

Also, README.md's limit on names is 100 bytes, but `/join` refuses one of more than 64.

### What I tried, and found right
All of it was against the built server.
- 36,321 random plans of up to seven sites, against a model of my own. Of those, 13,444 were
  accepted and closed, and 6,083 were revised first. Grants, trades, releases, levies and refusals
  all matched, the pumping gave those releases, and what's due added up to `total_levy`.
- Odd levies, weeks, names and page cursors, and unknown or repeated fields.
- A stranger, a member with no allowance and a rival trader, before and after closing.
- Repeated requests, and offers, revisions and closings sent together, some with a kill among them.
- A restart, a replaced planner, and data reached through a link. With a second copy running, or a
  data file cut short, the service refuses to start.
- Rounds of 500 traders and 2,000 offers, on up to 200 sites. Bills of 40,000 lines took 0.15
  seconds to read.
