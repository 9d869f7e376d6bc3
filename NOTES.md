# Notes

## Open questions about the spec
- **What if a choice uses more than its stated worst case?** The report is refused and its reservation stays, since the excess may have been promised to another pending choice. The user can report the worst case, and write off the excess from what remains. The books never show more than the budget as spent.
- **What range do rewards have?** The spec gives none, so any finite number is accepted, including a loss. The plan's optional `largest_reward` only guides exploration.
- **Should it spend ahead of the pace when reports are late?** It doesn't, so what the last pending offers hold and don't use is left over: about a fifth of each budget in the demo, if reports are 1,000 rounds late. Spending earlier would raise the reward there from 81% of the best to 87%, but halve the paid offers in the last tenth of the rounds, and the spec asks that supplies last.
- **Should canceling count against an option?** It doesn't, so an option whose offers are always canceled can take every round. Counting a cancel as a reward of zero would stop that, but would also mark an option down when the cause lay elsewhere.
- **Should it cope with rewards of very different sizes?** All options are explored and priced on the scale of the largest gain. With a `largest_reward` 1,000 times too high, a plan of two options earned 82% of the best. Ten real prizes of 1,000 cut what two ordinary options earned to 64%. A scale for each option would avoid that, but the user would have to give one, or rare prizes would be missed.
- **Should a ticket be tied to its bandit?** It's a plain number, so one from another bandit settles the wrong offer. Refusing it would need an id in the plan, since a bandit uses no randomness.
- **Should a write-off raise the price of a resource that can't run out?** It does, like any use ahead of the pace. Writing off half of a plentiful budget cost 34 passes in 10,000 rounds. Exempting such a resource would save those, but it wouldn't be named as going too fast.

## Rules that must always hold
1. I'm only offered an option whose worst case fits what remains after my pending choices, so I never go over a budget.
2. For every resource, spent, reserved and remaining units add up exactly to the budget.
3. An outcome settles its reservation only once, however often I report it.
4. A call that's refused changes nothing.
5. I get one answer for each planned round, and no more.
6. A resource that's going too fast gets dearer, so that my supplies last for the planned rounds.
7. Over time, my supplies go to the options that pay best for them.

## Other rules
- The resource that binds is the one whose whole budget is worth most at the current prices. If none has a price, it's the one that keeps out the most promising option, if any does. That's the first option with no reports, or else the one with the best mean reward above zero. If nothing fits, it's the one that keeps out the most options. A tie goes to the earlier resource.
- The pace is what remains, shared evenly among the rounds that are left. Units that a worst case needs as headroom are left out, so a budget can end with about one worst case unspent for each pending offer. The headroom is that of the options that the resource has gone to, of those that may yet fit and whose mean reward isn't a loss. It's less if one that needs less could use the last units, by as many as it could get through and as far as it pays as well for them.
- Pacing is by price, so use can run a little ahead of the pace or behind it. Only the budgets are hard limits.
- A price is a share of the best reward on offer, spread over the largest usual use that there's still room for, so it can also move when those estimates do. In a round with no reward to hope for, it still follows the pace, and is measured against the last reward that there was.
- A resource has no price once every option that needs it can never fit again.
- A pass is worth zero, so an option that keeps losing is dropped, and only tried again now and then, ever more rarely. Those trials don't wait on other options' supplies, and each can lose again.
- Options are explored in the hope of the largest gain that's been seen or foretold. One option's losses don't make it explore the others more.
- A tie between options goes to the earlier one.
- Two resources can't have the same name. Two options can, since an offer also gives its position.
- A plan can have no rounds, resources or options, and an option can be too big ever to fit.
- A ticket never expires. Its units stay reserved until it's reported or canceled.
