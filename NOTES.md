# Notes

## Open questions about the spec
None.

## Rules that must always hold
1. I'm only offered an option whose worst case fits what remains after my pending choices, so I never go over a budget.
2. For every resource, spent, reserved and remaining units add up exactly to the budget.
3. An outcome settles its reservation only once, however often I report it.
4. A call that's refused changes nothing.
5. I get one answer for each planned round, and no more.
6. A resource that's going too fast gets dearer, so that my supplies last for the planned rounds, even if some outcomes are reported later than others, or never.
7. Over time, my supplies go to the options that pay best for them.
8. I'm never offered an option that I didn't list for that round.
9. I'm told that nothing fits exactly when none of the options that I listed fits.
10. Listing every option gives exactly the same answers as giving no list.
11. Changing a budget keeps all that was learned about the options.
12. Changing one resource's budget leaves every other resource's units as they were.
13. Setting a budget to the figure that it already has changes no later answer or price.
14. Changing a budget again and again doesn't make it run out early, or hand it to an option that's known to pay far less for it.
15. An option that never gains is dropped, even if its losses vary.

## Other rules
- The resource that binds is the one whose whole budget, as it now stands, is worth most at the current prices. If none has a price, it's the one that keeps out the most promising option, if any does. That's the first listed option with no reports, or else the one with the best mean reward above zero. If nothing fits, it's the one that keeps out the most listed options. A tie goes to the earlier resource.
- A list holds for its round alone, and its order and repeats make no difference. An empty one gives "nothing fits", names no resource and uses up the round.
- A list with a position that isn't in the plan is refused with the first such position, unless no rounds are left, which is the failure then.
- Being left out isn't held against an option. Its estimates and its pending offers stay, and one that first appears late gets a fair trial.
- An option is *expected* while it's listed or waited for. It's waited for through 10 rounds, and twice as long each time that it comes back later than that. Only rounds in which a listed option fits count toward the wait. Prices and the pace go by the expected options, so a unit is kept for a good one that's listed every few rounds.
- An option that's never listed, or is no longer expected, doesn't spoil the choice among the others or hold supplies back from them. Through a long absence, the options that are there keep to the pace.
- The pace is what remains, shared evenly among all the rounds that are left, whatever they list. Units that a worst case needs as headroom are left out, so a budget can end with about one worst case unspent for each pending offer. The headroom is that of the options that the resource has gone to, of those that are expected, may yet fit and whose mean reward isn't a loss. It's less if one that needs less could use the last units, by as many as it could get through, being listed as often as it has been, and as far as it pays as well for them.
- Pacing is by price, so use can run a little ahead of the pace or behind it. Only the budgets are hard limits.
- A price is a share of the best reward that an expected option offers, spread over the largest usual use that there's still room for, so it can also move when those estimates do. It doesn't jump when a change of budget makes or takes away room for a larger use, unless that's a refill of its own resource. In a round with no reward to hope for, it still follows the pace, and is measured against the last reward that there was.
- A resource has no price while every option that needs it can't fit again without a larger budget. One that's only left out may return, so it still counts.
- A pass is worth zero, so an option that keeps losing is dropped, and only tried again now and then, ever more rarely. Those trials don't wait on other options' supplies, and each can lose again.
- Options are explored in the hope of the largest gain that's been foretold, or seen from an expected option. They all share that one scale. One option's losses don't make it explore the others more.
- A tie between options goes to the one that's earlier in the plan.
- Use above a worst case is refused, and its reservation stays, since the excess may have been promised to another pending choice. The excess can be written off.
- A write-off moves a price like any other use, even for a resource that can't run out. A raise that starts a price again forgives all use up to the next round, write-offs included.
- An overdue ticket's worst case counts toward the pace, and toward what its option is thought to cost. It doesn't show in `estimates()`. A ticket stays overdue until it's settled, and a cancel says nothing about how long reports take.
- Once an option has had an overdue ticket, its resources' prices move in steps that suit its worst case, so they move more slowly if that's loose.
- It doesn't spend ahead of the pace to make up for late reports.
- A new budget is the total for the whole plan. Setting it uses no round, and works before the first and after the last. The balances and the plan show it at once, and prices and the pace follow from the next round.
- A new budget is refused for a position that isn't in the plan, then for a negative figure, and then for one below the spent and reserved units. That refusal gives the least figure that would be accepted.
- A *refill* is a raise that makes an option fit that was kept out for lack of the resource, unless it has never been listed, or that more than doubles a supply of fewer than 10 uses. After any other change a price carries on, and moves to suit the new pace.
- A price starts again after a refill, from zero or from the least price below, if the units above the highest budget so far would make one by themselves. So an option can be offered as soon as those make it fit, even if the resource had run out. It still has to be worth the other resources' prices, whose paces are followed even while nothing can use them.
- Any other refill gives back what a cut took, and forgives nothing. The price is as if the new budget had held since the first cut after the last raise, so a pause by a budget is like one by empty lists. If there was no such cut, the price carries on.
- After any refill, a unit costs at least what the best option pays for one, of those that could use all that's left, if another expected option pays less than half of that. So the poorer one isn't offered just because it fits again, except as a trial. Pay goes by the means so far, less the best mean of an option that needs none of the resource.
- Two resources can't have the same name. Two options can, since an offer also gives its position.
- A plan can have no rounds, resources or options, and an option can be too big ever to fit.
- A ticket never expires. Its units stay reserved until it's reported or canceled.
