# Notes

## Open questions about the spec
None.

## Rules that must always hold
1. I'm only offered an option that I listed for that round, and whose worst case fits what remains after my pending choices, so I never go over a budget. I'm told that nothing fits exactly when there's no such option.
2. For every resource, spent, reserved and remaining units add up exactly to the budget.
3. An outcome settles its reservation only once, however often I report it.
4. A call that's refused changes nothing.
5. I get one answer for each planned round, and no more.
6. A resource that's going too fast gets dearer, so that my supplies last for the planned rounds. That holds even if some outcomes are reported later than others or never, or if I change a budget again and again.
7. Over time, my supplies go to the options that pay best for them. Changing a budget doesn't hand it to one that's known to pay far less, and one that never gains is dropped, even if its losses vary.
8. Listing every option gives exactly the same answers as giving no list.
9. Changing a budget keeps all that was learned, and every other resource's units. Setting it to the figure that it already has changes no later answer or price.

## Other rules

### Plans and tickets
- A plan can have no rounds, resources or options, and an option can be too big ever to fit.
- Two resources can't have the same name. Two options can, since an offer also gives its position.
- A ticket never expires, and a report that's refused for use above its worst case keeps its reservation.
- A ticket is overdue once it has waited longer than its option's mean wait, plus four standard deviations and two rounds, and stays so until it's settled. Only reports that came in time count toward that, and cancels don't.
- An overdue ticket's worst case counts toward the pace, and toward what its option is thought to cost, but doesn't show in `estimates()`. Any other pending ticket counts as an average one, or as its worst case if the option has no reports.

### Choosing
- Options are explored in the hope of the largest gain that's been foretold, or seen from an expected option. One option's losses don't make it explore the others more.
- A pass is worth zero, so an option that keeps losing is only tried again now and then, ever more rarely. Those trials don't wait on other options' supplies, and each can lose again.
- An option is *expected* while it's listed or waited for. It's waited for through 10 rounds, and twice as long each time that it comes back later than that. Only rounds in which a listed option fits count toward the wait.
- Prices and the pace go by the expected options. Any other doesn't spoil the choice among them or hold supplies back from them. It keeps its estimates and its pending offers, and one that first appears late gets a fair trial.
- When something fits, the resource that binds is the one whose whole budget, as it now stands, is worth most at the current prices. If none has a price, it's the one that keeps out the most promising option, if any does. That's the first listed option with no reports, or else the one with the best mean reward above zero. A tie goes to the earlier resource.

### Pace and prices
- The pace is what remains, shared evenly among all the rounds that are left, whatever they list and however late the reports are. Pacing is by price, so use can run a little ahead of it or behind it. Only the budgets are hard limits.
- The pace leaves out units that a worst case needs as headroom, so a budget can end with about one worst case unspent for each pending offer. The headroom is that of the options that the resource has gone to, of those that are expected, may yet fit and whose mean reward isn't a loss. It's less if one that needs less could use the last units, by as many as it could get through, being listed as often as it has been, and as far as it pays as well for them.
- A price is a share of the best reward that an expected option offers, spread over the largest usual use that there's still room for, so it can also move when those estimates do. In a round with no reward to hope for, it still follows the pace, and is measured against the last reward that there was.
- A resource has no price while every option that needs it can't fit again without a larger budget, though its pace is still followed. An option that's only left out may return, so it still counts.
- A write-off moves a price like any other use, even for a resource that can't run out.
- Once an option has had an overdue ticket, its resources' prices move in steps that suit its worst case, so they move more slowly if that's loose.

### Changing a budget
- A *refill* is a raise that makes an option fit that was kept out for lack of the resource, unless it has never been listed, or that more than doubles a supply of fewer than 10 uses. After any other change a price carries on, and moves to suit the new pace. It doesn't jump because room was made or taken away for a larger use.
- If the units above the highest budget so far would be a refill by themselves, the price starts again from zero, and all use up to the next round is forgiven, write-offs included. So an option can be offered as soon as it fits, if it's worth the other resources' prices.
- Any other refill gives back what a cut took, and forgives nothing. The price is as if the new budget had held since the first cut after the last raise. If there was no such cut, the price carries on.
- After any refill, a unit costs at least what the best option pays for one, of those that could use all that's left, if another expected option pays less than half of that. Pay goes by the means so far, less the best mean of an option that needs none of the resource.
