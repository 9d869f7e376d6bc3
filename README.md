# bandit
Learns which options pay best when each also uses up scarce resources, such as money, time and stock. It keeps optimistic estimates of each option, and raises the price of any resource that's going too fast, so that the budgets last for the planned number of rounds.

Add it with `stet add DIR local/bandit`, where DIR is this folder.

```stet
import local/bandit { Bandit, BudgetTooLow, Option, Plan, Resource }

fn main() {
  var shop = Bandit(Plan {
    rounds: 1000,
    resources: [Resource { name: "cents", budget: 50_000 }, Resource { name: "mugs", budget: 100 }],
    options: [
      Option { name: "coupon", worst_case: [200, 0] },
      Option { name: "free mug", worst_case: [50, 1] },
    ],
    largest_reward: 5.0,
  })

  while shop.rounds_left > 0 {
    decision = shop.choose()
    match decision.choice {
      :offer(offer) => {
        // Carry the offer out. Then report what it really paid and used, now or later.
        used = if offer.name == "coupon" { [150, 0] } else { [50, 1] }
        shop.report(offer.ticket, 4.0, used)
      }
      :pass(_) => {}
    }

    if shop.rounds_left == 500 { Console.print("What binds: {decision.binding else "nothing"}") }
  }
}
```

If only some options are available in a round, list their positions in the plan, counted from 0. Here a visitor who can't be sent a mug is only eligible for the coupon:

```stet
available: List<Int> = if visitor.has_address { [0, 1] } else { [0] }
decision = shop.choose_among(available)
```

If a budget is revised, give the resource's position in the plan and its new total for the whole plan. The bandit keeps what it has learned and its pending tickets, and from the next round it shares what remains among the rounds that are left:

```stet
// Another 50 mugs have arrived.
shop.set_budget(1, shop.plan.resources[1].budget + 50)

// Trim the campaign to 40,000 cents, or as near to that as it can still go.
shop.set_budget(0, 40_000) catch BudgetTooLow(refusal) { shop.set_budget(0, refusal.least) }
```

A delivery is kept from an option that's known to pay less than half as much for it as one that could use it all, apart from a few trials. The pace doesn't count on deliveries that are still to come, so most of the units go late in the plan. To pause a campaign, cut a budget to its spent and reserved units, and set it back later. That paces much like passing an empty list in those rounds.

Amounts are whole units, listed in the order of the plan's resources. A reward is any finite number. `largest_reward` is optional and isn't a limit, but give it if the big rewards are rare, or the bandit may give up on an option before it has seen one. Keep it within about ten times the real rewards, since a far larger one keeps the bandit exploring. All options share one scale of reward, so cap freak rewards before you report them: one order at 100 times the usual size cut a shop from 96% of the best reward to 81%. demo/main.stet is a fuller program, with random outcomes and late reports.

| Call | What it does |
|-|-|
| `Bandit(plan)` | Starts a bandit, or fails with an `InvalidPlan`. |
| `choose()` | Plays a round, with every option available. It returns an offer or a pass, and the name of the resource that binds, if one does. An offer's worst case is reserved until its ticket is settled. After the last round, it fails with `NoRoundsLeft`. |
| `choose_among(available)` | Plays a round like `choose`, but only with the options at these positions. The list holds for this round alone, and its order and repeats make no difference. If there are rounds left, it fails with `UnknownOption` for the first position that isn't in the plan. |
| `report(ticket, reward, used)` | Settles a ticket, in any order and even after the last round. It spends what was used, and releases the rest. It fails with `RewardNotFinite`, or with a `Refusal` such as `:already_settled` or `:over_worst_case`. |
| `cancel(ticket)` | Settles a ticket whose offer wasn't carried out. It spends nothing and learns nothing, so the same option is likely to be offered next, and the round isn't given back. |
| `write_off(used)` | Spends remaining units outside any offer. If a choice overran its worst case, report the worst case and write off the excess. |
| `set_budget(resource, budget)` | Sets one resource's total, at any time and without using a round. The balances and `plan` show it at once, and prices move from the next round. It fails with `UnknownResource` for a position that isn't in the plan, with the `InvalidPlan` `:negative_budget` for a negative figure, and with `BudgetTooLow` for one below the spent and reserved units. |
| `balances()` | Each resource's budget, and its spent, reserved and remaining units. |
| `prices()` | The reward that one unit of each resource has to earn, as of the last round. A price too large for a float is given as the largest float. |
| `estimates()` | Each option's mean reward and use, or none if it has no reports. |

A pass is `:nothing_fits` if no listed option's worst case fits or the list is empty, and `:not_worthwhile` if none that's listed and fits looks worth its cost. Either uses up the round, and later rounds may have offers again.

A Bandit is a plain value that uses no clock, randomness or files, so the same calls always give the same answers. To restore one after a restart, replay its calls, on the same version of this package, since another may make other offers. A copy has its own books. A ticket is just a number, so give it only to the bandit that issued it: another would settle its own ticket of that number. A round takes time in proportion to options × resources, however few are listed: about 2 µs for 10 × 3, and 1 ms for 1000 × 20.

**Late reports can leave part of a budget unspent.** The offers that are pending at the end hold their worst cases, and what they don't use comes back too late to offer again. With the demo's promotions over 10,000 rounds:

| Reports are late by | Left of each budget | Reward, as a share of the best mix's |
|-|-|-|
| 20 rounds | under 1% | about 96% |
| 200 rounds | about 4% | about 93% |
| 1,000 rounds | about 20% | about 81% |
| 3,000 rounds | 40 to 45% | about 62% |

So report as soon as you know, and keep the worst cases close to the real use. Where they're exact, a delay strands nothing, and only slows the learning.

**An overdue ticket counts as using its worst case,** until it's settled. It's overdue once it has waited longer than its option's reports usually take: their mean wait, plus four standard deviations and two rounds. Only reports that came in time count toward that. Any other pending ticket counts as an average one, or as its worst case if the option has no reports yet. So supplies last when sales are reported later than refusals, or when some jobs hang for good. The rule is a guess, and can be wrong either way:
- A ticket is trusted until it's overdue. If even the quick reports take hundreds of rounds, much of what's left can go before it's noticed that the sales are slower still, or that the reports have stopped. Offers are then rare, or stop until units come back.
- An overdue ticket that turns out to use little has held other offers back. With a worst case of 100 times the real use, reporting one ticket in ten 100 rounds late costs about 15% of the offers. Cancel a ticket as soon as you know that it used nothing and will have no report.

**Units aren't saved through a long absence.** Being left out isn't held against an option, and units are kept for a good one that's listed every few rounds. But nobody knows what will be listed later, so after a while the options that are there get the units, at the usual pace. With 2,000 units for 10,000 rounds, one option that pays 1 for a unit, and another that pays 0.2 and is always listed:

| The better option is listed | Reward, as a share of the possible 2,000 |
|-|-|
| in every second or fourth round | 99% |
| for 20 rounds on, and 20 off | 96% |
| for 100 rounds on, and 100 off | 73% |
| only in the last 5,000 rounds | 60% |

**An option that has never gained is judged as if it had lost its mean every time.** It's tried about eight times in 10,000 rounds, however much it loses, or is dropped at its first loss if that comes later. It's tried more often if its mean loss is small beside the others' gains, or beside `largest_reward`. This rule has limits too:
- Nothing is known of a loser until its first report, so until then it's offered like any untried option, without limit. One that has only paid zero isn't yet known to lose.
- An option whose first gain would have come after it was dropped is missed.
- A single gain ends the rule for that option. If it loses on the whole, but by rare and heavy losses, it can still be offered hundreds of times.

It assumes that an option's odds don't change over time. It learns by trying, so a budget that covers only a few uses of each option goes mostly on exploring. One that pays a thousand times what the others do blurs their prices, and the choice among them. An option whose worst case is a large part of a budget can stop fitting before the end, if a smaller option pays well enough to be left the last units.

## What's proved
The proofs cover the books, and which options can be offered. That supplies last and go to the best options, or that anything is offered at all, is only tested.

- An option is offered only if its worst case fits what remains after the pending choices. The pass is `:nothing_fits` exactly when no listed option does. With no list, every option counts as listed.
- An option is offered only if it was listed for that round.
- Listing every option, in any order and with any repeats, gives exactly the same answer as giving no list, and leaves the bandit the same for later calls (proved.stet).
- While there are rounds left, a list is refused exactly when it has a position that isn't in the plan, and the refusal gives the first.
- For every resource, spent, reserved and remaining units add up exactly to the budget, and none of them is negative. The reserved units are exactly the worst cases of the pending offers.
- A report is accepted exactly when its ticket is pending, its reward is finite, and it has one amount for each resource, between zero and the worst case. It spends just those amounts, and leaves the other tickets alone.
- A ticket is settled at most once, whatever calls are made (proved.stet).
- A new budget is accepted exactly when its position is in the plan and it covers the spent and reserved units, and each refusal is the one that's given above. It shows in the balances and the plan, and moves that resource's remaining units by the difference. Every other resource's units, the pending tickets, the rounds that are left and all that was learned stay as they were. So do the prices, until the next round.
- Setting a budget to the figure that it already has is accepted and leaves the bandit exactly as it was, so no later answer or price changes.
- A call that's refused changes nothing, and no call brings back spent units or played rounds.
- `choose` and `choose_among` together answer once for each planned round, and then fail with `NoRoundsLeft`.
- When options are listed and none fits, the resource that's named is the one that keeps out the most of them, and the earliest of those that tie. An empty list names none.

These proofs about the learner stop short of what you see:
- For each option, the learner waits for exactly as many outcomes as there are pending tickets. An accepted report adds one to its own option's count of reports, and no other call changes any option's recorded rewards or uses. The figures that `estimates()` gives are only tested, and so is which tickets are overdue.
- Of the listed options that fit, it picks the one with the highest score above zero, and the earliest of those that tie. The scores are only tested.
- Each price comes from a *pressure*, which takes one step a round (pacer.stet). The step is up if the resource's use is ahead of its pace, and down if it's behind. It may stay put at a limit, or for a gap of under a billionth of what's left or of a typical use. Units that pending tickets give back are left out, as far as they were taken while it was at its upper limit and so never raised it. The proof assumes figures in the range of real amounts. Working out the use, the pace, the upper limit and those units is only tested, and so is that more pressure means a higher price.
- That proof doesn't mean that a resource that's going too fast always gets dearer. A change of budget adjusts the pressure before the next step, which isn't proved. New units that let an option in or refill a nearly empty supply start it again, however fast the resource was going. A resource also has no price while no option can use it again within the budgets. When those happen is only tested.
- No price is infinite. That none is negative or NaN is only tested.

## What's only tested
Besides those, tests alone cover the size and unit of a price, which resource is named when something fits, which reason any other refusal gives, and the wording of them all. They also cover how well it learns, how long supplies last, and how it prices and paces around options that are left out and after a budget changes.

tests/worlds.tests plays simulated plans, mostly of 10,000 rounds, and compares them with the best steady mix of options for someone who knows the odds. It requires 95% of that reward or more, and 88% where the budget covers only one round in four. Its tests of late reports require less: with the demo's promotions, from 92% for a delay of 20 rounds to 60% for one of 3,000. It also draws smaller plans with heavy losses, early bad luck, one huge use or large worst cases.

tests/late.tests plays plans in which some outcomes are reported later than others, or never, and draws their uses and delays.

tests/losers.tests plays plans with an option whose losses vary, and draws series of losses.

tests/lists.tests plays plans whose options come and go. With each of the demo's promotions open to half of the visitors, it requires 90% of the best reward. tests/comparing.tests checks, after generated series of calls, that the order of a list and its repeats make no difference, and that an option that's never listed changes no choice.

tests/budgets.tests plays plans whose budgets are raised, cut or run out and refilled, and counts the offers that follow. It draws pauses, series of cuts and raises, and deliveries beside a poor option.

tests/model.tests compares the books with a plain history, and tests/pricing.tests checks the prices and the resource that binds, both after generated series of calls. Those series, and the ones in tests/comparing.tests, change budgets too.
