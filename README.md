# bandit
This package is for a program that chooses again and again among options that use up scarce resources, such as a shop's promotions or a crawler's jobs. You give it the budgets, the number of rounds and the most that each option can use. In each round it offers an option or passes, and you report what the offer paid and used. It learns which options pay best, and puts a price on any resource that's going too fast, so that the budgets last to the end.

## Running a plan
Add the package to your program with `stet add DIR local/bandit`, where DIR is this folder. Then save this as src/main.stet, and run it with `stet run`.

```stet
import local/bandit { Bandit, Option, Plan, Resource }

fn main() {
  var shop = Bandit(Plan {
    rounds: 1000,
    resources: [Resource { name: "cents", budget: 50_000 }, Resource { name: "mugs", budget: 100 }],
    options: [
      Option { name: "coupon", worst_case: [200, 0] },
      Option { name: "free mug", worst_case: [50, 1] },
    ],
    largest_reward: 5.0,
  })

  while shop.rounds_left > 0 {
    decision = shop.choose()
    if decision.choice is :offer(offer) {
      // Carry the offer out. Then report what it really paid and used, now or later.
      used = if offer.name == "coupon" { [150, 0] } else { [50, 1] }
      shop.report(offer.ticket, 4.0, used)
    }

    if shop.rounds_left == 500 { Console.print("What binds: {decision.binding else "nothing"}") }
  }

  for at, balance in shop.balances() {
    Console.print("Spent {balance.spent} of {balance.budget} {shop.plan.resources[at].name}")
  }
}
```

It prints:

```text
What binds: cents
Spent 49850 of 50000 cents
Spent 100 of 100 mugs
```

Amounts are whole units, in the order of the plan's resources, and a reward is any finite number. `largest_reward` is optional, and is roughly the most that one choice can pay. It isn't a limit. An offer's worst case stays reserved until you report or cancel its ticket. The resource that *binds* is the one that seems to be holding the reward back.

demo/main.stet is a fuller program, with random outcomes and late reports. Run it from this folder with `stet run demo/main.stet`.

## Lists and changing budgets
If only some options are available in a round, list their positions in the plan, counted from 0. If a budget changes, give the resource's position and its new total for the whole plan.

```stet
import local/bandit { Bandit, BudgetTooLow, Choice, Option, Plan, Resource }

fn describe(choice: Choice) -> Text {
  match choice {
    :offer(offer) => "Offer the {offer.name}"
    :pass(reason) => "Pass: {reason}"
  }
}

fn main() {
  var shop = Bandit(Plan {
    rounds: 10,
    resources: [Resource { name: "cents", budget: 5000 }, Resource { name: "mugs", budget: 0 }],
    options: [
      Option { name: "coupon", worst_case: [200, 0] },
      Option { name: "free mug", worst_case: [50, 1] },
    ],
  })

  // These visitors can only be offered the mug, and five mugs arrive between them.
  Console.print(describe(shop.choose_among([1]).choice))
  shop.set_budget(1, shop.plan.resources[1].budget + 5)
  Console.print(describe(shop.choose_among([1]).choice))

  // Cut the cents as far as they can go. The pending offer still holds 50.
  shop.set_budget(0, 0) catch BudgetTooLow(refusal) { shop.set_budget(0, refusal.least) }
  Console.print("The budget is now {shop.plan.resources[0].budget} cents")
}
```

It prints:

```text
Pass: nothing_fits
Offer the free mug
The budget is now 50 cents
```

After a change of budget, the bandit shares what remains among the rounds that are left. To pause a campaign, cut a budget to its spent and reserved units, and set it back later. That paces much like passing an empty list in those rounds.

## The calls
| Call | What it does |
|-|-|
| `Bandit(plan)` | It starts a bandit, or fails with an `InvalidPlan`. |
| `choose()` | It plays a round, and returns an offer or a pass, with the name of any resource that binds. After the last round, it fails with `NoRoundsLeft`. |
| `choose_among(available)` | It does the same with only the listed options. The list holds for this round alone, and its order and repeats make no difference. If there are rounds left, it fails with `UnknownOption` for the first position that isn't in the plan. |
| `report(ticket, reward, used)` | It settles a ticket, in any order and even after the last round. It spends what was used, and releases the rest. It fails with `RewardNotFinite`, or with a `Refusal` such as `:already_settled` or `:over_worst_case`. |
| `cancel(ticket)` | It settles a ticket whose offer wasn't carried out, and spends and learns nothing. |
| `write_off(used)` | It spends remaining units outside any offer. If a choice overran its worst case, report the worst case and write off the excess. |
| `set_budget(resource, budget)` | It sets one resource's total, at any time and without using a round. It fails with `UnknownResource` for a position that isn't in the plan, or else with the `InvalidPlan` `:negative_budget` for a negative figure. Any other figure below the spent and reserved units fails with `BudgetTooLow`, which gives their sum. |
| `balances()` | It gives each resource's budget, and its spent, reserved and remaining units. |
| `prices()` | It gives the reward that one unit of each resource had to earn in the last round, up to the largest float. |
| `estimates()` | It gives each option's mean reported reward and use, or none if it has no reports. |

A pass is `:nothing_fits` if no listed option's worst case fits, or the list is empty. It's `:not_worthwhile` if some fit, but none of them looks worth its cost. Either uses up the round, and later rounds may have offers again.

A Bandit is a plain value that uses no clock, randomness or files, so the same calls always give the same answers. A copy has its own books.

## Limits
The figures here are for plans of 10,000 rounds.

### Learning
- It assumes that an option's odds don't change over time.
- It learns by trying, so a budget that covers only a few uses of each option goes mostly on exploring. **One first trial can take a whole budget.** With 1,000 units, an option that pays 0.05 for all of them takes them in the first round if it's first in the plan, though the next one pays 5 for each.
- **Without `largest_reward`, even a prize that comes one time in five can be missed.** An option that paid 0.8 that often lost out to one that paid 0.1 half of the time in 12 of 200 runs, and in none with `largest_reward: 0.8`. Keep it within about ten times the real rewards, since a far larger one keeps the bandit exploring.
- All options are measured against the largest reward, so cap freak rewards before you report them. One order at 100 times the usual size cut a shop from 96% of the best reward to 81%. An option that pays a thousand times what the others do blurs their prices, and the choice among them.
- A canceled offer teaches nothing, so the same option is likely to be offered next, and its round isn't given back.

### Options that lose
- An option that has never gained is judged as if it had lost its mean every time. It's tried about eight times, however much it loses, or is dropped at its first loss if that comes later. It's tried more often if its mean loss is small beside the others' gains, or beside `largest_reward`.
- Until its first report, a loser is offered like any untried option, without limit. One that has only paid zero isn't yet known to lose.
- An option is missed if its first gain would have come after it was dropped.
- An option that has gained even once, but loses on the whole by rare and heavy losses, can be offered hundreds of times.

### Late reports
Late reports can leave part of a budget unspent. The offers that are pending at the end hold their worst cases, and what they don't use comes back too late to offer again. These figures are for the demo's promotions.

| Reports are late by | Left of each budget | Reward, as a share of the best mix's |
|-|-|-|
| 20 rounds | under 1% | about 96% |
| 200 rounds | about 4% | about 93% |
| 1,000 rounds | about 20% | about 81% |
| 3,000 rounds | 40 to 45% | about 62% |

So report as soon as you know, and keep the worst cases close to the real use. Where they're exact, a delay strands nothing, and only slows the learning.

A ticket that has waited longer than its option's reports usually take is *overdue*, and counts as using its worst case until it's settled. That makes supplies last when sales are reported later than refusals, or when some jobs hang for good. But it's a guess, and can be wrong either way.
- A ticket is trusted until it's overdue. If even the quick reports take hundreds of rounds, much of what's left can go before it's noticed that the sales are slower still, or that the reports have stopped. Offers are then rare, or stop until units come back.
- An overdue ticket that turns out to use little has held other offers back. With a worst case of 100 times the real use, reporting one ticket in ten 100 rounds late costs about 15% of the offers, compared with reporting each 10 rounds late. Cancel a ticket as soon as you know that it used nothing and will have no report.
- **Widely spread delays cost offers when a worst case is very loose.** With that same worst case, delays of 1, 10, 100 and 1,000 rounds in turn gave 1,583 offers. An even delay with the same mean gave 2,604, so the spread cost 39%. With a worst case of twice the use, both gave about 9,720.

### Options that come and go
Being left out isn't held against an option, and units are kept for a good one that's listed every few rounds. But they aren't saved through a long absence, since nobody knows what will be listed later. In this table there are 2,000 units, the better option pays 1 for a unit, and the other pays 0.2 and is always listed.

| The better option is listed | Reward, as a share of the possible 2,000 |
|-|-|
| in every second or fourth round | 99% |
| for 20 rounds on, and 20 off | 96% |
| for 100 rounds on, and 100 off | 73% |
| only in the last 5,000 rounds | 60% |

### Supplies
- The pace doesn't count on deliveries that are still to come, so most of a budget that comes in parts goes late in the plan. A delivery is kept from an option that's known to pay less than half as much for it as one that could use it all, but that option still gets a few trials.
- **Stock that's written off and replaced counts as use, and skews the pace.** With 1,000 units, and 50 written off and replaced every 100 rounds, the offers in each 1,000 rounds ran from 41 early on to 261 at the end, where 100 would be even.
- An option whose worst case is a large part of a budget can stop fitting before the end, if a smaller option pays well enough to be left the last units.
- **A resource can be named as binding though only trials use it,** so check `estimates()` before you buy more. When the best option needed nothing, a worse one's resource was named in 7,000 rounds, and 100 times its budget earned no more.

### Running it
- To restore a bandit after a restart, you have to replay its calls on the same version of this package, since another may make other offers.
- A ticket is just a number, so give it only to the bandit that issued it. Another would settle its own ticket of that number.
- A round takes time in proportion to options × resources, however few are listed. That's about 1 µs for 10 × 3, and 0.3 ms for 1,000 × 20.

## What's proved
The proofs cover the books, and which options can be offered.

- An option is offered only if it's listed and its worst case fits what remains after the pending choices. The pass is `:nothing_fits` exactly when no listed option fits. It then names the resource that keeps out the most of them, and the earliest of those that tie, or none for an empty list.
- Giving no list is exactly the same as listing every option, in any order and with any repeats.
- For every resource, spent, reserved and remaining units add up exactly to the budget, and none of them is negative. The reserved units are exactly the worst cases of the pending offers.
- A report is accepted exactly when its ticket is pending, its reward is finite, and it has one amount for each resource, between zero and the worst case. It spends just those amounts, and leaves the other tickets alone. A ticket is settled at most once, whatever calls are made.
- A list or a new budget is refused in just the cases given above, and with those failures.
- A new budget shows at once in the balances and the plan, and moves that resource's remaining units by the difference. The other resources, the pending tickets, the rounds and all that was learned stay as they were, and so do the prices until the next round. Setting the same figure changes nothing at all.
- A call that's refused changes nothing, and no call brings back spent units or played rounds. There's one answer for each planned round, and no more.
- No price is infinite.

Three more proofs cover steps inside the learner, and stop short of what you see.
- For each option, it waits for as many outcomes as there are pending tickets. An accepted report adds one to its own option's count, and no other call changes any recorded rewards or uses.
- Of the listed options that fit, it picks the one with the highest score above zero, and the earliest of those that tie.
- For realistic amounts, each round's correction of a price is upward if use is ahead of the pace, and downward if it's behind, except at a limit or for a tiny gap. That covers all of the use in a plan that has had no overdue ticket. After one, it leaves out some units that pending tickets give back. It doesn't cover what a change of budget does to a price, and the price that you see also follows the estimates, so that can still move the other way.

## What's only tested
That supplies last and go to the best options, or that anything is offered at all, is only tested. So are the estimates, the scores, the measuring of use and pace, which tickets are overdue, and the prices themselves, including how they follow lists and budgets, and that none is negative or NaN. Tests alone also cover which resource is named when something fits, the reasons for any other refusals, and the wording of them all.

Simulated plans have to earn 95% of what the best steady mix of options would, for someone who knows the odds. The bar is 88% where the budget covers only one round in four, 90% where each promotion is open to half of the visitors, and from 92% down to 60% for the late reports above.

Run the proofs with `stet prove`, and the tests with `stet test --scripts`, which also runs this page's examples. NOTES.md has the finer rules, and AGENTS.md has a map of the code and the tests.
