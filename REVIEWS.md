# Reviews

## 2027-01-09, of 23c6f7b
A second look at the same code, with no budget changed. Three more bugs were found: two where some outcomes are reported later than others, and one where an option's losses vary. No budget was ever exceeded. The first review's two bugs, further down, are still open.

Every plan here has 10,000 rounds and no `largest_reward`.

### Bugs
**1. The whole budget goes at once if sales are reported later than refusals.**
- Input: 100 mugs, and one option with a worst case of 1 mug. Every fourth offer is a sale, which pays 1, uses the mug and is reported 500 rounds later, as when it ships. The others pay and use nothing, and are reported at once.
- Right answer: about 10 mugs in each 1,000 rounds, to the end. That's rule 6 in NOTES.md and the first sentence of SPEC.md. If the refusals are 500 rounds late too, the offers go on until round 9,978. So following README.md's advice to "report as soon as you know" is what does the harm.
- What it did: it made an offer in every round, and **the last mug went in round 400**. The price was still 0 then, though all 100 mugs were reserved. With sales at random, the last one went between rounds 308 and 499 in each of 100 runs.
- The demo's promotions show it too. With only the sales 1,000 rounds late, 46% of the cents went in the first 1,000 rounds. At 3,000 rounds late, the cents were gone by round 3,000, at least two thirds of the mugs were never used, and the reward was 50% of the best, where README.md's table has 62%. Those are from 40 runs each.

**2. An option that only loses is offered hundreds of times if its losses vary.**
- Input: 1,000 units. A pays 1 for 1 unit. B needs nothing, and pays 0, except that every 50th offer of it loses 100. Each offer is reported at once.
- Right answer: B is dropped soon after its first loss, and the total stays well above zero. README.md says that such an option is "tried about eight times in 10,000 rounds, however much it loses, and more often if its losses are small beside the others' gains". B never gains, and its mean loss is twice A's gain. A B that loses 2 every time does get 8 offers, for a total of 984.
- What it did: **B was offered 550 times and lost 100 eleven times, for a total of -100**, which is worse than always passing. With the losses at random, the total was negative in 86 of 100 runs. `largest_reward: 1.0` makes no difference.
- It doesn't take a reward of 0. A B that loses 1, and 100 on every fifth offer, got 77 offers, for a total of -562. That's worse than one that loses 100 every time, which gets 8 offers and a total of 200.

**3. Supplies run out early if a few tickets stay pending while the rest are reported.**
- Input: 100,000 units, and one option with a worst case of 1,000, which always pays 1 and uses 10. Every tenth ticket isn't reported before the end, as when a crawler's job hangs. The others are reported at once.
- Right answer: about 90 offers in each 1,000 rounds, to the end. That's rule 6, and NOTES.md lets a ticket stay pending for good. README.md warns that late reports leave units unspent, but not that offers stop early. If no ticket at all is reported, they go on evenly until round 9,941.
- What it did: 635, 201, 58 and 16 offers in the first four blocks of 1,000 rounds, and **none after round 3,933**.

### For the owner to decide
- **Should an option with no reports yet be offered without limit?** A pays 1 for 1 of 1,000 units, and B needs nothing and always loses 100. With reports 200 rounds late, B got 166 offers, for a total of -15,600. With them 1,000 late it got 886. Nothing is known of B until its first report, but README.md's "about eight times" doesn't say that it needs prompt reports.
- **Should a resource bind when only trials of a worse option use it?** There are 1,500 units. A pays 10 and needs nothing, and B pays 3 for 100 units. The resource was named in 7,000 rounds, though 500 units were left at the end, and 100 times the budget earns exactly the same. That follows NOTES.md, but a user could buy more for nothing, and bandit.stet calls it the resource "that's holding the reward back".

### What was tried
- 34,000 whole plans of 10,000 or 40,000 rounds, with up to 5 options and 3 resources, each compared with the best steady mix. They had random lists, a different delay for each option, loose worst cases, rare rewards and losses. Those that earned least or spent earliest were looked at, and came from exploring, bad luck or a worst case near the whole budget. The lists showed no bug.
- By hand: delays that depend on the outcome, lost tickets, batches of up to 5,000 rounds, losses of several sizes, options that take turns by day and night, 200 rarely listed options, and one that's too big ever to fit.
- Times: 4 million tickets pending at once were offered and reported in 2 s, and a plan with 50,000 resources starts in under 1 s.

## 2027-01-09, of 75163af
Two bugs were found, both after repeated changes of a budget. No budget was ever exceeded.

Every plan here has 10,000 rounds and no `largest_reward`. Unless it says otherwise, each option always pays the same, uses its whole worst case and is reported at once.

### Bugs
**1. Deliveries keep going to an option that's known to pay a fiftieth as much per unit.**
- Input: one resource, with a budget of 100. A pays 1 for 1 unit, and B pays 2 for 100 units. After every 200 rounds the budget is raised by 100, to 5,000 in the end.
- Right answer: after a few trials of B, the units go to A, for a reward of over 4,000. That's rule 7 in NOTES.md, and the first sentence of SPEC.md. The same deliveries earn 4,365 if B isn't in the plan, and the same plan earns 4,706, with 3 offers of B, if the 5,000 are there from the start.
- What it did: B took all 49 deliveries, though each of its reports said the same. A was offered 100 times, and the reward was **198**.
- It doesn't take that many deliveries, or ones of just B's size. Starting with 100 and adding 100 every 1,000 rounds earned 118, against 804 with the total at the start. Starting with 150 and adding 150 every 500 rounds earned 1,040, against 2,706.

**2. Pausing a campaign by its budget, again and again, makes it run out early.**
- Input: one resource, with a budget of 200, and one option that pays 1 for 1 unit. Before every 100th round the budget is cut to what's spent, and before the next round it's set back to 200.
- Right answer: about 20 offers in each 1,000 rounds, to the end. The budget is never above 200, TICKET.md says that "the pace shares what now remains among the rounds that are left", and rule 6 says that supplies last. Pausing for the same rounds by an empty list gives 19 to 25 in each 1,000.
- What it did: 67 offers in the first 1,000 rounds, and **the last unit went in round 5,001**. With 1,000 units and a pause every 20th round, it went in round 2,861. With 200 units, 50 rounds on and 50 off, it went in round 5,501.
- NOTES.md does say that such a raise starts the price again from zero, but also that use only runs "a little" ahead of the pace. README.md gives no warning.

### For the owner to decide
README.md or NOTES.md names each of these gaps. Each was tried, and could hurt a user.
- **Should one trial be able to take a whole budget?** There are 1,000 units. One option pays 0.05 for 1,000 of them, and another pays 5 for 1. If the first is first in the plan, it takes everything in round 1, for a reward of 0.05. In the other order the reward is 5,000.
- **Should `largest_reward` be needed for a prize that isn't very rare?** One option pays 0.8 one time in five, and another pays 0.1 one time in two, with no resources. In 13 of 200 runs the worse one got most of the rounds. With `largest_reward: 0.8`, it did in none.
- **Should stock that's written off and replaced count as use?** With 1,000 units, one option that uses 1, and 50 written off and replaced every 100 rounds, the offers in each 1,000 rounds went from 38 up to 259, where 100 would be even. All the units were used.
- **Should a cut below what's spent and reserved be refused?** It is (top of NOTES.md), so a caller who ignores the refusal keeps the whole of the old budget.

The limits on canceled offers, losing options and long absences are as README.md gives them. The owner has settled those, so they aren't raised again.

### What was tried
- About 35,000 whole plans with up to 5 options and 3 resources, fixed or random outcomes and one change of budget. What followed the change was compared with the best steady mix, and for 5,000 of the plans with a fresh bandit. Of the worst results, those that were looked into came from exploring or from retrying a loser.
- 30,000 random series of calls, with lists, late reports, cancels, write-offs, amounts up to the largest Int and rewards from 5e-324 to 1.8e308. None panicked, no price was negative or NaN, and the mean rewards matched exact ones. In the half with ordinary amounts, the resource that binds followed NOTES.md.
- By hand: the ticket's cases 4 to 6, raises to the largest Int and in the last rounds, cuts with reports 500 rounds late, steady deliveries, pauses and write-offs.
- Times, with a change before every round: 2 µs a round for 10 options × 3 resources, 0.24 ms for 1,000 × 20 and 3 ms for 10,000 × 20.
