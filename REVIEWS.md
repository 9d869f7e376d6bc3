# Reviews

## 2027-01-09, of 75163af
Two bugs were found, both after repeated changes of a budget. No budget was ever exceeded.

Every plan here has 10,000 rounds and no `largest_reward`. Unless it says otherwise, each option always pays the same, uses its whole worst case and is reported at once.

### Bugs
**1. Deliveries keep going to an option that's known to pay a fiftieth as much per unit.**
- Input: one resource, with a budget of 100. A pays 1 for 1 unit, and B pays 2 for 100 units. After every 200 rounds the budget is raised by 100, to 5,000 in the end.
- Right answer: after a few trials of B, the units go to A, for a reward of over 4,000. That's rule 7 in NOTES.md, and the first sentence of SPEC.md. The same deliveries earn 4,365 if B isn't in the plan, and the same plan earns 4,706, with 3 offers of B, if the 5,000 are there from the start.
- What it did: B took all 49 deliveries, though each of its reports said the same. A was offered 100 times, and the reward was **198**.
- It doesn't take that many deliveries, or ones of just B's size. Starting with 100 and adding 100 every 1,000 rounds earned 118, against 804 with the total at the start. Starting with 150 and adding 150 every 500 rounds earned 1,040, against 2,706.

**2. Pausing a campaign by its budget, again and again, makes it run out early.**
- Input: one resource, with a budget of 200, and one option that pays 1 for 1 unit. Before every 100th round the budget is cut to what's spent, and before the next round it's set back to 200.
- Right answer: about 20 offers in each 1,000 rounds, to the end. The budget is never above 200, TICKET.md says that "the pace shares what now remains among the rounds that are left", and rule 6 says that supplies last. Pausing for the same rounds by an empty list gives 19 to 25 in each 1,000.
- What it did: 67 offers in the first 1,000 rounds, and **the last unit went in round 5,001**. With 1,000 units and a pause every 20th round, it went in round 2,861. With 200 units, 50 rounds on and 50 off, it went in round 5,501.
- NOTES.md does say that such a raise starts the price again from zero, but also that use only runs "a little" ahead of the pace. README.md gives no warning.

### For the owner to decide
README.md or NOTES.md names each of these gaps. Each was tried, and could hurt a user.
- **Should one trial be able to take a whole budget?** There are 1,000 units. One option pays 0.05 for 1,000 of them, and another pays 5 for 1. If the first is first in the plan, it takes everything in round 1, for a reward of 0.05. In the other order the reward is 5,000.
- **Should `largest_reward` be needed for a prize that isn't very rare?** One option pays 0.8 one time in five, and another pays 0.1 one time in two, with no resources. In 13 of 200 runs the worse one got most of the rounds. With `largest_reward: 0.8`, it did in none.
- **Should stock that's written off and replaced count as use?** With 1,000 units, one option that uses 1, and 50 written off and replaced every 100 rounds, the offers in each 1,000 rounds went from 38 up to 259, where 100 would be even. All the units were used.
- **Should a cut below what's spent and reserved be refused?** It is (top of NOTES.md), so a caller who ignores the refusal keeps the whole of the old budget.

The limits on canceled offers, losing options and long absences are as README.md gives them. The owner has settled those, so they aren't raised again.

### What was tried
- About 35,000 whole plans with up to 5 options and 3 resources, fixed or random outcomes and one change of budget. What followed the change was compared with the best steady mix, and for 5,000 of the plans with a fresh bandit. Of the worst results, those that were looked into came from exploring or from retrying a loser.
- 30,000 random series of calls, with lists, late reports, cancels, write-offs, amounts up to the largest Int and rewards from 5e-324 to 1.8e308. None panicked, no price was negative or NaN, and the mean rewards matched exact ones. In the half with ordinary amounts, the resource that binds followed NOTES.md.
- By hand: the ticket's cases 4 to 6, raises to the largest Int and in the last rounds, cuts with reports 500 rounds late, steady deliveries, pauses and write-offs.
- Times, with a change before every round: 2 µs a round for 10 options × 3 resources, 0.24 ms for 1,000 × 20 and 3 ms for 10,000 × 20.
