# Notes

## Open questions about the spec
- **What if a choice uses more than its stated worst case?** The report is refused and its reservation stays, since the excess may have been promised to another pending choice. The user can report the worst case, and write off the excess from what remains. The books never show more than the budget as spent.
- **What range do rewards have?** The spec gives none, so any finite number is accepted, including a loss. The plan's optional `largest_reward` only guides exploration.

## Rules that must always hold
1. I'm only offered an option whose worst case fits what remains after my pending choices, so I never go over a budget.
2. For every resource, spent, reserved and remaining units add up exactly to the budget.
3. An outcome settles its reservation only once, however often I report it.
4. A call that's refused changes nothing.
5. I get one answer for each planned round, and no more.
6. A resource that's going too fast gets dearer, so that my supplies last for the planned rounds.
7. Over time, my supplies go to the options that pay best for them.
