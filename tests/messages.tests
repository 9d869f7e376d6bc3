// Checks what a user reads when a call is refused.

import bandit {
  BudgetTooLow, InvalidPlan, NoRoundsLeft, Refusal, RewardNotFinite, UnknownOption, UnknownResource,
}

test "a refused call says why, and for which resource" {
  (refusal, message) = each<(Refusal, Text)>(
    (:unknown_ticket, "that ticket was never issued"),
    (:already_settled, "that ticket has already been settled"),
    (:wrong_resource_count, "the use has to have one amount for each resource"),
    (:negative_use(1), "the use of resource 1 is negative"),
    (:over_worst_case(2), "the use of resource 2 is over the option's worst case"),
    (:over_remaining(3), "the use of resource 3 is more than remains"),
  )

  expect "{refusal}" == message
}

test "a refused plan names what's wrong" {
  (problem, message) = each<(InvalidPlan, Text)>(
    (:negative_rounds, "the number of rounds is negative"),
    (:bad_largest_reward, "the largest reward has to be finite, and not negative"),
    (:negative_budget("mugs"), "the budget of mugs is negative"),
    (:repeated_resource("mugs"), "two resources are named mugs"),
    (:wrong_resource_count("gift"), "the worst case of gift needs one amount for each resource"),
    (:negative_worst_case("gift"), "the worst case of gift has a negative amount"),
  )

  expect "{problem}" == message
}

expect "{NoRoundsLeft {}}" == "all of the planned rounds have been played"
expect "{UnknownOption { position: -1 }}" == "the plan has no option at position -1"
expect "{RewardNotFinite {}}" == "the reward isn't a finite number"
expect "{UnknownResource { position: 2 }}" == "the plan has no resource at position 2"

expect "{BudgetTooLow { least: 50 }}"
  == "the budget has to be at least the 50 already spent or reserved"
