const cents = Resource { name: "cents", budget: 100 }

fn plan_with(take worst_case: List<Int>) -> Plan {
  Plan { rounds: 5, resources: [cents], options: [Option { name: "coupon", worst_case }] }
}

test "a plan may be empty, and an option may be too big ever to fit" {
  check(Plan { rounds: 0, resources: [], options: [] })
  check(plan_with([each(0, 101)]))
}

test "a plan that makes no sense is refused, with the name of what's wrong" {
  good = plan_with([1])
  expect check(Plan { ..good, rounds: -1 }) fails :negative_rounds
  expect check(Plan { ..good, resources: [cents, cents] }) fails :repeated_resource("cents")
  expect check(plan_with([1, 1])) fails :wrong_resource_count("coupon")
  expect check(plan_with([-1])) fails :negative_worst_case("coupon")

  largest_reward = each(-1.0, F64.nan(), F64.infinity())
  expect check(Plan { ..good, largest_reward }) fails :bad_largest_reward

  in_debt = Plan { ..good, resources: [Resource { name: "cents", budget: -1 }] }
  expect check(in_debt) fails :negative_budget("cents")
}
