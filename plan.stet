// What the user says at the start: the budgets, the number of rounds and the options.

must only panic explicitly

// Amounts are whole units of the user's choosing, such as cents, milliseconds or items.
pub data Resource { name: Text, budget: Int }

// The worst case has one amount for each of the plan's resources, in the same order.
pub data Option { name: Text, worst_case: List<Int> }

pub data Plan {
  rounds: Int,
  resources: List<Resource>,
  options: List<Option>,
  // Roughly the most that one choice can pay. Without it, options are only explored in the hope of
  // rewards as large as those seen so far, so a rare prize can be missed. It isn't a limit.
  largest_reward: F64 = 0.0,
}

pub type InvalidPlan =
  | negative_rounds
  | bad_largest_reward
  | negative_budget(resource: Text)
  | repeated_resource(resource: Text)
  | wrong_resource_count(option: Text)
  | negative_worst_case(option: Text)

InvalidPlan is Shown {
  fn text(self) -> Text {
    match self {
      :negative_rounds => "the number of rounds is negative"
      :bad_largest_reward => "the largest reward has to be finite, and not negative"
      :negative_budget(name) => "the budget of {name} is negative"
      :repeated_resource(name) => "two resources are named {name}"
      :wrong_resource_count(name) => "the worst case of {name} needs one amount for each resource"
      :negative_worst_case(name) => "the worst case of {name} has a negative amount"
    }
  }
}

pub fn check(plan: Plan) fails InvalidPlan {
  claim succeeds == is_valid(plan)

  if plan.rounds < 0 { fail :negative_rounds }
  if not 0.0 <= plan.largest_reward <= F64.max_value() { fail :bad_largest_reward }
  for at, resource in plan.resources {
    if resource.budget < 0 { fail :negative_budget(resource.name) }

    // The name of the resource that binds would be ambiguous.
    if plan.resources[..at].any(earlier => earlier.name == resource.name) {
      fail :repeated_resource(resource.name)
    }
  }

  for option in plan.options {
    if option.worst_case.size != plan.resources.size { fail :wrong_resource_count(option.name) }
    if option.worst_case.any(units => units < 0) { fail :negative_worst_case(option.name) }
  }
}

pub spec fn is_valid(plan: Plan) -> Bool {
  plan.rounds >= 0
    and 0.0 <= plan.largest_reward <= F64.max_value()
    and (every resource in plan.resources { resource.budget >= 0 })
    and (every at, resource in plan.resources {
      every earlier in 0..at { plan.resources[earlier].name != resource.name }
    })
    and every option in plan.options {
      option.worst_case.size == plan.resources.size
        and every units in option.worst_case { units >= 0 }
    }
}
