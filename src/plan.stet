// Works out what each group and each of its cases allows. A description that has been read can only
// be refused from here, before any test exists.
import ./description { Case, Description, Group }
import ./limits { meets_all }
import ./sample_check
import ./scope { Scope }

pub data Refusal { message: Text }

pub data CasePlan { case: Case, scope: Scope }

pub data GroupPlan {
  name: Text,
  scope: Scope,
  cases: List<CasePlan> = [],
  skipped: Map<Text, scope.Problem> = Map(),  // The cases that this group's limits rule out.
}

// No limit of the task, the group or a case is dropped, and nor is a case that names the group.
spec fn GroupPlan.follows(self, description: Description, group: Group) -> Bool {
  @name == group.name
    and @scope.limits == description.limits + group.limits
    and @cases.all(planned => planned.scope.limits == @scope.limits + planned.case.limits)
    and every case in description.cases {
      if case.groups.has(group.name) {
        any planned in @cases { planned.case == case }
      }
    }
}

// Returns a plan for each of the description's groups.
pub fn plan_groups(description: Description) -> List<GroupPlan> {
  claim if succeeds {
    result.size == description.groups.size
      and every at, group in description.groups { result[at].follows(description, group) }
  }

  // No sample breaks a promise of the task, and some group scores each one.
  claim if succeeds {
    every sample in description.samples {
      meets_all(sample.input, description.limits)
        and any group in description.groups { meets_all(sample.input, group.limits) }
    }
  }

  plans = description.groups.map(group => plan_group(description, group))
  for case in description.cases {
    if plans.all(plan => plan.skipped.has(case.name)) {
      reasons = plans.map(plan => "\nin group {plan.name}, {plan.skipped[case.name].message()}")
      fail Refusal { message: "case {case.name} fits no group:{reasons.join("")}" }
    }
  }

  if sample_check.find_misfit(description, plans.map(plan => plan.scope)) is some(message) {
    fail Refusal { message }
  }

  plans
}

fn plan_group(description: Description, group: Group) -> GroupPlan {
  claim if succeeds { result.follows(description, group) }

  group_scope = Scope(description.layout, description.limits + group.limits) catch problem {
    fail Refusal { message: "group {group.name}: {problem.message()}" }
  }

  var plan = GroupPlan { name: group.name, scope: group_scope }
  for case in description.cases {
    is_requested = case.groups.has(group.name)
    if not is_requested and not case.groups.is_empty() { continue }

    case_scope = Scope(description.layout, copy group_scope.limits + case.limits) catch problem {
      // A search that gave up hasn't ruled the case out, and nor have shapes that aren't supported.
      if is_requested or problem is :unsettled | :unsupported(_) {
        fail Refusal { message: "case {case.name} in group {group.name}: {problem.message()}" }
      }

      plan.skipped[case.name] = problem
      continue
    }

    plan.cases.push(CasePlan { case, scope: case_scope })
  }

  plan
}
