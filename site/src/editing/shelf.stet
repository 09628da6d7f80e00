// The plans that others have replaced. Undo doesn't outlast a reload, so these are saved too.
import json { Json }
import ../rules/examples
import ../rules/plan { Plan }

const max_plans = 10

// The latest comes first.
pub data Shelf { plans: List<Plan> = [] }
pub Shelf is Json

// An empty plan or an untouched example would only push someone's work off the end.
pub fn is_worth_keeping(plan: Plan) -> Bool {
  not plan.areas.is_empty() and plan != examples.upstairs() and plan != examples.apartment()
}

pub fn Shelf.put(edit self, plan: Plan) {
  @plans.retain(other => other != plan)
  @plans.insert(0, plan)
  @plans.truncate(max_plans)
}
