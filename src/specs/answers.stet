// What an answer leads to, for the claims of `record`.
import ../controls { could_be_ore, is_near_grade }
import ../jobs { Material, Status }
import ../plan { Plan }
import ../units { Reading }

// Whether an answer could earn this status. Only drift depends on more than the answer itself.
pub spec fn is_verdict(plan: Plan, material: Material, answer: Reading?, status: Status) -> Bool {
  match (material, answer) {
    (:ore(_, _), none) => status is :spoiled
    (:ore(_, _), some(reading)) => if could_be_ore(plan.limits, reading) {
      status is :provisional
    } else {
      status is :spoiled
    }
    (:control(_), none) => status is :failed(:fault)
    (:control(control), some(reading)) => match (
      control,
      is_near_grade(plan.limits, control, reading),
    ) {
      (:blank, true) => status is :passed(_)
      (:blank, false) => status is :failed(:blank)
      (:standard(_), true) if reading > 0 => status is :passed(_) | :failed(:drift)
      (:standard(_), _) => status is :failed(:sudden)
    }
  }
}
