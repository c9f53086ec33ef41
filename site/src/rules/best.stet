// A crossing's Best is the cheapest plan that has opened it. One from before the crane drove home
// may fail the test, and then it gives way to any bridge that opens.
import ./gorge { Gorge }
import ./plan { Plan }
import ./span_test { passes_test }

pub fn best_after(gorge: Gorge, best: read Plan?, opened: Plan) -> Plan {
  claim result == opened or result == best
  claim result.cost() <= opened.cost()

  // Only a cheaper opening replaces one that passes, and one that fails never stays.
  claim if best is some(earlier) and passes_test(gorge, earlier) returns has_passed {
    if has_passed { result == earlier or result.cost() < earlier.cost() } else { result == opened }
  }

  earlier = best else return opened
  if earlier == opened or opened.cost() < earlier.cost() { return opened }
  if passes_test(gorge, earlier) { earlier } else { opened }
}
