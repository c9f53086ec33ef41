// A crossing's Best is the cheapest plan that has opened it.
import ./plan { Plan }

pub fn best_after(best: read Plan?, opened: Plan) -> Plan {
  claim result == opened or result == best
  claim result.cost() <= opened.cost()

  // Only a cheaper opening replaces it.
  claim if best is some(earlier) { result == earlier or result.cost() < earlier.cost() }

  if best is some(earlier) and earlier.cost() <= opened.cost() { earlier } else { opened }
}
