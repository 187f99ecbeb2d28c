import ./plan { Plan }
import ./statements { Source }

// Reads a plan in which a semicolon stands for a line break.
pub fn plan_of(text: Str) -> Plan {
  plan.read([Source { name: "plan", text: text.replace(";", "\n") }])
}
