// Whether a number may move, and the reasons that the agent is shown.
import time { Date }
import ./consolidations { Chain, Consolidations }

pub data Decision { is_allowed: Bool, port_date: Date, origin: Chain, destination: Chain }

pub fn decide(known: Consolidations, origin: Str, destination: Str, port_date: Date) -> Decision {
  from = known.resolve(origin, port_date)
  to = known.resolve(destination, port_date)
  Decision { is_allowed: from.end == to.end, port_date, origin: from, destination: to }
}

// The answer, and then the chain that was followed from each center.
pub fn Decision.lines(self) -> List<Text> {
  var lines: List<Text> = [@answer()]
  lines.append(chain_lines("Number's rate center", @origin))
  lines.append(chain_lines("Destination", @destination))
  lines
}

fn Decision.answer(self) -> Text {
  if @is_allowed {
    "YES: on {@port_date} both are in {@origin.end}."
  } else {
    "NO: on {@port_date} the number is in {@origin.end}, but the destination is in {@destination.end}."
  }
}

fn chain_lines(title: Str, chain: Chain) -> List<Text> {
  if chain.steps.is_empty() {
    return ["  {title}: {chain.start} (no consolidation applies)"]
  }

  var lines: List<Text> = ["  {title}: {chain.start}"]
  for step in chain.steps {
    lines.push("    absorbed into {step.into} on {step.effective}")
  }

  lines
}
