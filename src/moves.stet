// Whether a number may move, and the reasons that the agent is shown.
import time { Date }
import ./consolidations { Chain, Consolidations }

pub data Decision { is_allowed: Bool, port_date: Date, origin: Chain, destination: Chain }

pub fn decide(known: Consolidations, origin: Str, destination: Str, port_date: Date) -> Decision {
  claim result.is_allowed
    == (known.final_center(origin, port_date) == known.final_center(destination, port_date))

  // The reasons that go with the answer are the true ones.
  claim result.port_date == port_date
  claim known.is_chain_of(result.origin, origin, port_date)
  claim known.is_chain_of(result.destination, destination, port_date)
  claim result.is_allowed == (result.origin.end == result.destination.end)

  from = known.resolve(origin, port_date)
  to = known.resolve(destination, port_date)
  Decision { is_allowed: from.end == to.end, port_date, origin: from, destination: to }
}

// A customer who was told yes isn't turned away because the port was put off.
pub proof fn delay_never_undoes_a_yes(
  known: Consolidations,
  origin: Str,
  destination: Str,
  planned: Date,
  delayed: Date,
) {
  require planned <= delayed
  claim if decide(known, origin, destination, planned).is_allowed {
    decide(known, origin, destination, delayed).is_allowed
  }

  consolidations.resolves_onward(known, origin, planned, delayed)
  consolidations.resolves_onward(known, destination, planned, delayed)
}

// Announcing, changing or canceling a consolidation can't change the answer for an earlier date.
pub proof fn the_future_changes_no_answer(
  a: Consolidations,
  b: Consolidations,
  origin: Str,
  destination: Str,
  port_date: Date,
) {
  require consolidations.agree_until(a, b, port_date)
  claim decide(a, origin, destination, port_date).is_allowed
    == decide(b, origin, destination, port_date).is_allowed

  consolidations.later_steps_are_ignored(a, b, origin, port_date)
  consolidations.later_steps_are_ignored(a, b, destination, port_date)
}

// The answer, and then the chain that was followed from each center.
pub fn Decision.lines(self) -> List<Text> {
  claim @is_shown_by(result)
  claim every line in result { @is_allowed or not line.starts_with("YES") }

  var lines: List<Text> = [@answer()]
  lines.append(chain_lines("Number's rate center", @origin))
  lines.append(chain_lines("Destination", @destination))
  lines
}

// The lines are the right answer and then both chains, whole and in order, and nothing else.
pub spec fn Decision.is_shown_by(self, lines: [Text]) -> Bool {
  second_chain = 2 + @origin.steps.size
  lines.size == second_chain + 1 + @destination.steps.size
    and @is_answered_by(lines[0])
    and shows_chain(lines[1..second_chain], "Number's rate center", @origin)
    and shows_chain(lines[second_chain..], "Destination", @destination)
}

spec fn Decision.is_answered_by(self, line: Str) -> Bool {
  if @is_allowed {
    line == "YES: on {@port_date} both are in {@origin.end}."
  } else {
    line
      == "NO: on {@port_date} the number is in {@origin.end}, but the destination is in {@destination.end}."
  }
}

spec fn shows_chain(lines: [Text], title: Str, chain: Chain) -> Bool {
  remark = if chain.steps.is_empty() { " (no consolidation applies)" } else { "" }
  lines.size == 1 + chain.steps.size
    and lines[0] == "  {title}: {chain.start}{remark}"
    and every at, step in chain.steps {
      lines[1 + at] == "    absorbed into {step.into} on {step.effective}"
    }
}

fn Decision.answer(self) -> Text {
  if @is_allowed {
    "YES: on {@port_date} both are in {@origin.end}."
  } else {
    "NO: on {@port_date} the number is in {@origin.end}, but the destination is in {@destination.end}."
  }
}

fn chain_lines(title: Str, chain: Chain) -> List<Text> {
  claim shows_chain(result, title, chain)
  claim every line in result { line.starts_with(" ") }

  if chain.steps.is_empty() {
    return ["  {title}: {chain.start} (no consolidation applies)"]
  }

  var lines: List<Text> = ["  {title}: {chain.start}"]
  for step in chain.steps {
    lines.push("    absorbed into {step.into} on {step.effective}")
  }

  lines
}
