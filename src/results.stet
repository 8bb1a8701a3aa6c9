// The results of each row of an orders file, and the answer for each order as a whole.
import time { Date }
import ./consolidations { Shortcuts }
import ./moves { Decision }
import ./orders { Problem, Request, Row }
import ./phone { Number, Range }
import ./reference { Reference }

pub table Answer | word: Str {
  yes            | "YES"
  no             | "NO"
  error          | "ERROR"
}

pub type Result =
  | bad_row(problem: Problem)
  | unlisted_prefix(numbers: Range)
  | decided(numbers: Range, decision: Decision, allowed_from: Date?)

pub fn Result.answer(self) -> Answer {
  match self {
    :bad_row(_) | :unlisted_prefix(_) => :error
    :decided(_, decision, _) => if decision.is_allowed { :yes } else { :no }
  }
}

spec fn Result.has(self, number: Number) -> Bool {
  match self {
    :bad_row(_) => false
    :unlisted_prefix(numbers) | :decided(numbers, _, _) => numbers.has(number)
  }
}

// As at the prompt, it's the center that lists the number's prefix, or else the one that's given.
spec fn origin_of(number: Number, request: Request, reference: Reference) -> Str? {
  if reference.center_of(number) is some(listed) { return listed }
  if request.rate_center is some(given) { given } else { none }
}

// The result has the decision that the prompt would give the number. If that's a no, the move is
// allowed on every date from `allowed_from` on, and on no other.
spec fn Result.is_right_for(self, number: Number, request: Request, reference: Reference) -> Bool {
  known = reference.consolidations
  origin = origin_of(number, request, reference) else return self is :unlisted_prefix(_)
  :decided(_, decision, allowed_from) = self else return false
  decision == moves.decide(known, origin, request.destination, request.port_date)
    and if decision.is_allowed {
      allowed_from is none
    } else {
      every date: Date {
        known.are_joined(origin, request.destination, date)
          == (allowed_from is some(first) and first <= date)
      }
    }
}

// Each of the row's numbers is in exactly one result, which is right for it. No other is in any.
spec fn are_results_of(found: [Result], request: Request, reference: Reference) -> Bool {
  every one in found { one is not :bad_row(_) } and every number: Number {
    request.numbers.has(number) == (any one in found { one.has(number) })
      and every at, one in found {
        if one.has(number) {
          one.is_right_for(number, request, reference)
            and every earlier in 0..at { not found[earlier].has(number) }
        }
      }
  }
}

pub type Checker { reference: Reference, shortcuts: Shortcuts }
  claim @shortcuts.are_of(@reference.consolidations)

pub fn Checker.new(take reference: Reference) -> Checker {
  claim identical(result.reference, reference)

  Checker { shortcuts: reference.consolidations.shortcuts(), reference }
}

// A bad row has one result, and a good one has a result for each prefix that it covers, ascending.
pub fn Checker.results(self, row: Row) -> List<Result> {
  claim match row.content {
    :bad(problem) => result == [:bad_row(problem)]
    :good(request) => are_results_of(result, request, @reference)
  }

  match row.content {
    :bad(problem) => [:bad_row(problem)]
    :good(request) => request.numbers.split_by_prefix().map(part => @result(part, request))
  }
}

fn Checker.result(self, part: Range, request: Request) -> Result {
  claim result is :unlisted_prefix(numbers) | :decided(numbers, _, _) and numbers == part
  claim every number: Number {
    if number.prefix == part.first.prefix { result.is_right_for(number, request, @reference) }
  }

  // The part's numbers all have one prefix, so its first stands for them all.
  origin =
    @reference.center_of(part.first) else request.rate_center else return :unlisted_prefix(part)
  known = @reference.consolidations
  decision = moves.decide(known, origin, request.destination, request.port_date)
  if decision.is_allowed { return :decided(part, decision, none) }
  allowed_from = known.first_joined(origin, request.destination, request.port_date, @shortcuts)

  // A move that's refused on the port date would have been refused on any earlier one.
  prove every date: Date {
    date > request.port_date or not known.are_joined(origin, request.destination, date)
  } by {
    if date <= request.port_date {
      consolidations.resolves_onward(known, origin, date, request.port_date)
      consolidations.resolves_onward(known, request.destination, date, request.port_date)
    }
  }

  :decided(part, decision, allowed_from)
}

// The row is good, and each of its numbers stays within its rate center.
spec fn may_all_move(row: Row, reference: Reference) -> Bool {
  row.content is :good(request) and every number: Number {
    if request.numbers.has(number) {
      origin_of(number, request, reference) is some(origin)
        and reference.consolidations.are_joined(origin, request.destination, request.port_date)
    }
  }
}

// Each order's answer, by its key. The results aren't kept, since a row can have 800 of them.
pub fn Checker.order_answers(self, rows: [Row]) -> Map<Text, Answer> {
  claim every row in rows { result.has(row.order_key()) }
  claim every key, answer in result {
    (answer == :yes)
      == every row in rows { row.order_key() != key or may_all_move(row, @reference) }
  }

  var answers = Map<Text, Answer>()
  for at, row in rows {
    invariant every done in rows[..at] { answers.has(done.order_key()) }
    invariant every key, answer in answers {
      (answer == :yes)
        == every done in rows[..at] { done.order_key() != key or may_all_move(done, @reference) }
    }

    key = row.order_key()
    answers[key] = worse(answers.get(key) else :yes, @row_answer(row))
  }

  answers
}

fn Checker.row_answer(self, row: Row) -> Answer {
  claim (result == :yes) == may_all_move(row, @reference)

  found = @results(row)
  prove every one in found {
    if one is :unlisted_prefix(numbers) | :decided(numbers, _, _) { one.has(numbers.first) }
  }

  if found.any(one => one.answer() == :error) { return :error }
  if found.any(one => one.answer() == :no) { :no } else { :yes }
}

table worse(a: Answer, b: Answer) -> Answer {
  :error | _      => :error
  _      | :error => :error
  :yes   | :yes   => :yes
  _      | _      => :no
}
