// Short ways for the tests to build tolerances and plans, and to read a comparison's answers.
import approx { Comparable, Discrepancy, Margin, Plan, Tolerance }

pub fn absolute(limit: Margin) -> Tolerance { Tolerance { absolute: limit } }

// The default and every override ask for equality.
pub fn plan_of(patterns: [Str]) -> Plan {
  Plan(Tolerance {}, patterns.map(pattern => (Text(pattern), Tolerance {})))
}

// Returns the printed report, or "close". It makes each of the three calls, which have to agree.
pub fn report<T: Comparable>(left: T, right: T, tolerance: Tolerance) -> Text {
  text = printed(approx.compare(left, right, tolerance))
  expect approx.is_close(left, right, tolerance) == (text == "close")
  expect printed(failure_of(() => approx.check(left, right, tolerance))) == text
  text
}

// Like `report`, with the four calls that take a plan.
pub fn report_under<T: Comparable>(left: T, right: T, plan: Plan) -> Text {
  text = printed(approx.compare_under(left, right, plan))
  expect approx.is_close_under(left, right, plan) == (text == "close")
  expect printed(failure_of(() => approx.check_under(left, right, plan))) == text
  expect printed(approx.tally_under(left, right, plan).0) == text
  text
}

// Gives each count as judged/failed, beginning with the default's.
pub fn tally<T: Comparable>(left: T, right: T, plan: Plan) -> Text {
  (_, counts) = approx.tally_under(left, right, plan)
  counts.map(count => "{count.judged}/{count.failed}").join(" ")
}

fn printed(found: Discrepancy?) -> Text {
  if found is some(worst) { "{worst}" } else { "close" }
}

fn failure_of(check: fn() fails Discrepancy) -> Discrepancy? {
  check() catch worst { return worst }
  none
}
