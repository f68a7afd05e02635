// Counts how often two floats are judged. Each function here that has one tolerance goes through
// `compare`, and containers.stet shows that it leaves no pair out.

part of proved

pub fn a_float_is_judged_once(a: F64, b: F64, c: F32, d: F32, tolerance: Tolerance) {
  claim floats.is_close<F64>.calls.size <= 1
  claim floats.is_close<F32>.calls.size <= 1

  approx.check(a, b, tolerance)
  approx.check(c, d, tolerance)
}

pub fn a_verdict_takes_one_pass(a: List<F64>, b: List<F64>, tolerance: Tolerance) -> Bool {
  claim floats.is_close.calls.size <= a.size

  is_close(a, b, tolerance)
}

pub fn a_list_takes_one_pass(a: List<F64>, b: List<F64>, tolerance: Tolerance) {
  claim floats.is_close.calls.size <= a.size

  approx.check(a, b, tolerance)
}

pub fn a_slice_takes_one_pass(a: [F64], b: [F64], tolerance: Tolerance) {
  claim floats.is_close.calls.size <= a.size

  approx.check(a, b, tolerance)
}

pub fn an_array_takes_one_pass<n>(a: [F64; n], b: [F64; n], tolerance: Tolerance) {
  claim floats.is_close.calls.size <= a.size

  approx.check(a, b, tolerance)
}

pub fn a_deque_takes_one_pass(a: Deque<F64>, b: Deque<F64>, tolerance: Tolerance) {
  claim floats.is_close.calls.size <= a.size

  approx.check(a, b, tolerance)
}

pub fn a_wrapper_adds_no_pass(a: Frozen<Box<F64?>>, b: Frozen<Box<F64?>>, tolerance: Tolerance) {
  claim floats.is_close.calls.size <= 1

  approx.check(a, b, tolerance)
}

pub fn a_variant_takes_one_pass(a: Signal, b: Signal, tolerance: Tolerance) {
  claim floats.is_close.calls.size
    <= if a is :sampled(_, _, samples) { 1 + samples.size } else { 0 }

  approx.check(a, b, tolerance)
}

pub fn a_tally_takes_one_pass(a: List<F64>, b: List<F64>, plan: approx.Plan) -> List<approx.Count> {
  claim floats.is_close.calls.size <= a.size

  approx.tally_under(a, b, plan).1
}
