// Lets one test drive a compactor with keys and one without.
import compaction { Compacted, Compactor, KeyedCompactor, Keys, Reach, Rules, any_distance }

pub type Job<Op: Owned> = keyless(Compactor<Op>) | keyed(KeyedCompactor<Op, Text>)

// The test that calls this runs once with each kind.
pub fn start_each_way<Op: Owned>(
  take log: List<Op>,
  protected: [Int],
  rules: Rules<Op>,
  take keys: fn(Op) -> Keys<Text>,
  reach: Reach = any_distance,
) -> Job<Op> {
  if each(false, true) {
    :keyed(KeyedCompactor.new(log, protected, rules, keys, reach))
  } else {
    :keyless(Compactor.new(log, protected, rules, reach))
  }
}

pub fn Job.is_done(self) -> Bool {
  match self {
    :keyless(job) => job.is_done()
    :keyed(job) => job.is_done()
  }
}

pub fn Job.advance(edit self, steps: Size) {
  match edit self {
    :keyless(job) => job.advance(steps)
    :keyed(job) => job.advance(steps)
  }
}

pub fn Job.protect(edit self, position: Int) {
  match edit self {
    :keyless(job) => job.protect(position)
    :keyed(job) => job.protect(position)
  }
}

pub fn Job.into_result(take self) -> Compacted<Op> {
  match take self {
    :keyless(job) => job.into_result()
    :keyed(job) => job.into_result()
  }
}

pub fn so_far<Op: Owned + Copy>(job: Job<Op>) -> Compacted<Op> { (copy job).into_result() }

pub fn finished<Op: Owned>(take job: Job<Op>) -> Compacted<Op> {
  while not job.is_done() { job.advance(1000) }
  job.into_result()
}
