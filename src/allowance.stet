// Limits the pace of the staff, who share one key. Otherwise any of them could keep the server too
// busy to answer the door or a REVOKE, or fill its memory with the answers that are kept for
// repeats.
import rate_limit { Bucket, BucketLimit }
import ./wire { Sender }

const staff_limit = BucketLimit { n: 10, per: 1s, burst: 100 }

pub type Allowance { staff: Bucket }

pub fn Allowance.new(now: MonotonicTime) -> Allowance {
  Allowance { staff: Bucket.full(staff_limit, now) }
}

// Counts a request, and returns whether to answer it.
pub fn Allowance.spend(edit self, sender: Sender, now: MonotonicTime) -> Bool {
  claim if sender is not :staff { result }

  sender is not :staff or @staff.try_take(staff_limit, now) is :allowed
}
