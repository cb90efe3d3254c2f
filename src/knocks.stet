// Remembers when the keypad first sent each of its latest requests. That's in memory, so it still
// limits the unlocking time of a visit that couldn't be saved, or is waiting for the disk.
import ./values { Badge, RequestId }

const requests_to_keep = 1_000

// A badge that was shown at the keypad. Only `Knocks.hear` makes one.
pub type Knock {
  pub readonly request: RequestId,
  pub readonly badge: Badge,
  pub readonly sent: Moment,
  pub readonly first_sent: Moment?,  // none until a copy has come with the right time
}

data FirstCopy { request: RequestId, badge: Badge, sent: Moment }

pub type Knocks { oldest_first: List<FirstCopy> = [] }

pub fn Knocks.new() -> Knocks { Knocks {} }

pub fn Knocks.first_sent(self, request: RequestId, badge: Badge) -> Moment? {
  @oldest_first.first_where(first => first.badge == badge and first.request == request)?.sent
}

pub fn Knocks.hear(
  edit self,
  request: RequestId,
  badge: Badge,
  sent: Moment,
  now: Moment,
) -> Knock {
  spec earlier = (old self).first_sent(request, badge)
  spec is_first = earlier is none and now - 10s <= sent <= now + 10s

  claim never panics
  claim result.request == request and result.badge == badge and result.sent == sent

  // The first copy that has the right time is remembered, and no later one counts from after it.
  claim if is_first {
    result.first_sent == sent and @first_sent(request, badge) == sent
  }

  claim if earlier is some(first) { result.first_sent == min(first, sent) }
  claim if earlier is none and not is_first { result.first_sent is none }

  // It takes 1,000 newer requests to forget one.
  claim @oldest_first
    == if is_first {
      (old @oldest_first).last_items(999) + [FirstCopy { request, badge, sent }]
    } else {
      old @oldest_first
    }

  if @first_sent(request, badge) is some(first) {
    // If the keypad's clock has been set back since, the first time could be hours ahead of it.
    return Knock { request, badge, sent, first_sent: min(first, sent) }
  }

  if not values.is_fresh(sent, now) { return Knock { request, badge, sent, first_sent: none } }
  @oldest_first.remove_range(0, max(@oldest_first.size + 1 - requests_to_keep, 0))
  @oldest_first.push(FirstCopy { request, badge, sent })
  Knock { request, badge, sent, first_sent: sent }
}
