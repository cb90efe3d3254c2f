// Remembers when the keypad first sent each of its latest requests, and its badge's hold then.
// That's in memory, so it still limits the unlocking time of a visit that couldn't be saved, or is
// waiting for the disk.
import ./values { Badge, HoldSeconds, RequestId }

const requests_to_keep = 1_000

// A badge that was shown at the keypad. Only `Knocks.hear` makes one.
pub type Knock {
  pub readonly request: RequestId,
  pub readonly badge: Badge,
  pub readonly sent: Moment,
  pub readonly heard: Moment,        // by the server's clock
  pub readonly first_sent: Moment?,  // none if `sent` is too far from that to act on
  pub readonly hold: HoldSeconds,
}
  claim (@first_sent is not none) == (@heard - 10s <= @sent <= @heard + 10s)
  claim if @first_sent is some(first) { first <= @sent }

pub data FirstCopy { request: RequestId, badge: Badge, sent: Moment, hold: HoldSeconds }

pub type Knocks { oldest_first: List<FirstCopy> = [] }

pub fn Knocks.new() -> Knocks { Knocks {} }

pub fn Knocks.first_copy(self, request: RequestId, badge: Badge) -> FirstCopy? {
  claim (result is not none)
    == any first in @oldest_first { first.request == request and first.badge == badge }
  claim if result is some(first) {
    @oldest_first.has(first) and first.request == request and first.badge == badge
  }

  @oldest_first.first_where(first => first.badge == badge and first.request == request)
}

pub fn Knocks.hear(
  edit self,
  request: RequestId,
  badge: Badge,
  hold: HoldSeconds,
  sent: Moment,
  now: Moment,
) -> Knock {
  spec earlier = (old self).first_copy(request, badge)
  spec is_first = earlier is none and now - 10s <= sent <= now + 10s

  claim never panics
  claim result.request == request
    and result.badge == badge
    and result.sent == sent
    and result.heard == now

  // The first copy that has the right time is remembered, and no later one counts from after it or
  // holds for longer.
  claim if is_first {
    result.first_sent == sent
      and result.hold == hold
      and @first_copy(request, badge) == FirstCopy { request, badge, sent, hold }
  }

  claim if earlier is some(first) and result.first_sent is some(counted) {
    counted == min(first.sent, sent) and result.hold == min(first.hold, hold)
  }

  // It takes 1,000 newer requests to forget one.
  claim @oldest_first
    == if is_first {
      (old @oldest_first).last_items(999) + [FirstCopy { request, badge, sent, hold }]
    } else {
      old @oldest_first
    }

  if not values.is_fresh(sent, now) {
    return Knock { request, badge, sent, heard: now, first_sent: none, hold }
  }

  if @first_copy(request, badge) is some(first) {
    // If the keypad's clock has been set back since, the first time could be hours ahead of it.
    return Knock {
      request,
      badge,
      sent,
      heard: now,
      first_sent: min(first.sent, sent),
      hold: min(first.hold, hold),
    }
  }

  @oldest_first.remove_range(0, max(@oldest_first.size + 1 - requests_to_keep, 0))
  @oldest_first.push(FirstCopy { request, badge, sent, hold })
  Knock { request, badge, sent, heard: now, first_sent: sent, hold }
}
