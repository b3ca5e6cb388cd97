// The site's limit and its throttles, as claims state them. None of this runs.
import rate_limit
import ./pacing { Limit }

// Arithmetic on times is clamped at its ends, so some claims leave out times that are over 2,000
// years from the clock's zero.
pub spec fn is_far_off(time: MonotonicTime) -> Bool { rate_limit.micros_of(time).abs() > 1 << 56 }

// The requests that the site may have had, each at the latest time that it could have arrived, and
// the end of each pause during which nothing may be sent.
pub spec data Traffic { requests: List<MonotonicTime>, pauses: List<MonotonicTime> }

// How many of the requests share a window of length `per` with one that's sent at `now` or later.
pub spec fn load(requests: [MonotonicTime], per: Duration, now: MonotonicTime) -> Int {
  requests.count(at => now - at < per)
}

pub spec fn Traffic.is_paused(self, now: MonotonicTime) -> Bool {
  any end in @pauses { now < end }
}

pub spec fn Traffic.allows(self, limit: Limit, now: MonotonicTime) -> Bool {
  not @is_paused(now) and load(@requests, limit.per, now) < limit.requests
}

// From `start` on, this is at least as busy as `actual`, so it allows no request that that doesn't.
pub spec fn Traffic.covers(self, actual: Traffic, per: Duration, start: MonotonicTime) -> Bool {
  every now: MonotonicTime {
    if now >= start and not is_far_off(now) {
      load(@requests, per, now) >= load(actual.requests, per, now)
        and (@is_paused(now) or not actual.is_paused(now))
    }
  }
}

// A request leaves the syncer, reaches the site, and is counted by the syncer, in that order.
pub spec data Trip { sent: MonotonicTime, arrived: MonotonicTime, counted: MonotonicTime }

// If each request waits until the load is under the limit, then the site never has too many in any
// window, however long each one takes to get there.
pub proof fn no_window_has_too_many(trips: [Trip], limit: Limit, start: MonotonicTime) {
  require every trip in trips { trip.sent <= trip.arrived <= trip.counted }
  require every i, trip in trips {
    load(trips[..i].map(earlier => earlier.counted), limit.per, trip.sent) < limit.requests
  }

  claim trips.count(trip => 0s <= trip.arrived - start < limit.per) <= limit.requests

  if trips.size > 0 {
    no_window_has_too_many(trips[..trips.size - 1], limit, start)
  }
}

// The latest `n` requests are the last to leave the window.
pub proof fn latest_fill_the_window(
  requests: [MonotonicTime],
  n: Int,
  per: Duration,
  now: MonotonicTime,
) {
  require requests.is_sorted(), 0 <= n <= requests.size

  spec split = requests.size - n
  claim load(requests[split..], per, now) == min(load(requests, per, now), n)
}
