// Decides when the next request may be sent, under the site's limit and its throttles. Both carry
// over from one run to the next.
import json { Json }
import rate_limit { micros_of }
import ./traffic { Traffic, is_far_off, load }

// How long the site may still act on a request after the syncer has given up on its reply.
pub const settling_time = 1m

// The upper bounds are those of rate_limit.
pub type RequestCount = Int where 1 <= it <= 0x7fff_ffff
pub type Period = Duration where 0s < it <= max_period, "must be over 0s, and at most a year"
const max_period = 24h * 365

// The site allows at most `requests` in any period of length `per`.
pub data Limit { requests: RequestCount, per: Period }

// A request is counted for a little longer, in case the site's clock is coarser or slower than
// ours.
fn with_margin(per: Duration) -> Duration { per + min(per / 10, 1s) }

// A run goes by the monotonic clock, which can't jump. Only the wall clock means anything to the
// next run.
pub data Now { wall: Moment, monotonic: MonotonicTime }

spec fn Now.is_far_off(self) -> Bool {
  traffic.is_far_off(@monotonic) or @wall.micros().abs() > 1 << 56
}

pub fn read_clocks() -> Now {
  claim Clock.now returned result.wall and Clock.monotonic returned result.monotonic

  Now { wall: Clock.now(), monotonic: Clock.monotonic() }
}

pub data SavedPace {
  saved_at: Moment = Moment.epoch(),
  requests: List<Moment> = [],
  paused_until: Moment = Moment.epoch(),
  is_request_open: Bool = false,
}

pub SavedPace is Json

// The requests that had ended and the pause, as seen from `now`.
spec fn SavedPace.past_traffic(self, now: Now) -> Traffic {
  wall = max(now.wall, @saved_at)
  Traffic {
    requests: @requests.map(at => now.monotonic + (at - wall)),
    pauses: [now.monotonic + (@paused_until - wall)],
  }
}

// Adds the request that was open, if any, which the site may get for a while after `cut_off`.
spec fn SavedPace.with_open_request(self, past: Traffic, cut_off: MonotonicTime) -> Traffic {
  open: [MonotonicTime] = if @is_request_open { [cut_off + settling_time] } else { [] }
  Traffic { requests: past.requests + open, pauses: past.pauses + open }
}

// What a saved pace means to a run that starts at `now`.
pub spec fn SavedPace.traffic(self, now: Now) -> Traffic {
  @with_open_request(@past_traffic(now), now.monotonic)
}

// It was saved at `now`, with every request and pause that could matter, whatever the next limit
// is.
pub spec fn SavedPace.remembers(self, actual: Traffic, now: Now) -> Bool {
  opaque
  @saved_at == now.wall
    and (now.is_far_off()
      or every per: Period { @past_traffic(now).covers(actual, per, now.monotonic) })
}

// A later run goes by all that an earlier one saved, and by the request that it died during, as
// long as the wall clock hasn't jumped forward in between.
pub proof fn next_run_forgets_nothing(
  saved: SavedPace,
  actual: Traffic,
  per: Period,
  then: Now,
  died_at: MonotonicTime,
  later: Now,
) {
  require saved.remembers(actual, then), not then.is_far_off()
  require then.monotonic <= died_at <= later.monotonic
  require later.wall - then.wall <= later.monotonic - then.monotonic
  claim saved.traffic(later).covers(saved.with_open_request(actual, died_at), per, later.monotonic)

  unfold saved.remembers(actual, then)
}

// The site counts a request when it arrives, which the syncer can't see. So a request is counted
// here at the latest time that it could have arrived.
pub type Pacer {
  pub readonly limit: Limit,
  window_limit: rate_limit.WindowLimit,  // This is `limit` with a margin.
  window: rate_limit.Window = rate_limit.Window.new(),
  counted: List<MonotonicTime> = [],  // A Window can't be saved, so it's rebuilt from these.
  paused_until: MonotonicTime,
  pub readonly is_request_open: Bool = false,
}
  claim @window_limit.n == @limit.requests and @window_limit.per >= @limit.per
  claim @window.is_well_formed(@window_limit)
  claim @window.last_seen_micros() <= micros_of(@paused_until)

  // The window never has room when the requests that were counted leave none.
  claim every now: MonotonicTime {
    if now >= @paused_until {
      @window.used_at(@window_limit, micros_of(now))
        >= min(load(@counted, @window_limit.per, now), @window_limit.n)
    }
  }

// It has counted each of those requests, and is paused for as long as any of those pauses.
pub spec fn Pacer.accounts_for(self, actual: Traffic) -> Bool {
  is_permutation(@counted, actual.requests) and every end in actual.pauses { end <= @paused_until }
}

pub fn Pacer.resume(limit: Limit, saved: SavedPace, now: Now) -> Pacer {
  claim result.limit == limit and result.accounts_for(saved.traffic(now))

  // If the clock has been set back, assume that no time has passed.
  wall = max(now.wall, saved.saved_at)
  var earlier = saved.requests.map(at => now.monotonic + (at - wall))
  var paused_until = now.monotonic + (saved.paused_until - wall)

  // The last run died during a request, perhaps only a moment ago.
  if saved.is_request_open {
    earlier.push(now.monotonic + settling_time)
    paused_until = max(paused_until, now.monotonic + settling_time)
  }

  per = with_margin(limit.per)
  window_limit = rate_limit.WindowLimit { n: limit.requests, per }
  var pacer = Pacer { limit, window_limit, paused_until }
  earlier.sort()
  latest = earlier.last_items(limit.requests)
  for i, at in latest {
    invariant pacer.counted == latest[..i] and pacer.paused_until >= paused_until

    pacer.count(at)
  }

  prove every later: MonotonicTime {
    load(latest, per, later) >= min(load(earlier, per, later), limit.requests)
  } by {
    traffic.latest_fill_the_window(earlier, latest.size, per, later)
  }

  // The window only has room for the latest, but the next run's limit may be higher than this
  // one's.
  pacer.counted = earlier
  pacer
}

pub fn Pacer.saved(self, now: Now) -> SavedPace {
  claim result.is_request_open == @is_request_open
  claim every actual: Traffic {
    if @accounts_for(actual) { result.remembers(actual, now) }
  }

  // The next run's period may be longer than this one's.
  recent = @counted.filter(at => at + with_margin(max_period) > now.monotonic)
  SavedPace {
    saved_at: now.wall,
    requests: recent.map(at => now.wall + (at - now.monotonic)),
    paused_until: now.wall + max(@paused_until - now.monotonic, 0s),
    is_request_open: @is_request_open,
  }
}

pub fn Pacer.has_turn(self, now: MonotonicTime) -> Bool {
  claim every actual: Traffic {
    if result and @accounts_for(actual) { actual.allows(@limit, now) }
  }

  now >= @paused_until and @window.remaining(@window_limit, now) > 0
}

// Returns the earliest time, from `now` on, at which a request may be sent.
pub fn Pacer.next_turn(self, now: MonotonicTime) -> MonotonicTime {
  claim result >= now and result >= @paused_until
  claim if not is_far_off(max(now, @paused_until)) { @has_turn(result) }
  claim every sooner: MonotonicTime {
    if now <= sooner < result { not @has_turn(sooner) }
  }

  unpaused = max(now, @paused_until)
  if @window.remaining(@window_limit, unpaused) > 0 { return unpaused }
  proof rate_limit.refill_time_is_earliest(
    @window,
    @window_limit,
    unpaused,
    micros_of(unpaused) + @window.micros_until_refill(@window_limit, unpaused),
  )
  prove every sooner: MonotonicTime {
    if unpaused <= sooner
        and (sooner - unpaused).micros() < @window.micros_until_refill(@window_limit, unpaused) {
      not @has_turn(sooner)
    }
  } by {
    rate_limit.refill_time_is_earliest(@window, @window_limit, unpaused, micros_of(sooner))
  }

  unpaused + @window.time_until_refill(@window_limit, unpaused)
}

// Save the pace after this and before sending, so that a crash can't hide the request.
pub fn Pacer.begin_request(edit self) { @is_request_open = true }

// The site has answered the request, or it certainly never got it.
pub fn Pacer.end_request(edit self, now: MonotonicTime) {
  @is_request_open = false
  @count(now)
}

// The request may still be on its way, so nothing is sent that could overtake it.
pub fn Pacer.abandon_request(edit self, now: MonotonicTime) {
  @end_request(now + settling_time)
  @pause(now, settling_time)
}

// A throttle that names no delay is given a whole period, after which the allowance is full again.
// One that names 0 gets a second, so that it can't keep the syncer in a tight loop.
pub fn Pacer.pause(edit self, now: MonotonicTime, delay: Duration?) {
  @paused_until = max(@paused_until, now + max(delay else @window_limit.per, 1s))
}

fn Pacer.count(edit self, at: MonotonicTime) {
  claim @counted == old @counted + [at] and @paused_until == max(old @paused_until, at)
  claim @limit == old @limit and @window_limit == old @window_limit

  spec before = @window
  :allowed =
    @window.try_take(@window_limit, at) else panic("a request is only sent when it has a turn")
  proof rate_limit.take_keeps_well_formed(before, @window, @window_limit, at, 1)
  prove every now: MonotonicTime {
    if now >= max(at, @paused_until) {
      @window.used_at(@window_limit, micros_of(now))
        >= before.used_at(@window_limit, micros_of(now)) + Int(now - at < @window_limit.per)
    }
  } by {
    rate_limit.take_counts_once(before, @window, @window_limit, at, 1, micros_of(now))
  }

  @counted.push(at)
  @paused_until = max(@paused_until, at)
}
