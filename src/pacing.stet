// Decides when the next request may be sent, under the site's limit and its throttles. Both carry
// over from one run to the next.
import json { Json }
import rate_limit

// How long the site may still act on a request after the syncer has given up on its reply.
pub const settling_time = 1m

// The upper bounds are those of rate_limit.
pub type RequestCount = Int where 1 <= it <= 0x7fff_ffff
pub type Period = Duration where 0s < it <= 24h * 365, "must be over 0s, and at most a year"

// The site allows at most `requests` in any period of length `per`.
pub data Limit { requests: RequestCount, per: Period }

// A run goes by the monotonic clock, which can't jump. Only the wall clock means anything to the
// next run.
pub data Now { wall: Moment, monotonic: MonotonicTime }

pub fn read_clocks() -> Now { Now { wall: Clock.now(), monotonic: Clock.monotonic() } }

pub data SavedPace {
  saved_at: Moment = Moment.epoch(),
  requests: List<Moment> = [],
  paused_until: Moment = Moment.epoch(),
  is_request_open: Bool = false,
}

pub SavedPace is Json

// The site counts a request when it arrives, which the syncer can't see. So a request is counted
// here at the latest time that it could have arrived.
pub type Pacer {
  limit: rate_limit.WindowLimit,
  window: rate_limit.Window = rate_limit.Window.new(),
  counted: List<MonotonicTime> = [],  // A Window can't be saved, so it's rebuilt from these.
  paused_until: MonotonicTime,
  is_request_open: Bool = false,
}

pub fn Pacer.resume(limit: Limit, saved: SavedPace, now: Now) -> Pacer {
  // If the clock has been set back, assume that no time has passed.
  wall = max(now.wall, saved.saved_at)
  var earlier = saved.requests.map(at => now.monotonic + (at - wall))
  var paused_until = now.monotonic + (saved.paused_until - wall)

  // The last run died during a request, perhaps only a moment ago.
  if saved.is_request_open {
    earlier.push(now.monotonic + settling_time)
    paused_until = max(paused_until, now.monotonic + settling_time)
  }

  // The margin allows for a site whose clock is coarser or slower than ours.
  per = limit.per + min(limit.per / 10, 1s)
  var pacer = Pacer { limit: rate_limit.WindowLimit { n: limit.requests, per }, paused_until }
  earlier.sort()
  for at in earlier.last_items(limit.requests) { pacer.count(at) }

  // The window only has room for the latest, but the next run's limit may be higher than this
  // one's.
  pacer.counted = earlier
  pacer
}

pub fn Pacer.saved(self, now: Now) -> SavedPace {
  recent = @counted.filter(at => at + @limit.per > now.monotonic)
  SavedPace {
    saved_at: now.wall,
    requests: recent.map(at => now.wall + (at - now.monotonic)),
    paused_until: now.wall + max(@paused_until - now.monotonic, 0s),
    is_request_open: @is_request_open,
  }
}

// Returns the earliest time, from `now` on, at which a request may be sent.
pub fn Pacer.next_turn(self, now: MonotonicTime) -> MonotonicTime {
  claim result >= now and result >= @paused_until

  unpaused = max(now, @paused_until)
  if @window.remaining(@limit, unpaused) > 0 { return unpaused }
  unpaused + @window.time_until_refill(@limit, unpaused)
}

// Save the pace after this and before sending, so that a crash can't hide the request.
pub fn Pacer.begin_request(edit self) { @is_request_open = true }

// The site has answered the request, or it certainly never got it.
pub fn Pacer.end_request(edit self, now: MonotonicTime) {
  @is_request_open = false
  @count(now)
}

// The request may still be on its way, so nothing is sent that could overtake it.
pub fn Pacer.abandon_request(edit self, now: MonotonicTime) {
  @end_request(now + settling_time)
  @pause(now, settling_time)
}

// A throttle that names no delay is given a whole period, after which the allowance is full again.
// One that names 0 gets a second, so that it can't keep the syncer in a tight loop.
pub fn Pacer.pause(edit self, now: MonotonicTime, delay: Duration?) {
  @paused_until = max(@paused_until, now + max(delay else @limit.per, 1s))
}

fn Pacer.count(edit self, at: MonotonicTime) {
  :allowed = @window.try_take(@limit, at) else panic("a request is only sent when it has a turn")
  @counted.push(at)
}
