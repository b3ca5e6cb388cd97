const two_a_minute = Limit { requests: 2, per: 1m }

fn Now.after(self, time: Duration) -> Now {
  Now { wall: @wall + time, monotonic: @monotonic + time }
}

fn Pacer.wait_at(self, now: Now) -> Duration { @next_turn(now.monotonic) - now.monotonic }

test "a request waits until the oldest has left the window" {
  start = read_clocks()
  var pacer = Pacer.resume(two_a_minute, SavedPace {}, start)
  pacer.end_request(start.monotonic)
  expect pacer.wait_at(start) == 0s
  pacer.end_request(start.monotonic + 20s)
  expect pacer.wait_at(start.after(20s)) == 41s
}

test "a throttle outlasts the run, and a clock that's set back doesn't lengthen it" {
  start = read_clocks()
  var pacer = Pacer.resume(two_a_minute, SavedPace {}, start)
  pacer.pause(start.monotonic, 10m)
  pacer.pause(start.monotonic, 1s)
  saved = pacer.saved(start)

  later = start.after(4m)
  expect Pacer.resume(two_a_minute, saved, later).wait_at(later) == 6m
  set_back = Now { ..later, wall: start.wall - 24h * 365 }
  expect Pacer.resume(two_a_minute, saved, set_back).wait_at(set_back) == 10m
}

test "a request that a crash cut off is given time to settle, and is counted" {
  (start, one_an_hour) = (read_clocks(), Limit { requests: 1, per: 1h })
  var pacer = Pacer.resume(two_a_minute, SavedPace {}, start)
  pacer.begin_request()
  saved = pacer.saved(start)
  expect Pacer.resume(two_a_minute, saved, start).wait_at(start) == settling_time
  expect Pacer.resume(one_an_hour, saved, start).wait_at(start) == settling_time + 1h + 1s
}

test "a lower limit applies to the last run's requests" {
  start = read_clocks()
  saved = SavedPace { requests: [10s, 30s, 20s, 40s].map(age => start.wall - age) }
  expect Pacer.resume(two_a_minute, saved, start).wait_at(start) == 41s
}

test "a run with a lower limit doesn't make the next one forget requests" {
  start = read_clocks()
  saved = SavedPace { requests: [40s, 30s].map(age => start.wall - age) }
  saved_again = Pacer.resume(Limit { requests: 1, per: 1m }, saved, start).saved(start)
  expect Pacer.resume(two_a_minute, saved_again, start).wait_at(start) == 21s
}

test "a request is remembered for a year, and then dropped" {
  start = read_clocks()
  saved = SavedPace { requests: [366, 364].map(days => start.wall - 24h * days) }
  saved_again = Pacer.resume(two_a_minute, saved, start).saved(start)
  expect saved_again.requests == [start.wall - 24h * 364]

  one_a_year = Limit { requests: 1, per: 24h * 365 }
  expect Pacer.resume(one_a_year, saved_again, start).wait_at(start) == 24h + 1s
}

type Ending = answered | unanswered | crashed
type FewRequests = Int where 1 <= it <= 4
data Trip { seconds_on_the_way: Int where 0 <= it <= 60, ending: Ending, starts_new_run: Bool }

test "the site never sees too many requests in a window" (
  requests: FewRequests,
  trips: List<Trip>,
) {
  limit = Limit { requests, per: 5m }
  var now = read_clocks(), arrivals = List<Moment>()
  var pacer = Pacer.resume(limit, SavedPace {}, now)
  for trip in trips {
    now = now.after(pacer.wait_at(now))
    pacer.begin_request()
    arrival = now.after(1s * trip.seconds_on_the_way)
    arrivals.push(arrival.wall)
    match trip.ending {
      :answered => {
        now = arrival
        pacer.end_request(now.monotonic)
      }
      :unanswered => pacer.abandon_request(now.monotonic)
      :crashed => {}
    }

    if trip.starts_new_run or trip.ending is :crashed {
      pacer = Pacer.resume(limit, pacer.saved(now), now)
    }
  }

  expect arrivals.is_sorted()
  for start in arrivals {
    expect arrivals.count(at => start <= at <= start + 5m) <= requests
  }
}

// Above 64, the window groups requests that are close in time, so a wait may be a little longer.
test "a large limit is kept across runs, and nearly all of it is used" {
  limit = Limit { requests: each(64, 65, 200), per: 1h }
  gap = each(0s, 1s, 17s)
  var now = read_clocks(), arrivals = List<Moment>()
  var pacer = Pacer.resume(limit, SavedPace {}, now)
  for i in 0..limit.requests * 3 {
    wait = pacer.wait_at(now)
    now = now.after(wait)
    if i >= limit.requests {
      age = now.wall - arrivals[i - limit.requests]
      expect age > 1h and (wait == 0s or age <= 1h + 1m)
    } else {
      expect wait == 0s
    }

    arrivals.push(now.wall)
    pacer.end_request(now.monotonic)
    now = now.after(gap)
    if i % 50 == 49 { pacer = Pacer.resume(limit, pacer.saved(now), now) }
  }
}

test "a throttle with no delay lasts a period, and one of 0s lasts a second" {
  start = read_clocks()
  var pacer = Pacer.resume(two_a_minute, SavedPace {}, start)
  pacer.pause(start.monotonic, 0s)
  expect pacer.wait_at(start) == 1s
  pacer.pause(start.monotonic, none)
  expect pacer.wait_at(start) == 61s
}
