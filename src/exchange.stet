// One request to the site and its reply, and what a series of those shows.
import ./ledger { Knowledge, Request }
import ./listings { AnimalId, Listing }
import ./pacing { Limit, read_clocks, settling_time }
import ./site { ListingSite, Setback }
import ./traffic { Traffic }

// What the site said to any kind of request.
pub type Reply = done | has(Listing?) | failed(Setback)

// `ended_at` is when the reply came, or when the syncer gave up on it.
pub data Exchange { id: AnimalId, request: Request, reply: Reply, ended_at: MonotonicTime }

pub spec fn so_far() -> [Exchange] { call_site.calls.filter_map(call => call.result) }

// The site has refused a request about this animal, or left one unconfirmed.
pub spec fn has_failed_on(id: AnimalId) -> Bool {
  any call_site(asked, _, _) returned answer {
    asked == id and answer.reply is :failed(:refused(_) | :unconfirmed(_))
  }
}

// What's known of an animal's listing after these exchanges, going only by the site's replies.
pub spec fn knowledge_after(exchanges: [Exchange], id: AnimalId, at_start: Knowledge) -> Knowledge {
  latest = exchanges.last() else return at_start
  earlier = knowledge_after(exchanges[..exchanges.size - 1], id, at_start)
  if latest.id != id { return earlier }
  match (earlier, latest.request, latest.reply) {
    (_, _, :has(listing)) => :known(listing)
    (:known(listing), :send(change), :done) => :known(listings.changed(listing, change))
    (_, :send(_), :failed(:unconfirmed(_))) => :in_doubt
    else => earlier
  }
}

pub proof fn knowledge_carries_on(
  first: [Exchange],
  then: [Exchange],
  id: AnimalId,
  at_start: Knowledge,
) {
  about knowledge_after(first + then, id, at_start)
  claim knowledge_after(first + then, id, at_start)
    == knowledge_after(then, id, knowledge_after(first, id, at_start))

  if then.size > 0 {
    knowledge_carries_on(first, then[..then.size - 1], id, at_start)
  }
}

// The latest time at which the request could reach the site.
pub spec fn Exchange.latest_arrival(self) -> MonotonicTime {
  if @reply is :failed(:unconfirmed(_)) { @ended_at + settling_time } else { @ended_at }
}

// Nothing may be sent during a throttle's delay, or while this request may still be on its way.
pub spec fn Exchange.pause_end(self, limit: Limit) -> MonotonicTime {
  if @reply is :failed(:throttled(delay)) {
    @ended_at + (delay else limit.per)
  } else {
    @latest_arrival()
  }
}

pub spec fn traffic_after(exchanges: [Exchange], at_start: Traffic, limit: Limit) -> Traffic {
  opaque
  Traffic {
    requests: at_start.requests + exchanges.map(past => past.latest_arrival()),
    pauses: at_start.pauses + exchanges.map(past => past.pause_end(limit)),
  }
}

pub proof fn traffic_carries_on(
  first: [Exchange],
  then: [Exchange],
  at_start: Traffic,
  limit: Limit,
) {
  about traffic_after(first + then, at_start, limit)
  claim identical(
    traffic_after(first + then, at_start, limit),
    traffic_after(then, traffic_after(first, at_start, limit), limit),
  )
}

// A run that starts from a pace that covers the real traffic still covers it after its own
// requests. So what it allows the real traffic allows too, and what it saves covers every run so
// far.
pub proof fn covering_lasts(
  exchanges: [Exchange],
  believed: Traffic,
  actual: Traffic,
  limit: Limit,
  per: Duration,
  start: MonotonicTime,
) {
  require believed.covers(actual, per, start)
  claim traffic_after(exchanges, believed, limit)
    .covers(traffic_after(exchanges, actual, limit), per, start)
}

pub fn call_site(id: AnimalId, request: Request, photo: List<u8>?) -> Exchange {
  claim result.id == id and result.request == request

  // It makes just the request that it's given, once.
  claim ListingSite.create.calls.size == Int(request is :send(:create(_)))
  claim ListingSite.update.calls.size == Int(request is :send(:update(_)))
  claim ListingSite.withdraw.calls.size == Int(request is :send(:withdraw))
  claim ListingSite.look_up.calls.size == Int(request is :look_up)
  claim before ListingSite.create(to, listing, bytes) {
    to == id and request == :send(:create(listing)) and bytes == photo
  }

  claim before ListingSite.update(to, patch, bytes) {
    to == id and request == :send(:update(patch)) and bytes == photo
  }

  claim before ListingSite.withdraw(to) { to == id }
  claim before ListingSite.look_up(to) { to == id }

  // The time is read once the request is over.
  claim last read_clocks returned now and now.monotonic == result.ended_at
  claim before read_clocks { ask returned _ }
  claim never uses ListingSite except [ask]

  // The reply is the site's own. If none came, the request is unconfirmed.
  claim every ListingSite.create(_, _, _) returned answer {
    match answer {
      :done => result.reply is :done
      :failed(setback) => result.reply == :failed(setback)
      else => result.reply is :failed(:unconfirmed(_))
    }
  }

  claim every ListingSite.update(_, _, _) returned answer {
    match answer {
      :done => result.reply is :done
      :not_listed => result.reply is :has(none)
      :failed(setback) => result.reply == :failed(setback)
      else => result.reply is :failed(:unconfirmed(_))
    }
  }

  claim every ListingSite.withdraw(_) returned answer {
    match answer {
      :done => result.reply is :done
      :failed(setback) => result.reply == :failed(setback)
      else => result.reply is :failed(:unconfirmed(_))
    }
  }

  claim every ListingSite.look_up(_) returned answer {
    match answer {
      :listed(listing) => result.reply == :has(listing)
      :not_listed => result.reply is :has(none)
      :failed(setback) => result.reply == :failed(setback)
      else => result.reply is :failed(:unconfirmed(_))
    }
  }

  reply = ask(id, request, photo)
  Exchange { id, request, reply, ended_at: read_clocks().monotonic }
}

fn ask(id: AnimalId, request: Request, photo: List<u8>?) -> Reply {
  cut_off: Reply = :failed(:unconfirmed("the request was cut off"))
  match request {
    :send(:create(listing)) => match ListingSite.create(id, listing, photo) {
      :done => :done
      :failed(setback) => :failed(setback)
      :timed_out | :canceled | :malformed => cut_off
    }
    :send(:update(patch)) => match ListingSite.update(id, patch, photo) {
      :done => :done
      :not_listed => :has(none)
      :failed(setback) => :failed(setback)
      :timed_out | :canceled | :malformed => cut_off
    }
    :send(:withdraw) => match ListingSite.withdraw(id) {
      :done => :done
      :failed(setback) => :failed(setback)
      :timed_out | :canceled | :malformed => cut_off
    }
    :look_up => match ListingSite.look_up(id) {
      :listed(listing) => :has(listing)
      :not_listed => :has(none)
      :failed(setback) => :failed(setback)
      :timed_out | :canceled | :malformed => cut_off
    }
  }
}
