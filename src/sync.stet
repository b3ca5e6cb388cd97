// One run of the syncer. It sends one request at a time, and saves its state before and after each.
part sync_proofs

import io
import tasks
import ./exchange { Exchange, call_site }
import ./folder { State, Tonight }
import ./ledger { Knowledge, Ledger, Request }
import ./listings { AnimalId, Change, Listing }
import ./pacing { Limit, Pacer, SavedPace, read_clocks }
import ./records
import ./site { ListingSite, Setback }
import ./traffic { Traffic }

// After this many unconfirmed requests, an animal is left so that the others get their turn.
const max_unconfirmed = 3

// A longer wait than this is announced, so that the syncer doesn't seem stuck.
const max_silent_wait = 5s

// Why a run ended early.
pub type Stop =
  | out_of_time(next_turn: Moment)
  | site_unavailable(reason: Text)
  | folder_problem(message: Text)
  | interrupted

// `reasons` says why an animal was left, if that was something about its own requests.
pub data Outcome {
  sent: List<(AnimalId, Change)>,
  left: List<(AnimalId, Request)>,
  reasons: Map<AnimalId, Text>,
  stop: Stop?,
}

type Run {
  path: Path,
  site_url: Text,
  ledger: Ledger,
  pacer: Pacer,
  wait_left: Duration,
  attempted: Map<AnimalId, Change> = Map(),
  reasons: Map<AnimalId, Text> = Map(),
  traffic: ProofOnly<Traffic>,  // All that the site may have had, from this run and earlier ones.
}
  claim @pacer.accounts_for(@traffic)

spec fn is_off_hold(tonight: Tonight, id: AnimalId) -> Bool {
  tonight.records.get(id) is some(animal) and animal.status is not :hold
}

spec fn was_acknowledged(at_start: Ledger, id: AnimalId) -> Bool {
  at_start.is_surely_listed(id) or ListingSite.look_up(id) returned :listed(_)
}

// What's known of an animal's listing, from the state at the start and the site's replies since.
spec fn site_word(at_start: Ledger, id: AnimalId) -> Knowledge {
  exchange.knowledge_after(exchange.so_far(), id, at_start.knowledge(id))
}

spec fn is_in_step(at_start: Ledger, tonight: Tonight, id: AnimalId) -> Bool {
  site_word(at_start, id) == :known(tonight.wanted.get(id))
}

spec fn is_owed(at_start: Ledger, tonight: Tonight, id: AnimalId, request: Request) -> Bool {
  site_word(at_start, id).calls_for(request, tonight.wanted.get(id))
}

// Each animal that can't be adopted is off the site, unless the site has failed on it.
spec fn are_withdrawals_tried(at_start: Ledger, tonight: Tonight) -> Bool {
  every id: AnimalId {
    records.is_adoptable(tonight.records, id)
      or site_word(at_start, id) == :known(none)
      or exchange.has_failed_on(id)
  }
}

// It may have more in doubt than that, as it does just before a change is sent.
spec fn is_sure_only_on_site_word(now: Ledger, at_start: Ledger) -> Bool {
  every id: AnimalId {
    now.knowledge(id) is :in_doubt or now.knowledge(id) == site_word(at_start, id)
  }
}

// Each listing that it has as acknowledged is one that the site has said it has.
spec fn is_vouched_for(now: Ledger, at_start: Ledger, tonight: Tonight) -> Bool {
  every id: AnimalId {
    if now.is_surely_listed(id) {
      was_acknowledged(at_start, id)
        or (tonight.wanted.has(id) and ListingSite.create(id) returned :done)
    }
  }
}

spec fn follows_site_word(now: Ledger, at_start: Ledger) -> Bool {
  every id: AnimalId { now.knowledge(id) == site_word(at_start, id) }
}

spec fn traffic_since(at_start: Traffic, limit: Limit) -> Traffic {
  exchange.traffic_after(exchange.so_far(), at_start, limit)
}

// The clock has reached a time at which the limit has room, and every pause has ended.
spec fn is_turn_due(at_start: Traffic, limit: Limit) -> Bool {
  any read_clocks returned now { traffic_since(at_start, limit).allows(limit, now.monotonic) }
}

spec fn is_pace_complete(saved: SavedPace, at_start: Traffic, limit: Limit) -> Bool {
  any read_clocks returned now { saved.remembers(traffic_since(at_start, limit), now) }
}

pub fn push(
  path: Path,
  tonight: Tonight,
  state: State,
  limit: Limit,
  max_wait: Duration,
) -> Outcome {
  // An animal on hold is never sent as available.
  claim before ListingSite.create(id, _, _) { is_off_hold(tonight, id) }
  claim before ListingSite.update(id, _, _) { is_off_hold(tonight, id) }

  // What's sent for an animal is from its own row, and comes with the photo that it names.
  claim before ListingSite.create(id, listing, photo) {
    tonight.wanted.get(id) == listing and folder.is_photo_for(photo, listing.photo_sha256)
  }

  claim before ListingSite.update(id, patch, photo) {
    tonight.wanted.get(id) is some(listing)
      and patch.is_part_of(listing)
      and folder.is_photo_for(photo, patch.photo_sha256 else none)
  }

  // An animal that's up for adoption is never withdrawn.
  claim before ListingSite.withdraw(id) { not records.is_adoptable(tonight.records, id) }

  // A listing is only withdrawn once the site has said that it has it, in an earlier run or this.
  claim before ListingSite.withdraw(id) { was_acknowledged(state.ledger, id) }

  // And it's only saved as acknowledged once the site has said so, which carries that rule on.
  claim before folder.save_state(_, saved) { is_vouched_for(saved.ledger, state.ledger, tonight) }

  // Every request goes through these, so that the claims on them cover it.
  claim never uses ListingSite except [call_site]
  claim never uses call_site except [Run.attempt]

  // Only what has changed is sent, and an animal that's in doubt is only looked up.
  claim before call_site(id, request, _) { is_owed(state.ledger, tonight, id, request) }

  // None of the allowance goes on an adoptable animal while another may still be wrongly listed.
  claim before call_site(id, _, _) {
    if records.is_adoptable(tonight.records, id) { are_withdrawals_tried(state.ledger, tonight) }
  }

  // Wherever this run is cut off, the next one starts from no more than the site has said. That
  // also takes the claim on `Run.attempt`, that a change is saved as in doubt before it's sent.
  claim before folder.save_state(_, saved) { is_sure_only_on_site_word(saved.ledger, state.ledger) }

  // No change is lost, and none is reported as sent unless the site has it.
  claim every id: AnimalId {
    is_in_step(state.ledger, tonight, id) or result.left.any(((owed, _)) => owed == id)
  }

  claim every (id, _) in result.sent { is_in_step(state.ledger, tonight, id) }

  // A run that isn't stopped early leaves only what's owed, and saves all that it has learned.
  claim if result.stop is none {
    every (id, request) in result.left { is_owed(state.ledger, tonight, id, request) }
  }

  claim if result.stop is none {
    last folder.save_state(_, saved) returned _ and follows_site_word(saved.ledger, state.ledger)
  }

  // Such a run has tried every animal, and only leaves one that the site failed on, saying why.
  claim if result.stop is none {
    every (id, _) in result.left { result.reasons.has(id) and exchange.has_failed_on(id) }
  }

  // Each request waits for its turn under the limit, and for every throttle's delay.
  claim before call_site(_, _, _) {
    any read_clocks returned start { is_turn_due(state.pace.traffic(start), limit) }
  }

  // Each state that's saved has those requests and throttles, and the earlier runs' too.
  claim before folder.save_state(_, saved) {
    any read_clocks returned start {
      is_pace_complete(saved.pace, state.pace.traffic(start), limit)
    }
  }

  start = read_clocks()
  var run = Run {
    path,
    site_url: state.site_url,
    ledger: state.ledger,
    pacer: Pacer.resume(limit, state.pace, start),
    wait_left: max_wait,
    traffic: proof_only(state.pace.traffic(start)),
  }

  var stop: Stop? = none
  run.push_all(tonight) catch e {
    stop = match e {
      Stop(reason) => reason
      folder.Problem(problem) => :folder_problem(problem.message)
    }
  }

  // A change counts as sent once the site has confirmed it, by its reply or by a lookup.
  sent = run.attempted.filter((id, _) => run.ledger.next_request(id, tonight.wanted) is none)
  Outcome {
    sent: sent.into_list(),
    left: run.ledger.backlog(tonight.wanted),
    reasons: run.reasons,
    stop,
  }
}

fn Run.push_all(edit self, tonight: Tonight) {
  claim before call_site(id, request, _) { (old self).may_send(tonight, id, request) }
  claim before call_site(id, _, _) {
    if tonight.wanted.has(id) { are_withdrawals_tried(old @ledger, tonight) }
  }

  claim before folder.save_state(_, saved) { (old self).may_save(tonight, saved) }
  claim is_sure_only_on_site_word(@ledger, old @ledger)
  claim if succeeds { @has_kept_up(tonight, old self) and is_saved(@ledger) }
  claim if succeeds {
    every id: AnimalId { @is_done_or_explained(tonight, id) }
  }

  // A wait that was worked out on resuming has to start counting, even if this run sends nothing.
  @save()
  backlog = @ledger.backlog(tonight.wanted)
  for at, (id, _) in backlog {
    invariant @has_kept_up(tonight, old self) and is_saved(@ledger)
    invariant every other: AnimalId {
      @is_done_or_explained(tonight, other) or backlog[at..].any(((owed, _)) => owed == other)
    }

    @push_animal(tonight, id)
  }
}

fn Run.push_animal(edit self, tonight: Tonight, id: AnimalId) {
  claim before call_site(asked, request, _) { (old self).may_send(tonight, asked, request) }
  claim before call_site(asked, _, _) { asked == id and has_only_heard_of(id, old @ledger) }
  claim before folder.save_state(_, saved) { (old self).may_save(tonight, saved) }
  claim is_sure_only_on_site_word(@ledger, old @ledger)
  claim if succeeds {
    @has_kept_up(tonight, old self) and @is_done_or_explained(tonight, id)
  }

  claim if succeeds { @has_only_touched(id, old self) }

  var unconfirmed_count = 0
  while @ledger.next_request(id, tonight.wanted) is some(request) {
    invariant @has_kept_up(tonight, old self) and @has_only_touched(id, old self)

    @wait_for_turn()
    setback = @attempt(tonight, id, request) else continue
    match setback {
      :throttled(_) => {}
      :unavailable(reason) => fail Stop.site_unavailable(reason)
      :refused(reason) => return @reasons.set(id, reason)
      :unconfirmed(reason) => {
        unconfirmed_count += 1
        if unconfirmed_count == max_unconfirmed { return @reasons.set(id, reason) }
      }
    }
  }
}

fn Run.wait_for_turn(edit self) {
  claim if succeeds {
    any read_clocks returned now { @traffic.allows(@pacer.limit, now.monotonic) }
  }

  loop {
    now = read_clocks()
    wait = @pacer.next_turn(now.monotonic) - now.monotonic
    if wait > @wait_left { fail Stop.out_of_time(now.wall + wait) }
    @wait_left -= wait
    if wait > max_silent_wait {
      io.print_error("Waiting {wait.seconds()} seconds before the next request. Ctrl-C is safe.")
    }

    if tasks.sleep(wait) is not :woke { fail Stop.interrupted }

    // It's the clock that decides, so that the limit doesn't rest on how long a sleep lasts.
    if @pacer.has_turn(read_clocks().monotonic) { return }
  }
}

// Makes one request. The state is saved first as if the reply will be lost, which is how the next
// run has to see it if this one dies.
fn Run.attempt(edit self, tonight: Tonight, id: AnimalId, request: Request) -> Setback? {
  proved require @ledger.knowledge(id).calls_for(request, tonight.wanted.get(id))
  claim before call_site(asked, sending, _) {
    asked == id
      and sending == request
      and call_site never called
      and folder.check_sheet_is_unchanged returned _
      and last folder.save_state(_, saved) returned _
      and saved.pace.is_request_open
      and (request is :look_up or saved.ledger.in_doubt.has(id))
  }

  claim before folder.save_state(_, saved) { (old self).may_save(tonight, saved) }
  claim is_sure_only_on_site_word(@ledger, old @ledger)
  claim if succeeds {
    @has_kept_up(tonight, old self) and @has_only_touched(id, old self)
  }

  claim if succeeds and result is some(:refused(_) | :unconfirmed(_)) { exchange.has_failed_on(id) }

  folder.check_sheet_is_unchanged(@path, tonight)
  var photo: List<u8>? = none
  if request is :send(change) {
    photo = folder.photo_to_send(@path, tonight, id, change)
    @ledger.begin_change(id)
    @attempted[id] = change
  }

  @pacer.begin_request()
  @save()

  answer = call_site(id, request, photo)
  @record_pace(answer)

  // This step keeps the proof of the second save short.
  prove identical(@traffic, traffic_since(old @traffic, (old @pacer).limit))
  reply = answer.reply
  match (request, reply) {
    (:send(change), :done) => @ledger.acknowledge(id, change)
    (_, :has(listing)) => @ledger.observe(id, listing)
    (:send(_), :failed(:throttled(_) | :refused(_) | :unavailable(_))) => @ledger.cancel_change(id)
    else => {}
  }

  @save()
  if reply is :failed(setback) { setback } else { none }
}

fn Run.record_pace(edit self, answer: Exchange) {
  if answer.reply is :failed(:unconfirmed(_)) {
    @pacer.abandon_request(answer.ended_at)
  } else {
    @pacer.end_request(answer.ended_at)
  }

  if answer.reply is :failed(:throttled(delay)) { @pacer.pause(answer.ended_at, delay) }
  @traffic = proof_only(exchange.traffic_after([answer], @traffic, @pacer.limit))
}

fn Run.save(self) {
  claim if succeeds { is_saved(@ledger) }
  claim if succeeds {
    last folder.save_state(_, saved) returned _
      and saved.pace.is_request_open == @pacer.is_request_open
  }

  claim before folder.save_state(to, saved) {
    to == @path
      and saved.site_url == @site_url
      and identical(saved.ledger, @ledger)
      and any read_clocks returned now { saved.pace.remembers(@traffic, now) }
  }

  pace = @pacer.saved(read_clocks())
  state = State { site_url: @site_url, ledger: @ledger, pace }

  // A reply that came just before Ctrl-C still has to be saved.
  as_cleanup(() => folder.save_state(@path, state))
}
