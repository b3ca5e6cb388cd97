// What the syncer knows of the site's listings, and what it may therefore send next.
import json { Json }
import ./listings { AnimalId, Change, Listing, Snapshot }

// An animal is in doubt from just before a change is sent until the site says what came of it.
// Meanwhile its entry in `acknowledged` may be out of date.
pub type Ledger {
  pub readonly acknowledged: Snapshot = Map(),
  pub readonly in_doubt: Set<AnimalId> = Set(),
}

pub Ledger is Json

pub type Request = look_up | send(Change)

pub fn Ledger.new() -> Ledger { Ledger {} }

pub fn Ledger.is_empty(self) -> Bool { @acknowledged.is_empty() and @in_doubt.is_empty() }

pub spec fn Ledger.is_surely_listed(self, id: AnimalId) -> Bool {
  @acknowledged.has(id) and not @in_doubt.has(id)
}

// What's known of one animal's listing on the site. `known(none)` says that it has none.
pub type Knowledge = in_doubt | known(Listing?)

pub spec fn Ledger.knowledge(self, id: AnimalId) -> Knowledge {
  if @in_doubt.has(id) { :in_doubt } else { :known(@acknowledged.get(id)) }
}

pub spec fn Ledger.differs_only_at(self, id: AnimalId, earlier: Ledger) -> Bool {
  every other: AnimalId { other == id or @knowledge(other) == earlier.knowledge(other) }
}

// Whether this is the request that an animal needs next, to end up with the wanted listing or none.
pub spec fn Knowledge.calls_for(self, request: Request, wanted: Listing?) -> Bool {
  match self {
    :in_doubt => request is :look_up
    :known(listing) =>
      request is :send(change) and listings.change_between(listing, wanted) == change
  }
}

// A change that's in doubt is never just repeated or canceled. Repeating a create could list an
// animal that's now on hold, and a withdrawal could overtake it. So the site is asked first.
pub fn Ledger.next_request(self, id: AnimalId, wanted: Snapshot) -> Request? {
  claim if result is some(:send(:withdraw)) { @is_surely_listed(id) and not wanted.has(id) }
  claim if result is some(:send(:create(listing))) { wanted.get(id) == listing }
  claim if result is some(:send(:update(patch))) { wanted.has(id) and patch.is_part_of(wanted[id]) }
  claim if result is some(request) { @knowledge(id).calls_for(request, wanted.get(id)) }
  claim (result is none) == (not @in_doubt.has(id) and @acknowledged.get(id) == wanted.get(id))

  if @in_doubt.has(id) { return :look_up }
  :send(try listings.change_between(@acknowledged.get(id), wanted.get(id)))
}

table priority(request: Request) -> Int {
  :send(:withdraw)  => 0
  :look_up          => 1
  :send(:create(_)) => 2
  :send(:update(_)) => 3
}

// Returns the next request for each animal that needs one, most urgent first. The allowance may run
// out, and the worst thing to leave is a listing for an animal that can't be adopted.
pub fn Ledger.backlog(self, wanted: Snapshot) -> List<(AnimalId, Request)> {
  claim every (id, request) in result { @next_request(id, wanted) == request }
  claim every id: AnimalId {
    if @next_request(id, wanted) is some(request) { result.has((id, request)) }
  }

  claim result.is_empty() == (@in_doubt.is_empty() and @acknowledged == wanted)

  // Nothing comes before a withdrawal but another withdrawal.
  claim every i in 1..result.size {
    if result[i].1 is :send(:withdraw) { result[i - 1].1 is :send(:withdraw) }
  }

  // Animals that can't be adopted come before the others, even if they have to be looked up.
  claim every later in 0..result.size {
    every earlier in 0..later {
      wanted.has(result[later].0) or not wanted.has(result[earlier].0)
    }
  }

  var ids = Set.of(listings.diff(@acknowledged, wanted).keys())
  ids.add_all(@in_doubt)
  prove every id: AnimalId { ids.has(id) == (@next_request(id, wanted) is not none) }
  owed = ids.filter_map(id => (id, try @next_request(id, wanted)))
  prove if owed.is_empty() {
    every id: AnimalId { @next_request(id, wanted) is none }
  }

  prove if not @in_doubt.is_empty() { @next_request(@in_doubt.keys()[0], wanted) is not none }
  owed.sorted_by(((id, request)) => (wanted.has(id), priority(request), id[..]))
}

pub fn Ledger.begin_change(edit self, id: AnimalId) {
  claim @knowledge(id) is :in_doubt and @differs_only_at(id, old self)
  claim identical(@acknowledged, old @acknowledged)

  @in_doubt.add(id)
}

// The site said that it didn't make the change.
pub fn Ledger.cancel_change(edit self, id: AnimalId) {
  claim @knowledge(id) == :known((old @acknowledged).get(id)) and @differs_only_at(id, old self)

  @in_doubt.swap_remove(id)
}

// The site said that it made the change.
pub fn Ledger.acknowledge(edit self, id: AnimalId, change: Change) {
  claim @knowledge(id) == :known(listings.changed((old @acknowledged).get(id), change))
  claim @differs_only_at(id, old self)

  @observe(id, listings.changed(@acknowledged.get(id), change))
}

// The site said that this is the animal's listing, or that it has none.
pub fn Ledger.observe(edit self, id: AnimalId, take listing: Listing?) {
  claim @knowledge(id) == :known(listing) and @differs_only_at(id, old self)

  listings.set_listing(edit @acknowledged, id, listing)
  @in_doubt.swap_remove(id)
}
