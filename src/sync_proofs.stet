// What each of a run's methods keeps true, from which the claims on `push` follow. Each of these is
// about the calls since that method began.
part of sync

spec fn Run.may_send(self, tonight: Tonight, id: AnimalId, request: Request) -> Bool {
  is_owed(@ledger, tonight, id, request) and is_turn_due(@traffic, @pacer.limit)
}

spec fn Run.may_save(self, tonight: Tonight, saved: State) -> Bool {
  is_sure_only_on_site_word(saved.ledger, @ledger)
    and is_vouched_for(saved.ledger, @ledger, tonight)
    and is_pace_complete(saved.pace, @traffic, @pacer.limit)
}

spec fn has_only_heard_of(id: AnimalId, at_start: Ledger) -> Bool {
  every other: AnimalId {
    other == id or site_word(at_start, other) == at_start.knowledge(other)
  }
}

spec fn is_saved(now: Ledger) -> Bool {
  last folder.save_state(_, saved) returned _ and identical(saved.ledger, now)
}

// The run has taken in every reply, and has saved its ledger if that changed.
spec fn Run.has_kept_up(self, tonight: Tonight, at_start: Run) -> Bool {
  follows_site_word(@ledger, at_start.ledger)
    and is_vouched_for(@ledger, at_start.ledger, tonight)
    and (is_saved(@ledger)
      or (folder.save_state never called and identical(@ledger, at_start.ledger)))
    and @pacer.limit == at_start.pacer.limit
    and identical(@traffic, traffic_since(at_start.traffic, @pacer.limit))
}

spec fn Run.has_only_touched(self, id: AnimalId, at_start: Run) -> Bool {
  @ledger.differs_only_at(id, at_start.ledger)
    and every other, _ in at_start.reasons { @reasons.has(other) }
}

spec fn Run.is_done_or_explained(self, tonight: Tonight, id: AnimalId) -> Bool {
  @ledger.knowledge(id) == :known(tonight.wanted.get(id))
    or (@reasons.has(id) and exchange.has_failed_on(id))
}
