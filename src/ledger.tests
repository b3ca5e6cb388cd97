const rex = Listing { name: "Rex", species: "dog" }
const only_rex: Snapshot = Map.of_pairs([("A1", rex)])
const nobody: Snapshot = Map()

test "a create that's in doubt is looked up before it's withdrawn or sent again" {
  var ledger = Ledger.new()
  ledger.begin_change("A1")
  expect ledger.backlog(each(nobody, only_rex)) == [(AnimalId("A1"), Request.look_up)]

  ledger.observe("A1", rex)
  expect ledger.next_request("A1", nobody) == :send(:withdraw)
  expect ledger.next_request("A1", only_rex) is none
}

test "a create that never happened isn't withdrawn" {
  var ledger = Ledger.new()
  ledger.begin_change("A1")
  if each(true, false) { ledger.cancel_change("A1") } else { ledger.observe("A1", none) }
  expect ledger.backlog(nobody).is_empty()
  expect ledger.next_request("A1", only_rex) == :send(:create(rex))
}

test "withdrawals go first, then lookups, creates and edits" {
  var ledger = Ledger.new()
  ledger.acknowledge("a-edited", :create(Listing { ..rex, age: "1 year" }))
  ledger.begin_change("c-doubted")
  ledger.acknowledge("d-adopted", :create(rex))
  ledger.acknowledge("e-same", :create(rex))
  wanted: Snapshot = Map.of_pairs([("a-edited", rex), ("b-new", rex), ("e-same", rex)])
  expect ledger.backlog(wanted).map(((id, _)) => id).join(" ")
    == "d-adopted c-doubted b-new a-edited"
}
