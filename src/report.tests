import ./listings { Listing }

test "the report names what was sent, what's left and why" {
  animals = records.parse(
    "id,status,name,species,breed,sex,age,description,photo\n"
      + "A1,available,Rex,dog,,,,,\nA2,available,Tom,cat,,,,,\nA3,hold,,cat,,,,,\n"
  )
  outcome = Outcome {
    sent: [("A0", :withdraw), ("A1", :update(Patch { age: "3", photo_sha256: some(none) }))],
    left: [("A3", :look_up), ("A2", :send(:create(Listing { name: "Tom", species: "cat" })))],
    reasons: Map.of_pairs([("A2", "the site answered 422: \u{1b}[2J")]),
    stop: :out_of_time(Moment.epoch() + 90.5s),
  }

  expect text(outcome, animals) == """
    Sent: 2
      withdraw A0
      edit A1 (Rex): age, photo
    Left for the next run: 2
      check whether the last change to A3 arrived
      list A2 (Tom) - the site answered 422: \u{fffd}[2J
    Stopped early: the next request has to wait until 1970-01-01T00:01:31.000Z

    """
}
