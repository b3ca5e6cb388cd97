const pepper = Listing { name: "Pepper", species: "dog", age: "2 years", photo_sha256: "aa" }
const mochi = Listing { name: "Mochi", species: "cat" }

test "a diff creates, edits and withdraws, and leaves the rest alone" {
  from: Snapshot = Map.of_pairs([("same", mochi), ("older", pepper), ("adopted", mochi)])
  older = Listing { ..pepper, age: "3 years" }
  to: Snapshot = Map.of_pairs([("new", mochi), ("older", older), ("same", mochi)])
  expected: Diff = Map.of_pairs([
    ("new", :create(mochi)),
    ("older", :update(Patch { age: "3 years" })),
    ("adopted", :withdraw),
  ])
  expect diff(from, to) == expected
  expect apply(from, expected) == to
}

test "a patch tells a swapped photo, a removed one and a cleared field from no change" {
  patch_to_swap = patch_between(pepper, Listing { ..pepper, photo_sha256: "bb" })
  expect json.encode(patch_to_swap) == `{"photo_sha256":"bb"}`
  patch_to_clear = patch_between(pepper, Listing { ..pepper, age: "", photo_sha256: none })
  expect json.encode(patch_to_clear) == `{"age":"","photo_sha256":null}`
}

// There are only a few ids, so that the two snapshots often have the same animals.
type Kennel = a | b | c

fn snapshot_of(animals: [(Kennel, Listing)]) -> Snapshot {
  Map.of(animals, ((kennel, listing)) => (AnimalId(kennel.name), listing))
}

test "applying a diff leaves nothing to change" (
  earlier: List<(Kennel, Listing)>,
  later: List<(Kennel, Listing)>,
) {
  (from, to) = (snapshot_of(earlier), snapshot_of(later))
  expect apply(from, diff(from, to)) == to
  expect diff(to, to).is_empty()
}
