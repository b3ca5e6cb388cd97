// Listings, and the smallest set of changes that turns one snapshot of them into another.
import json { Json }

// The shelter's own id for an animal, which the site uses for its listing too.
pub type AnimalId = Text where not it.is_empty(), "can't be blank"

// What the site shows of an animal that's available. A photo is known by the hash of its bytes, so
// a new picture is a change even if its file has the old name.
pub data Listing {
  name: Text,
  species: Text,
  breed: Text = "",
  sex: Text = "",
  age: Text = "",
  description: Text = "",
  in_foster: Bool = false,
  photo_sha256: Text? = none,
}

pub Listing is Json

// New values for some of a listing's fields. A field that's none stays as it is, and a
// `photo_sha256` of `some(none)` removes the photo.
pub data Patch {
  name: Text? = none,
  species: Text? = none,
  breed: Text? = none,
  sex: Text? = none,
  age: Text? = none,
  description: Text? = none,
  in_foster: Bool? = none,
  photo_sha256: Text?? = none,
}

pub Patch is Json

// Each value that the patch has is the listing's.
pub spec fn Patch.is_part_of(self, listing: Listing) -> Bool {
  (@name is none or @name == listing.name)
    and (@species is none or @species == listing.species)
    and (@breed is none or @breed == listing.breed)
    and (@sex is none or @sex == listing.sex)
    and (@age is none or @age == listing.age)
    and (@description is none or @description == listing.description)
    and (@in_foster is none or @in_foster == listing.in_foster)
    and (@photo_sha256 is none or @photo_sha256 == some(listing.photo_sha256))
}

// Each change takes one request, and an animal never needs more than one.
pub type Change = create(Listing) | update(Patch) | withdraw

pub type Snapshot = Map<AnimalId, Listing>
pub type Diff = Map<AnimalId, Change>

fn if_changed<T: Equal + Copy>(from: T, to: T) -> T? {
  if from == to { none } else { some(to) }
}

fn patch_between(from: Listing, to: Listing) -> Patch {
  // A patch has exactly the fields that differ, with their new values.
  claim result.is_part_of(to)
  claim (result.name is none) == (from.name == to.name)
  claim (result.species is none) == (from.species == to.species)
  claim (result.breed is none) == (from.breed == to.breed)
  claim (result.sex is none) == (from.sex == to.sex)
  claim (result.age is none) == (from.age == to.age)
  claim (result.description is none) == (from.description == to.description)
  claim (result.in_foster is none) == (from.in_foster == to.in_foster)
  claim (result.photo_sha256 is none) == (from.photo_sha256 == to.photo_sha256)

  Patch {
    name: if_changed(from.name, to.name),
    species: if_changed(from.species, to.species),
    breed: if_changed(from.breed, to.breed),
    sex: if_changed(from.sex, to.sex),
    age: if_changed(from.age, to.age),
    description: if_changed(from.description, to.description),
    in_foster: if_changed(from.in_foster, to.in_foster),
    photo_sha256: if_changed(from.photo_sha256, to.photo_sha256),
  }
}

fn Listing.patched(self, patch: Patch) -> Listing {
  // The patch's values are taken, and every other field is kept.
  claim patch.is_part_of(result)
  claim patch.name is not none or result.name == @name
  claim patch.species is not none or result.species == @species
  claim patch.breed is not none or result.breed == @breed
  claim patch.sex is not none or result.sex == @sex
  claim patch.age is not none or result.age == @age
  claim patch.description is not none or result.description == @description
  claim patch.in_foster is not none or result.in_foster == @in_foster
  claim patch.photo_sha256 is not none or result.photo_sha256 == @photo_sha256

  Listing {
    name: patch.name else @name,
    species: patch.species else @species,
    breed: patch.breed else @breed,
    sex: patch.sex else @sex,
    age: patch.age else @age,
    description: patch.description else @description,
    in_foster: patch.in_foster else @in_foster,
    photo_sha256: if patch.photo_sha256 is some(photo) { photo } else { @photo_sha256 },
  }
}

// Returns the change that one animal needs, if any. An animal that isn't listed is none.
pub fn change_between(from: Listing?, to: Listing?) -> Change? {
  claim (result is none) == (from == to)
  claim (result is some(:create(_))) == (from is none and to is not none)
  claim (result is some(:withdraw)) == (from is not none and to is none)
  claim if result is some(change) { changed(from, change) == to }
  claim if result is some(:update(patch)) { to is some(listing) and patch.is_part_of(listing) }

  match (from, to) {
    (none, none) => none
    (none, some(added)) => :create(added)
    (some(_), none) => :withdraw
    (some(was), some(now)) => if was == now { none } else { :update(patch_between(was, now)) }
  }
}

// Returns an animal's listing as it is after the change.
pub fn changed(listing: Listing?, change: Change) -> Listing? {
  claim if change is :create(added) { result == added }
  claim (result is none) == (change is :withdraw or (change is :update(_) and listing is none))

  match change {
    :create(added) => added
    :update(patch) => listing?.patched(patch)
    :withdraw => none
  }
}

pub fn diff(from: Snapshot, to: Snapshot) -> Diff {
  claim every id: AnimalId { result.get(id) == change_between(from.get(id), to.get(id)) }

  var changes = Diff()
  ids = from.keys() + to.keys()
  for at, id in ids {
    // The prover can find this by itself, but only in its longer search.
    invariant every other: AnimalId {
      changes.get(other)
        == if ids[..at].has(other) { change_between(from.get(other), to.get(other)) } else { none }
    }

    if change_between(from.get(id), to.get(id)) is some(change) { changes[id] = change }
  }

  changes
}

// Puts the listing in the snapshot, or takes the animal out if it has none.
pub fn set_listing(edit snapshot: Snapshot, id: AnimalId, take listing: Listing?) {
  if listing is some(shown) { snapshot[id] = shown } else { snapshot.swap_remove(id) }
}

pub fn apply(snapshot: Snapshot, changes: Diff) -> Snapshot {
  claim every id: AnimalId {
    if changes.get(id) is some(change) {
      result.get(id) == changed(snapshot.get(id), change)
    } else {
      result.get(id) == snapshot.get(id)
    }
  }

  var updated = copy snapshot
  for id, change in changes {
    set_listing(edit updated, id, changed(snapshot.get(id), change))
  }

  updated
}

pub proof fn diff_against_itself_is_empty(snapshot: Snapshot) {
  claim diff(snapshot, snapshot).is_empty()

  changes = diff(snapshot, snapshot)
  prove if not changes.is_empty() { changes.get(changes.key_at(0)) is not none }
}

pub proof fn applying_a_diff_gives_the_new_snapshot(from: Snapshot, to: Snapshot) {
  claim apply(from, diff(from, to)) == to
}
