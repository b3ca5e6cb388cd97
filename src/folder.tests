import system { FakeDisk }
import ./listings { Listing, Patch }

const header = "id,status,name,species,breed,sex,age,description,photo\n"

fn shelter_disk() -> FakeDisk {
  var disk = FakeDisk.new()
  sheet = header + "A1,available,Rex,dog,,,,,rex.jpg\nA2,adopted,Tom,cat,,,,,deleted.jpg\n"
  disk.files["shelter/animals.csv"] = sheet.into_bytes()
  disk.files["shelter/photos/rex.jpg"] = copy "abc".bytes
  disk
}

with Fs, Disk, FileInfo, FileControl = shelter_disk()

test "a photo is sent only with a change that brings a new one" {
  tonight = read_tonight("shelter")
  rex = tonight.wanted["A1"]
  expect rex.photo_sha256 == "ba7816bf8f01cfea414140de5dae2223b00361a396177a9cb410ff61f20015ad"
  expect photo_to_send("shelter", tonight, "A1", :create(rex)) == copy "abc".bytes
  swap = Patch { photo_sha256: some(rex.photo_sha256) }
  expect photo_to_send("shelter", tonight, "A1", :update(swap)) == copy "abc".bytes
  expect photo_to_send("shelter", tonight, "A1", :update(Patch { age: "3" })) is none
}

test "a sheet or a photo that changes during the run is noticed" {
  tonight = read_tonight("shelter")
  check_sheet_is_unchanged("shelter", tonight)
  io.save("shelter/animals.csv", header + "A1,hold,Rex,dog,,,,,rex.jpg\n")
  expect check_sheet_is_unchanged("shelter", tonight) fails Problem { .. }
  io.save("shelter/photos/rex.jpg", "xyz")
  expect photo_to_send("shelter", tonight, "A1", :create(tonight.wanted["A1"])) fails Problem { .. }
}

test "the sheet can't publish a file from outside photos/" {
  io.save("shelter/animals.csv", header + "A1,available,Rex,dog,,,,,../animals.csv\n")
  expect read_tonight("shelter") fails Problem {
    message: "animals.csv: the photo ../animals.csv isn't inside photos/",
  }
}

test "a state that has listings is only used with its own site" {
  _lock = lock("shelter")
  save_state("shelter", load_state("shelter", "https://typo.example"))

  var state = load_state("shelter", "https://pets.example")
  state.ledger.observe("A1", Listing { name: "Rex", species: "dog" })
  state.ledger.begin_change("A2")
  save_state("shelter", state)
  expect load_state("shelter", "https://pets.example") == state
  expect load_state("shelter", "https://typo.example") fails Problem { .. }
}

test "a damaged state isn't taken for an empty one" {
  _lock = lock("shelter")
  io.save("shelter/sync/state.json", each("", "\{}", `{"site_url":`))
  expect load_state("shelter", "https://pets.example") fails Problem { .. }
}

test "a second run is kept out" {
  _lock = lock("shelter")
  expect lock("shelter") fails Problem { message: "another run is using this folder" }
}
