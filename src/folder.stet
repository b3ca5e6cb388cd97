// The shelter's folder. The syncer reads animals.csv and photos/, and keeps its own state in sync/.
import codec
import io
import json { Json }
import sha256
import ./ledger { Ledger }
import ./listings { AnimalId, Change, Snapshot }
import ./pacing { SavedPace }
import ./records { Records }

// Something wrong with the folder, in words for the volunteer.
pub data Problem { message: Text }

// `sheet` is the text that the records were read from.
pub type Tonight { sheet: Text, pub readonly records: Records, pub readonly wanted: Snapshot }
  claim every id, animal in @records { animal.id == id }
  claim records.are_shown_by(@records, @wanted)

pub data State { site_url: Text, ledger: Ledger, pace: SavedPace }
State is Json { is_saved = true }

pub fn read_tonight(folder: Path) -> Tonight {
  sheet = read_sheet(folder)
  animals = records.parse(sheet) catch e { fail Problem { message: "animals.csv: {e}" } }
  wanted = records.wanted_listings(animals, file_name => hash(read_photo(folder, file_name)))
  Tonight { sheet, records: animals, wanted }
}

// A run can spend a long time waiting, and someone may put an animal on hold meanwhile.
pub fn check_sheet_is_unchanged(folder: Path, tonight: Tonight) {
  claim if succeeds { read_sheet returned tonight.sheet }

  if read_sheet(folder) != tonight.sheet {
    fail Problem { message: "animals.csv was edited during the run" }
  }
}

// There's a photo just if a hash calls for one, and it has that hash.
pub spec fn is_photo_for(photo: List<u8>?, photo_sha256: Text?) -> Bool {
  if photo is some(bytes) { photo_sha256 == hash(bytes) } else { photo_sha256 is none }
}

// Returns the photo that has to go with this change, if there is one. Photos are read again here,
// so that only one is in memory at a time.
pub fn photo_to_send(folder: Path, tonight: Tonight, id: AnimalId, change: Change) -> List<u8>? {
  claim if succeeds {
    match change {
      :create(listing) => is_photo_for(result, listing.photo_sha256)
      :update(patch) => is_photo_for(result, patch.photo_sha256 else none)
      :withdraw => result is none
    }
  }

  // It's read from the file that the animal's own row names.
  claim if succeeds and result is some(photo) {
    any read_photo(_, file_name) returned bytes {
      tonight.records.get(id) is some(animal) and animal.photo == file_name and bytes == photo
    }
  }

  expected_hash = match change {
    :create(listing) => try listing.photo_sha256
    :update(patch) => try (try patch.photo_sha256)
    :withdraw => return none
  }

  file_name = tonight.records[id].photo else panic("a listing's photo comes from its record")
  photo = read_photo(folder, file_name)
  if hash(photo) != expected_hash {
    fail Problem { message: "the photo {file_name} was replaced during the run" }
  }

  photo
}

fn read_sheet(folder: Path) -> Text {
  io.read_text("{folder}/animals.csv") catch e { fail Problem { message: e.unquoted() } }
}

fn read_photo(folder: Path, file_name: Str) -> List<u8> {
  photos: Path = "{folder}/photos"
  path = photos.inside(file_name)
    else fail Problem { message: "animals.csv: the photo {file_name} isn't inside photos/" }
  io.read(path) catch e { fail Problem { message: e.unquoted() } }
}

fn hash(photo: [u8]) -> Text { codec.hex(sha256.sha256(photo)) }

// Two runs at once would each spend the whole allowance, and overwrite each other's state.
pub fn lock(folder: Path) -> io.Lock {
  {
    io.make_folders("{folder}/sync")
    io.lock("{folder}/sync/", wait: 0s)
  } catch e {
    if e.reason is :busy { fail Problem { message: "another run is using this folder" } }
    fail Problem { message: e.unquoted() }
  }
}

pub fn load_state(folder: Path, site_url: Str) -> State {
  // It reads back what was saved, and only starts afresh if there's no file.
  claim every earlier: State {
    if succeeds and any io.read(_, _) returned contents { json.spells(contents, earlier) } {
      result.ledger == earlier.ledger and result.pace == earlier.pace
    }
  }

  claim if succeeds {
    io.read returned _ or io.read failed io.Error { reason: :missing, .. }
  }

  saved = io.read("{folder}/sync/state.json") catch e {
    if e.reason is :missing {
      return State { site_url, ledger: Ledger.new(), pace: SavedPace {} }
    }

    fail Problem { message: e.unquoted() }
  }

  state = json.decode_saved<State>(saved) catch e {
    fail Problem { message: "sync/state.json is damaged: {e}" }
  }

  // At a mistyped address every withdrawal would get a 404, and pass for done.
  if state.site_url != site_url and not state.ledger.is_empty() {
    fail Problem { message: "this folder's listings are at {state.site_url}, not at {site_url}" }
  }

  State { ..state, site_url }
}

pub fn save_state(folder: Path, state: State) {
  claim if succeeds {
    any io.save(_, contents, _) returned _ { json.spells(contents, state) }
  }

  io.save("{folder}/sync/state.json", json.encode(state)) catch e {
    fail Problem { message: "can't save the state: {e.unquoted()}" }
  }
}
