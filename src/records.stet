// The shelter's own records, and the listings that they call for.
import csv
import unicode
import ./listings { AnimalId, Listing, Snapshot }

pub table Status | is_listed: Bool {
  intake         | false
  available      | true
  foster         | true
  hold           | false
  adopted        | false
}

pub Status is Shown {
  fn text(self) -> Text { @name }
}

// People type these, and spreadsheets capitalize them.
pub Status is FromText {
  misfit = "must be intake, available, foster, hold or adopted"
  fn read(text: Str) -> Status? { Status.from_name(text.lower_ascii()) }
}

// One row of the sheet. Any other columns, such as a vet's notes, are never read.
pub data Animal {
  id: AnimalId,
  status: Status,
  name: Text,
  species: Text,
  breed: Text,
  sex: Text,
  age: Text,
  description: Text,
  photo: Text?,
}

pub Animal is csv.Csv

pub type Records = Map<AnimalId, Animal>

pub data DuplicateId { id: AnimalId, line: Int }

pub DuplicateId is Shown {
  fn text(self) -> Text { "id: {@id} is used a second time, on line {@line}" }
}

pub data MissingColumn { name: Text }

pub MissingColumn is Shown {
  fn text(self) -> Text {
    "the first row has to name the columns, and it lacks {@name}"
  }
}

// Ids have the same key if they differ only in case, or in ways that don't show in a spreadsheet.
fn id_key(id: Str) -> Text {
  visible = id.char_list().filter(char => not unicode.is_default_ignorable(char))
  unicode.name_key(Text.from_chars(visible))
}

// One bad row fails the whole sheet, since skipping it could hide a hold or withdraw an animal by
// mistake.
pub fn parse(sheet: Str) -> Records {
  // No row is filed under another animal's id.
  claim if succeeds {
    every id, animal in result { animal.id == id }
  }

  var reader = csv.named_reader(sheet, ',')
  reader.rename_columns(name => name.trim().lower_ascii())

  // Decoding a row checks these too, but a sheet with no rows withdraws every animal.
  for name in csv.column_names<Animal>() {
    if not reader.names.has(name) { fail MissingColumn { name } }
  }

  var records = Records(), seen_ids = Set<Text>()
  while reader.next() {
    if reader.row.all(cell => cell.is_blank()) { continue }
    animal = reader.decode<Animal>(csv.RecordOptions { trim_cells: true })

    // "a1" and "A1" are probably one animal, and one of its rows may be a hold.
    if not seen_ids.add(id_key(animal.id)) { fail DuplicateId { id: animal.id, line: reader.line } }

    records[animal.id] = animal
  }

  records
}

// An animal is up for adoption just if it's available or in foster, and so never if it's on hold.
pub spec fn is_adoptable(records: Records, id: AnimalId) -> Bool {
  records.get(id) is some(animal) and animal.status is :available | :foster
}

pub spec fn Animal.is_described_by(self, listing: Listing) -> Bool {
  listing.name == @name
    and listing.species == @species
    and listing.breed == @breed
    and listing.sex == @sex
    and listing.age == @age
    and listing.description == @description
    and listing.in_foster == (@status is :foster)
    and (listing.photo_sha256 is none) == (@photo is none)
}

// The snapshot has the animals that are up for adoption and no others, each as its row has it.
pub spec fn are_shown_by(records: Records, snapshot: Snapshot) -> Bool {
  every id: AnimalId {
    if snapshot.get(id) is some(listing) {
      is_adoptable(records, id) and records[id].is_described_by(listing)
    } else {
      not is_adoptable(records, id)
    }
  }
}

// Returns what the site should show. `hash_photo` is only asked for the photos of listed animals.
pub fn wanted_listings<E>(records: Records, hash_photo: fn(Str) -> Text fails E) -> Snapshot {
  claim if succeeds { are_shown_by(records, result) }

  var wanted = Snapshot()
  for id, animal in records {
    if not animal.status.is_listed { continue }
    wanted[id] = Listing {
      name: animal.name,
      species: animal.species,
      breed: animal.breed,
      sex: animal.sex,
      age: animal.age,
      description: animal.description,
      in_foster: animal.status is :foster,
      photo_sha256: animal.photo.map(file_name => hash_photo(file_name)),
    }
  }

  wanted
}
