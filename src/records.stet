// The shelter's own records, and the listings that they call for.
import csv
import ./listings { AnimalId, Listing, Snapshot }

pub table Status | is_listed: Bool {
  intake         | false
  available      | true
  foster         | true
  hold           | false
  adopted        | false
}

pub Status is Shown {
  fn text(self) -> Text { @name }
}

// People type these, and spreadsheets capitalize them.
pub Status is FromText {
  misfit = "must be intake, available, foster, hold or adopted"
  fn read(text: Str) -> Status? { Status.from_name(text.lower_ascii()) }
}

// One row of the sheet. Any other columns, such as a vet's notes, are never read.
pub data Animal {
  id: AnimalId,
  status: Status,
  name: Text,
  species: Text,
  breed: Text,
  sex: Text,
  age: Text,
  description: Text,
  photo: Text?,
}

pub Animal is csv.Csv

pub type Records = Map<AnimalId, Animal>

pub data DuplicateId { id: AnimalId, line: Int }

pub DuplicateId is Shown {
  fn text(self) -> Text { "id: {@id} is used a second time, on line {@line}" }
}

pub data NoHeader {}

pub NoHeader is Shown {
  fn text(self) -> Text {
    "the first row has to name the columns, such as id and status"
  }
}

// One bad row fails the whole sheet, since skipping it could hide a hold or withdraw an animal by
// mistake.
pub fn parse(sheet: Str) -> Records {
  var reader = csv.named_reader(sheet, ',')
  reader.rename_columns(name => name.trim().lower_ascii())
  if not reader.names.has("status") { fail NoHeader {} }

  var records = Records(), seen_ids = Set<Text>()
  while reader.next() {
    if reader.row.all(cell => cell.is_blank()) { continue }
    animal = reader.decode<Animal>(csv.RecordOptions { trim_cells: true })

    // "a1" and "A1" are probably one animal, and one of its rows may be a hold.
    if not seen_ids.add(animal.id.lower_ascii()) {
      fail DuplicateId { id: animal.id, line: reader.line }
    }

    records[animal.id] = animal
  }

  records
}

// Returns what the site should show. `hash_photo` is only asked for the photos of listed animals.
pub fn wanted_listings<E>(records: Records, hash_photo: fn(Str) -> Text fails E) -> Snapshot {
  // An animal is listed just if it's available or in foster, and so never if it's on hold.
  claim if succeeds {
    every id: AnimalId {
      result.has(id) == (records.get(id) is some(animal) and animal.status is :available | :foster)
    }
  }

  var wanted = Snapshot()
  for id, animal in records {
    if not animal.status.is_listed { continue }
    wanted[id] = Listing {
      name: animal.name,
      species: animal.species,
      breed: animal.breed,
      sex: animal.sex,
      age: animal.age,
      description: animal.description,
      in_foster: animal.status is :foster,
      photo_sha256: animal.photo.map(file_name => hash_photo(file_name)),
    }
  }

  wanted
}
