const header = "id,status,name,species,breed,sex,age,description,photo\n"

fn wanted_from(sheet: Str) -> Snapshot {
  wanted_listings(parse(sheet), file_name => "hash of {file_name}")
}

fn problem_with(sheet: Str) -> Text {
  _ = parse(sheet) catch e { return "{e}" }
  "no problem"
}

test "only animals that are available or in foster are listed" {
  rows = Status.all.map(status => "{status.name},{status.name},Rex,dog,,,,,\n")
  wanted = wanted_from(header + rows.join(""))
  expect wanted.map((id, listing) => "{id} {listing.in_foster}")
    == ["available false", "foster true"]
}

test "a sheet is read as a spreadsheet exports it, and other columns stay private" {
  sheet = "\u{feff}Name, ID ,Status,Vet notes,Species,Breed,Sex,Age,Description,Photo\r\n"
    + "Pepper, A1 , Available ,bites,dog,collie,female,2 years,\"Calm,\nand kind\",pepper.jpg\r\n"
    + ",,,,,,,,,\r\n"
  pepper = Listing {
    name: "Pepper",
    species: "dog",
    breed: "collie",
    sex: "female",
    age: "2 years",
    description: "Calm,\nand kind",
    photo_sha256: "hash of pepper.jpg",
  }

  expect wanted_from(sheet).into_list() == [(AnimalId("A1"), pepper)]
}

test "an animal can't have two rows, where one could hide the other's hold" {
  second_id = each("A1", "a1")
  sheet = header + "A1,hold,Rex,dog,,,,,\n{second_id},available,Rex,dog,,,,,\n"
  expect problem_with(sheet) == "id: {second_id} is used a second time, on line 3"
}

test "nor can it hide one behind an accented capital, or behind what can't be seen" {
  second_id = each("ZOË", "Zoe\u{308}", "Zoë\u{a0}", "\u{feff}Zoë", "Zo\u{200b}ë")
  sheet = header + "Zoë,hold,Zoë,cat,,,,,\n{second_id},available,Zoë,cat,,,,,\n"
  expect problem_with(sheet) == "id: {second_id} is used a second time, on line 3"
}

test "ids that a person can tell apart are different animals" {
  expect parse(header + "Zoë,hold,Zoë,cat,,,,,\nZoe,available,Zoe,cat,,,,,\n").size == 2
}

test "a sheet is read just if it has all nine columns, whether or not it has rows" {
  columns = header.trim().split(',').list()
  cells: [Str] = ["A1", "available", "Rex", "dog", "", "", "", "", ""]
  for choice in 0..1 << 9 {
    kept = List.filled_by(9, at => at).filter(at => (choice >> at) % 2 == 1)
    headings = kept.map(at => columns[at]).join(",")
    row = kept.map(at => cells[at]).join(",")
    for sheet in ["{headings}", "{headings}\n", "{headings}\n{row}\n"] {
      expect (problem_with(sheet) == "no problem") == (kept.size == 9)
    }
  }
}

test "a bad sheet is refused, with where and why" {
  expect problem_with("") == "the first row has to name the columns, and it lacks id"
  expect problem_with(header + "A1,hodl,Rex,dog,,,,,\n")
    == "status: must be intake, available, foster, hold or adopted, on line 2"
  expect problem_with(header + "A1,,Rex,dog,,,,,\n")
    == "status: must be intake, available, foster, hold or adopted, on line 2"
  expect problem_with(header + ",hold,Rex,dog,,,,,\n") == "id: can't be blank, on line 2"
  expect problem_with(header + "A1,hold,Rex\n")
    == "a row has a different number of cells than the header, on line 2"
  expect problem_with("id,status,name\nA1,hold,Rex\n")
    == "the first row has to name the columns, and it lacks species"
}
