// These tests run the real main on a simulated machine, against a fake site that checks its limit
// and the order of changes at every request.
import codec
import json
import sha256
import tasks
import ./records
import server/scenarios {
  Behavior, CommandResult, FakeResponse, PeerRequest, Peers, checkpoint, peer_address, read_file,
  run_command, set_peer, set_peer_behavior, set_peer_deadline, start_command, wait, write_file,
}

with scenarios

// ## The fake site

// `listings` has each listing's fields, as JSON. `requests` has a line such as "PUT A1" for each.
shared type FakeSite {
  listings: Map<Text, Map<Text, Text>> = Map(),
  acknowledged: Set<Text> = Set(),
  arrivals: List<Moment> = [],
  requests: List<Text> = [],
}

FakeSite is Peers {
  fn respond(edit self, request: PeerRequest) -> FakeResponse {
    @arrivals.push(request.at)
    expect @arrivals.count(at => at >= request.at - 5m) <= 3
    expect request.header("authorization") == "Bearer placeholder-token"
    [method, "listings", id] = request.route else panic("the site has no other routes")
    @requests.push("{method} {id}")
    if method == "DELETE" { expect @acknowledged.has(id) }

    if method == "PUT" { @listings[id] = Map() }
    edit fields = @listings.get(id) else return FakeResponse { status: 404 }
    @acknowledged.add(id)
    match method[..] {
      "GET" => FakeResponse { body: "\{" + fields.map((k, v) => "\"{k}\":{v}").join(",") + "\}" }
      "DELETE" => {
        @listings.swap_remove(id)
        @acknowledged.swap_remove(id)
        FakeResponse { status: 204 }
      }
      else => {
        store_fields(edit fields, request.body) catch e { panic("a body is JSON: {e}") }
        FakeResponse {}
      }
    }
  }
}

fn store_fields(edit fields: Map<Text, Text>, body: Str) {
  sent = json.parse(body)
  photo = sent.at("photo_data").opt_text().map(data => codec.from_base64(data) else panic("base64"))
  expect photo.map(bytes => codec.hex(sha256.sha256(bytes))) == sent.at("photo_sha256").opt_text()
  for name, value in json.decode<Map<Text, json.RawJson>>(body) {
    if name == "photo_data" { continue }
    if value.text() == "null" { fields.swap_remove(name) } else { fields[name] = value.text() }
  }
}

with Peers = FakeSite {}

// Returns the ids that the site lists, and one field of each.
fn shown(field: Str) -> Text {
  lines = Peers.listings.map((id, fields) => "{id}={fields.get(field) else "null"}")
  lines.sorted().join(" ").replace("\"", "")
}

// ## Running the tool

fn with_shelter(story: fn()) {
  settings: [Str] = ["LISTING_URL={peer_address("site")}", "LISTING_TOKEN=placeholder-token"]
  set_peer_deadline("site", 1m)
  files: [(Str, [u8])] = [("shelter/photos/rex.jpg", "a dog"), ("shelter/photos/tom.jpg", "a cat")]
  scenarios.run(main, autostart: false, settings: settings, files: files, story)
}

// Each row has an id, a status, a name, an age and a photo.
fn write_records(rows: [Str]) {
  lines = rows.map(row => "{row},dog,,,\n").join("")
  write_file(
    "shelter/animals.csv",
    "id,status,name,age,photo,species,breed,sex,description\n{lines}",
  )
}

// Holds are checked as requests are sent, and not in the fake, which may act on a request from
// before the hold began.
fn run_syncer(max_wait: Str = "2h") -> CommandResult {
  sheet = read_file("shelter/animals.csv") else panic("the test wrote the records")
  since = checkpoint()
  run = run_command("shelter --limit 3 --per 5m --max-wait {max_wait}")
  for row in sheet.lines().filter(row => row.contains(",hold,")) {
    for method in ["PUT", "PATCH"] {
      expect since.outgoing_calls("{method} /listings/{row.cut(',').0}").is_empty()
    }
  }

  run
}

// ## Tests

test "each evening sends only what has changed" {
  with_shelter(() => {
    write_records(["A1,available,Rex,2,rex.jpg", "A2,foster,Tom,1,tom.jpg", "A3,intake,Bo,5,"])
    expect run_syncer() == CommandResult {
      stdout: "Sent: 2\n  list A1 (Rex)\n  list A2 (Tom)\nLeft for the next run: nothing\n",
    }

    expect run_syncer().stdout == "Sent: nothing\nLeft for the next run: nothing\n"
    expect Peers.requests.size == 2

    write_file("shelter/photos/rex.jpg", "a better picture")
    write_records(["A1,available,Rex,3,rex.jpg", "A2,hold,Tom,1,tom.jpg", "A3,available,Bo,5,"])
    expect run_syncer().stdout == """
      Sent: 3
        withdraw A2 (Tom)
        list A3 (Bo)
        edit A1 (Rex): age, photo
      Left for the next run: nothing

      """
    expect shown("age") == "A1=3 A3=5" and Peers.requests.size == 5
  })
}

test "what doesn't fit in the allowance is left, and runs that follow share the allowance" {
  with_shelter(() => {
    write_records(["A1,foster,a,,", "A2,foster,b,,", "A3,foster,c,,", "A4,foster,d,,"])
    for _ in 0..2 {
      hurried = run_syncer(max_wait: "0s")
      expect hurried.exit_code == 1 and Peers.requests.size == 3
      expect hurried.stdout.contains("Left for the next run: 1\n  list A4 (d)\nStopped early: ")
    }

    expect run_syncer().exit_code == 0 and Peers.listings.size == 4
  })
}

test "a rejected token stops the run, and loses nothing" {
  with_shelter(() => {
    write_records(["A1,available,Rex,2,", "A2,available,Tom,1,"])
    set_peer("site", :status(401))
    rejected = run_syncer()
    expect rejected.exit_code == 1
    expect rejected.stdout.ends_with("Stopped early: the site doesn't accept the token\n")

    set_peer("site", :ok)
    expect run_syncer().exit_code == 0 and Peers.requests.join(", ") == "PUT A1, PUT A2"
  })
}

test "a mistake in the records or the options sends nothing" {
  with_shelter(() => {
    write_records(["A1,available,Rex,2,", "A2,available,Tom,1,gone.jpg"])
    expect run_syncer() == CommandResult {
      exit_code: 2,
      stderr: "shelter-sync: nothing was sent: shelter/photos/gone.jpg: no such file or folder\n",
    }

    write_records(["A1,available,Rex,2,"])
    for options in ["", "--limit 0 --per 1m", "--limit 1 --per 0s"] {
      expect run_command("shelter {options}").exit_code == 2
    }

    expect Peers.requests.is_empty() and read_file("shelter/sync/state.json") is none
  })
}

test "Ctrl-C during a wait or a request still gives a report, and loses nothing" {
  with_shelter(() => {
    write_records(["A1,foster,a,,", "A2,foster,b,,", "A3,foster,c,,", "A4,foster,d,,"])
    is_site_slow = each(false, true)
    if is_site_slow { set_peer_behavior("site", Behavior { delay: 20s }) }
    process = start_command("shelter --limit 3 --per 5m")
    wait(10s)
    process.signal(:int)
    expect process.wait_for_exit(1s) == 130
    expect process.stdout().starts_with(if is_site_slow { "Sent: nothing\n" } else { "Sent: 3\n" })
    expect process.stdout().ends_with("Stopped early: the run was interrupted\n")

    set_peer("site", :ok)
    expect run_syncer().exit_code == 0 and Peers.listings.size == 4
  })
}

test "a hold that's entered while the run waits keeps the animal from being sent" {
  with_shelter(() => {
    write_records(["A1,foster,a,,", "A2,foster,b,,", "A3,foster,c,,", "A4,foster,d,,"])
    process = start_command("shelter --limit 3 --per 5m")
    wait(10s)
    expect process.stderr() == "Waiting 300 seconds before the next request. Ctrl-C is safe.\n"
    write_records(["A1,foster,a,,", "A2,foster,b,,", "A3,foster,c,,", "A4,hold,d,,"])
    expect process.wait_for_exit(10m) == 1 and not Peers.listings.has("A4")
    expect process.stdout().ends_with("Stopped early: animals.csv was edited during the run\n")
  })
}

// ## Faults
// `simulate` loses, delays and throttles requests, kills the program and fails its disk.

test "whatever happens to a create, an animal that's then put on hold ends up off the site" {
  with_shelter(() => {
    write_records(["A1,available,Rex,2,rex.jpg", "A2,available,Tom,1,"])
    simulate(() => {
      _ = run_syncer(max_wait: "0s")
      write_records(["A1,hold,Rex,2,rex.jpg", "A2,available,Tom,1,"])
      _ = run_syncer()
    })

    expect run_syncer().exit_code == 0
    expect shown("name") == "A2=Tom"
  })
}

test "whatever happens to a withdrawal or an edit, taking it back restores the listing" {
  with_shelter(() => {
    original: [Str] = ["A1,available,Rex,2,rex.jpg", "A2,available,Tom,1,"]
    write_records(original)
    expect run_syncer().exit_code == 0
    listings_before = copy Peers.listings

    write_records(["A1,adopted,Rex,2,rex.jpg", "A2,available,Tom,9,tom.jpg"])
    _ = simulate(() => run_syncer())
    write_records(original)
    expect run_syncer().exit_code == 0
    expect Peers.listings == listings_before
  })
}

test "two volunteers can start it at once" {
  with_shelter(() => {
    write_records(["A1,foster,a,,", "A2,foster,b,,", "A3,foster,c,,", "A4,foster,d,,"])
    runs = simulate(only: [], () => tasks.map_index(2, _ => run_syncer()))
    expect runs.any(run => run.exit_code == 0)
    expect runs.all(run => run.exit_code == 0 or run.stderr.contains("another run is using"))
    expect Peers.requests.join(", ") == "PUT A1, PUT A2, PUT A3, PUT A4"
  })
}

type Age = Int where 1 <= it <= 2
data Row { status: records.Status, age: Age, has_photo: Bool }
type Evenings = List<[Row; 3]> where it.size <= 4

test "after any evenings with a flaky site, it shows just the adoptable animals" (
  evenings: Evenings,
) {
  with_shelter(() => {
    set_peer("site", :flaky(30))
    write_records([])
    var expected = List<Text>()
    for rows in evenings {
      var lines = List<Text>()
      expected.clear()
      for i, row in rows {
        lines.push("A{i},{row.status},Rex,{row.age},{if row.has_photo { "rex.jpg" } else { "" }}")
        if row.status is :available | :foster { expected.push("A{i}={row.age}") }
      }

      write_records(lines.map(line => line[..]))
      _ = run_syncer(max_wait: "2m")
    }

    set_peer("site", :ok)
    expect run_syncer().exit_code == 0
    expect shown("age") == expected.join(" ")
  })
}
