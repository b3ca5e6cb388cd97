// These tests run the real main on a simulated machine, against a fake site that checks the rules
// at every request.
import codec
import json
import sha256
import server/scenarios {
  CommandResult, FakeResponse, PeerRequest, Peers, peer_address, read_file, run_command, set_peer,
  set_peer_deadline, write_file,
}

with scenarios

// ## The fake site

const command = "shelter --limit 3 --per 5m --max-wait 2h"

// `listings` has each listing's fields, as JSON. `requests` has a line such as "PUT A1" for each.
shared type FakeSite {
  listings: Map<Text, Map<Text, Text>> = Map(),
  acknowledged: Set<Text> = Set(),
  on_hold: Set<Text> = Set(),
  arrivals: List<Moment> = [],
  requests: List<Text> = [],
}

FakeSite is Peers {
  fn respond(edit self, request: PeerRequest) -> FakeResponse {
    @arrivals.push(request.at)
    expect @arrivals.count(at => at >= request.at - 5m) <= 3
    expect request.header("authorization") == "Bearer placeholder-token"
    [method, "listings", id] = request.route else panic("the site has no other routes")
    @requests.push("{method} {id}")
    if method == "PUT" or method == "PATCH" { expect not @on_hold.has(id) }
    if method == "DELETE" { expect @acknowledged.has(id) }

    if method == "PUT" { @listings[id] = Map() }
    edit fields = @listings.get(id) else return FakeResponse { status: 404 }
    @acknowledged.add(id)
    match method[..] {
      "GET" => FakeResponse { body: "\{" + fields.map((k, v) => "\"{k}\":{v}").join(",") + "\}" }
      "DELETE" => {
        @listings.swap_remove(id)
        @acknowledged.swap_remove(id)
        FakeResponse { status: 204 }
      }
      else => {
        store_fields(edit fields, request.body) catch e { panic("a body is JSON: {e}") }
        FakeResponse {}
      }
    }
  }
}

fn store_fields(edit fields: Map<Text, Text>, body: Str) {
  sent = json.parse(body)
  photo = sent.at("photo_data").opt_text().map(data => codec.from_base64(data) else panic("base64"))
  expect photo.map(bytes => codec.hex(sha256.sha256(bytes))) == sent.at("photo_sha256").opt_text()
  for name, value in json.decode<Map<Text, json.RawJson>>(body) {
    if name != "photo_data" { fields[name] = value.text() }
  }
}

with Peers = FakeSite {}

// Returns the ids that the site lists, and one field of each.
fn shown(field: Str) -> Text {
  lines = Peers.listings.map((id, fields) => "{id}={fields.get(field) else "null"}")
  lines.sorted().join(" ").replace("\"", "")
}

// ## Running the tool

fn with_shelter(story: fn()) {
  settings: [Str] = ["LISTING_URL={peer_address("site")}", "LISTING_TOKEN=placeholder-token"]
  set_peer_deadline("site", 1m)
  files: [(Str, [u8])] = [("shelter/photos/rex.jpg", "a dog"), ("shelter/photos/tom.jpg", "a cat")]
  scenarios.run(main, autostart: false, settings: settings, files: files, story)
}

// Each row has an id, a status, a name, an age and a photo.
fn write_records(rows: [Str]) {
  lines = rows.map(row => "{row},dog,,,\n").join("")
  write_file(
    "shelter/animals.csv",
    "id,status,name,age,photo,species,breed,sex,description\n{lines}",
  )
  Peers.on_hold = Set.of(rows.filter(row => row.contains(",hold,")).map(row => "{row.cut(',').0}"))
}

// ## Tests

test "each evening sends only what has changed" {
  with_shelter(() => {
    write_records(["A1,available,Rex,2,rex.jpg", "A2,foster,Tom,1,tom.jpg", "A3,intake,Bo,5,"])
    expect run_command(command) == CommandResult {
      stdout: "Sent: 2\n  list A1 (Rex)\n  list A2 (Tom)\nLeft for the next run: nothing\n",
    }

    expect run_command(command).stdout == "Sent: nothing\nLeft for the next run: nothing\n"
    expect Peers.requests.size == 2

    write_file("shelter/photos/rex.jpg", "a better picture")
    write_records(["A1,available,Rex,3,rex.jpg", "A2,hold,Tom,1,tom.jpg", "A3,available,Bo,5,"])
    expect run_command(command).stdout == """
      Sent: 3
        withdraw A2 (Tom)
        list A3 (Bo)
        edit A1 (Rex): age, photo
      Left for the next run: nothing

      """
    expect shown("age") == "A1=3 A3=5" and Peers.requests.size == 5
  })
}

test "what doesn't fit in the allowance is left, and runs that follow share the allowance" {
  with_shelter(() => {
    write_records(["A1,foster,a,,", "A2,foster,b,,", "A3,foster,c,,", "A4,foster,d,,"])
    for _ in 0..2 {
      hurried = run_command("shelter --limit 3 --per 5m --max-wait 0s")
      expect hurried.exit_code == 1 and Peers.requests.size == 3
      expect hurried.stdout.contains("Left for the next run: 1\n  list A4 (d)\nStopped early: ")
    }

    expect run_command(command).exit_code == 0 and Peers.listings.size == 4
  })
}

test "a rejected token stops the run, and loses nothing" {
  with_shelter(() => {
    write_records(["A1,available,Rex,2,", "A2,available,Tom,1,"])
    set_peer("site", :status(401))
    rejected = run_command(command)
    expect rejected.exit_code == 1
    expect rejected.stdout.ends_with("Stopped early: the site doesn't accept the token\n")

    set_peer("site", :ok)
    expect run_command(command).exit_code == 0 and Peers.requests.join(", ") == "PUT A1, PUT A2"
  })
}

test "a mistake in the records or the options sends nothing" {
  with_shelter(() => {
    write_records(["A1,available,Rex,2,", "A2,available,Tom,1,gone.jpg"])
    expect run_command(command) == CommandResult {
      exit_code: 2,
      stderr: "shelter-sync: nothing was sent: shelter/photos/gone.jpg: no such file or folder\n",
    }

    write_records(["A1,available,Rex,2,"])
    for options in ["", "--limit 0 --per 1m", "--limit 1 --per 0s"] {
      expect run_command("shelter {options}").exit_code == 2
    }

    expect Peers.requests.is_empty() and read_file("shelter/sync/state.json") is none
  })
}
