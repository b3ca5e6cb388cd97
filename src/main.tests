// These tests run the real main on a simulated machine, against a fake site that checks its limit,
// its throttles and the order of changes at every request.
import codec
import json
import sha256
import tasks
import ./records
import server/scenarios {
  Behavior, CommandResult, FakeResponse, PeerRequest, Peers, checkpoint, move_clock, peer_address,
  read_file, run_command, set_peer, set_peer_behavior, set_peer_deadline, start_command, wait,
  write_file,
}

with scenarios

// ## The fake site

// A `lost_reply` is to a request that the site carried out.
type Mishap = throttle(minutes: Minutes) | refusal | bad_token | error | lost_reply
type Minutes = Int where 1 <= it <= 20

// `listings` has each listing's fields, as JSON. `requests` has a line such as "PUT A1" for each.
// `mishaps` says what goes wrong with each of the next requests, if anything.
shared type FakeSite {
  listings: Map<Text, Map<Text, Text>> = Map(),
  acknowledged: Set<Text> = Set(),
  arrivals: List<Moment> = [],
  requests: List<Text> = [],
  mishaps: List<Mishap?> = [],
  throttled_until: Moment = Moment.epoch(),
  clock_set_back_by: Duration = 0s,
}

FakeSite is Peers {
  fn respond(edit self, request: PeerRequest) -> FakeResponse {
    now = request.at + @clock_set_back_by  // A request's time is by the shelter's clock.
    @arrivals.push(now)
    expect @arrivals.count(at => at >= now - 5m) <= 3
    expect now >= @throttled_until
    expect request.header("authorization") == "Bearer placeholder-token"
    [method, "listings", id] = request.route else panic("the site has no other routes")
    @requests.push("{method} {id}")
    if method == "DELETE" { expect @acknowledged.has(id) }
    if method == "PUT" { expect not @listings.has(id) }

    mishap = if @mishaps.is_empty() { none } else { @mishaps.remove(0) }
    match mishap {
      none => {
        response = @carry_out(method, id, request.body)
        if @listings.has(id) { @acknowledged.add(id) }
        response
      }
      some(:throttle(minutes)) => {
        @throttled_until = now + 1m * minutes
        FakeResponse { status: 429, headers: [("retry-after", "{minutes * 60}")] }
      }
      some(:refusal) => FakeResponse { status: 403 }
      some(:bad_token) => FakeResponse { status: 401 }
      some(:error) => FakeResponse { status: 500 }
      some(:lost_reply) => {
        _ = @carry_out(method, id, request.body)
        FakeResponse { status: 0 }
      }
    }
  }
}

fn FakeSite.carry_out(edit self, method: Str, id: Str, body: Str) -> FakeResponse {
  if method == "PUT" { @listings[id] = Map() }
  edit fields = @listings.get(id) else return FakeResponse { status: 404 }
  match method {
    "GET" => FakeResponse { body: "\{" + fields.map((k, v) => "\"{k}\":{v}").join(",") + "\}" }
    "DELETE" => {
      @listings.swap_remove(id)
      @acknowledged.swap_remove(id)
      FakeResponse { status: 204 }
    }
    else => {
      store_fields(edit fields, body) catch e { panic("a body is JSON: {e}") }
      FakeResponse {}
    }
  }
}

fn store_fields(edit fields: Map<Text, Text>, body: Str) {
  sent = json.parse(body)
  photo = sent.at("photo_data").opt_text().map(data => codec.from_base64(data) else panic("base64"))
  expect photo.map(bytes => codec.hex(sha256.sha256(bytes))) == sent.at("photo_sha256").opt_text()
  for name, value in json.decode<Map<Text, json.RawJson>>(body) {
    if name == "photo_data" { continue }
    expect (fields.get(name) else "null") != value.text()  // Only what has changed is sent.
    if value.text() == "null" { fields.swap_remove(name) } else { fields[name] = value.text() }
  }
}

with Peers = FakeSite {}

// Returns the ids that the site lists, and one field of each.
fn shown(field: Str) -> Text {
  lines = Peers.listings.map((id, fields) => "{id}={fields.get(field) else "null"}")
  lines.sorted().join(" ").replace("\"", "")
}

// ## Running the tool

fn with_shelter(story: fn()) {
  settings: [Str] = ["LISTING_URL={peer_address("site")}", "LISTING_TOKEN=placeholder-token"]
  set_peer_deadline("site", 1m)
  files: [(Str, [u8])] = [("shelter/photos/rex.jpg", "a dog"), ("shelter/photos/tom.jpg", "a cat")]
  scenarios.run(main, autostart: false, settings: settings, files: files, story)
}

// Each row has an id, a status, a name, an age and a photo.
fn write_records(rows: [Str]) {
  lines = rows.map(row => "{row},dog,,,\n").join("")
  write_file(
    "shelter/animals.csv",
    "id,status,name,age,photo,species,breed,sex,description\n{lines}",
  )
}

// Holds are checked as requests are sent, and not in the fake, which may act on a request from
// before the hold began.
fn run_syncer(max_wait: Str = "2h") -> CommandResult {
  sheet = read_file("shelter/animals.csv") else panic("the test wrote the records")
  since = checkpoint()
  run = run_command("shelter --limit 3 --per 5m --max-wait {max_wait}")
  for row in sheet.lines().filter(row => row.contains(",hold,")) {
    for method in ["PUT", "PATCH"] {
      expect since.outgoing_calls("{method} /listings/{row.cut(',').0}").is_empty()
    }
  }

  run
}

// ## Tests

test "each evening sends only what has changed" {
  with_shelter(() => {
    write_records(["A1,available,Rex,2,rex.jpg", "A2,foster,Tom,1,tom.jpg", "A3,intake,Bo,5,"])
    expect run_syncer() == CommandResult {
      stdout: "Sent: 2\n  list A1 (Rex)\n  list A2 (Tom)\nLeft for the next run: nothing\n",
    }

    expect run_syncer().stdout == "Sent: nothing\nLeft for the next run: nothing\n"
    expect Peers.requests.size == 2

    write_file("shelter/photos/rex.jpg", "a better picture")
    write_records(["A1,available,Rex,3,rex.jpg", "A2,hold,Tom,1,tom.jpg", "A3,available,Bo,5,"])
    expect run_syncer().stdout == """
      Sent: 3
        withdraw A2 (Tom)
        list A3 (Bo)
        edit A1 (Rex): age, photo
      Left for the next run: nothing

      """
    expect shown("age") == "A1=3 A3=5" and Peers.requests.size == 5
  })
}

test "what doesn't fit in the allowance is left, and runs that follow share the allowance" {
  with_shelter(() => {
    write_records(["A1,foster,a,,", "A2,foster,b,,", "A3,foster,c,,", "A4,foster,d,,"])
    for _ in 0..2 {
      hurried = run_syncer(max_wait: "0s")
      expect hurried.exit_code == 1 and Peers.requests.size == 3
      expect hurried.stdout.contains("Left for the next run: 1\n  list A4 (d)\nStopped early: ")
    }

    expect run_syncer().exit_code == 0 and Peers.listings.size == 4
  })
}

test "a run at a gentler pace doesn't make the next one forget its requests" {
  with_shelter(() => {
    write_records(["A1,foster,a,,", "A2,foster,b,,", "A3,foster,c,,"])
    expect run_command("shelter --limit 1 --per 2m").exit_code == 0
    write_records(["A1,hold,a,,", "A2,hold,b,,", "A3,hold,c,,"])
    expect run_syncer().exit_code == 0 and Peers.listings.is_empty()
  })
}

test "a listing that's removed on the site comes back whole at the animal's next edit" {
  with_shelter(() => {
    write_records(["A1,available,Rex,2,rex.jpg"])
    expect run_syncer().exit_code == 0
    Peers.listings.clear()
    write_records(["A1,available,Rex,3,rex.jpg"])
    expect run_syncer().stdout == "Sent: 1\n  list A1 (Rex)\nLeft for the next run: nothing\n"
    expect shown_for("A1") == "Rex 3 false {codec.hex(sha256.sha256("a dog"))}"
  })
}

test "a rejected token stops the run, and loses nothing" {
  with_shelter(() => {
    write_records(["A1,available,Rex,2,", "A2,available,Tom,1,"])
    set_peer("site", :status(401))
    rejected = run_syncer()
    expect rejected.exit_code == 1
    expect rejected.stdout.ends_with("Stopped early: the site doesn't accept the token\n")

    set_peer("site", :ok)
    expect run_syncer().exit_code == 0 and Peers.requests.join(", ") == "PUT A1, PUT A2"
  })
}

test "a mistake in the records or the options sends nothing" {
  with_shelter(() => {
    write_records(["A1,available,Rex,2,", "A2,available,Tom,1,gone.jpg"])
    expect run_syncer() == CommandResult {
      exit_code: 2,
      stderr: "shelter-sync: nothing was sent: shelter/photos/gone.jpg: no such file or folder\n",
    }

    write_records(["A1,available,Rex,2,"])
    for options in ["", "--limit 0 --per 1m", "--limit 1 --per 0s"] {
      expect run_command("shelter {options}").exit_code == 2
    }

    expect Peers.requests.is_empty() and read_file("shelter/sync/state.json") is none
  })
}

test "a sheet that's cut off in its headings doesn't withdraw every animal" {
  with_shelter(() => {
    write_records(["A1,available,Rex,2,"])
    expect run_syncer().exit_code == 0
    write_file("shelter/animals.csv", "id,status,na")
    expect run_syncer().exit_code == 2 and shown("name") == "A1=Rex"
  })
}

test "Ctrl-C during a wait or a request still gives a report, and loses nothing" {
  with_shelter(() => {
    write_records(["A1,foster,a,,", "A2,foster,b,,", "A3,foster,c,,", "A4,foster,d,,"])
    is_site_slow = each(false, true)
    if is_site_slow { set_peer_behavior("site", Behavior { delay: 20s }) }
    process = start_command("shelter --limit 3 --per 5m")
    wait(10s)
    process.signal(:int)
    expect process.wait_for_exit(1s) == 130
    expect process.stdout().starts_with(if is_site_slow { "Sent: nothing\n" } else { "Sent: 3\n" })
    expect process.stdout().ends_with("Stopped early: the run was interrupted\n")

    set_peer("site", :ok)
    expect run_syncer().exit_code == 0 and Peers.listings.size == 4
  })
}

test "a hold that's entered while the run waits keeps the animal from being sent" {
  with_shelter(() => {
    write_records(["A1,foster,a,,", "A2,foster,b,,", "A3,foster,c,,", "A4,foster,d,,"])
    process = start_command("shelter --limit 3 --per 5m")
    wait(10s)
    expect process.stderr() == "Waiting 300 seconds before the next request. Ctrl-C is safe.\n"
    write_records(["A1,foster,a,,", "A2,foster,b,,", "A3,foster,c,,", "A4,hold,d,,"])
    expect process.wait_for_exit(10m) == 1 and not Peers.listings.has("A4")
    expect process.stdout().ends_with("Stopped early: animals.csv was edited during the run\n")
  })
}

// ## Faults
// `simulate` loses, delays and throttles requests, kills the program and fails its disk.

test "whatever happens to a create, an animal that's then put on hold ends up off the site" {
  with_shelter(() => {
    write_records(["A1,available,Rex,2,rex.jpg", "A2,available,Tom,1,"])
    simulate(() => {
      _ = run_syncer(max_wait: "0s")
      write_records(["A1,hold,Rex,2,rex.jpg", "A2,available,Tom,1,"])
      _ = run_syncer()
    })

    expect run_syncer().exit_code == 0
    expect shown("name") == "A2=Tom"
  })
}

test "whatever happens to a withdrawal or an edit, taking it back restores the listing" {
  with_shelter(() => {
    original: [Str] = ["A1,available,Rex,2,rex.jpg", "A2,available,Tom,1,"]
    write_records(original)
    expect run_syncer().exit_code == 0
    listings_before = copy Peers.listings

    write_records(["A1,adopted,Rex,2,rex.jpg", "A2,available,Tom,9,tom.jpg"])
    _ = simulate(() => run_syncer())
    write_records(original)
    expect run_syncer().exit_code == 0
    expect Peers.listings == listings_before
  })
}

test "two volunteers can start it at once" {
  with_shelter(() => {
    write_records(["A1,foster,a,,", "A2,foster,b,,", "A3,foster,c,,", "A4,foster,d,,"])
    runs = simulate(only: [], () => tasks.map_index(2, _ => run_syncer()))
    expect runs.any(run => run.exit_code == 0)
    expect runs.all(run => run.exit_code == 0 or run.stderr.contains("another run is using"))
    expect Peers.requests.join(", ") == "PUT A1, PUT A2, PUT A3, PUT A4"
  })
}

type Age = Int where 1 <= it <= 2
data Row { status: records.Status, age: Age, has_photo: Bool }
type Evenings = List<[Row; 3]> where it.size <= 4

test "after any evenings with a flaky site, it shows just the adoptable animals" (
  evenings: Evenings,
) {
  with_shelter(() => {
    set_peer("site", :flaky(30))
    write_records([])
    var expected = List<Text>()
    for rows in evenings {
      var lines = List<Text>()
      expected.clear()
      for i, row in rows {
        lines.push("A{i},{row.status},Rex,{row.age},{if row.has_photo { "rex.jpg" } else { "" }}")
        if row.status is :available | :foster { expected.push("A{i}={row.age}") }
      }

      write_records(lines.map(line => line[..]))
      _ = run_syncer(max_wait: "2m")
    }

    set_peer("site", :ok)
    expect run_syncer().exit_code == 0
    expect shown("age") == expected.join(" ")
  })
}

data Evening { rows: [Row; 3], mishaps: [Mishap?; 4], is_hurried: Bool, is_clock_set_back: Bool }
type TroubledEvenings = List<Evening> where it.size <= 4

// Returns the name, age, foster mark and photo that the site shows for an animal, if it's listed.
fn shown_for(id: Str) -> Text? {
  fields = try Peers.listings.get(id)
  names: [Str] = ["name", "age", "in_foster", "photo_sha256"]
  names.map(name => "{fields.get(name) else "null"}").join(" ").replace("\"", "")
}

// Runs the syncer on these rows, and checks its report against what the site then shows.
fn run_and_check_report(rows: [Row], max_wait: Str) -> CommandResult {
  var lines = List<Text>(), wanted = List<Text?>()
  for i, row in rows {
    lines.push("A{i},{row.status},Pet{i},{row.age},{if row.has_photo { "rex.jpg" } else { "" }}")
    photo = if row.has_photo { codec.hex(sha256.sha256("a dog")) } else { "null" }
    listing = "Pet{i} {row.age} {row.status is :foster} {photo}"
    wanted.push(if row.status is :available | :foster { some(listing) } else { none })
  }

  write_records(lines.map(line => line[..]))
  run = run_syncer(max_wait)
  (sent, some(left)) = run.stdout.cut_text("Left for the next run") else panic("it has a report")
  for i, listing in wanted {
    if shown_for("A{i}") != listing {
      expect left.contains("(Pet{i})") and not sent.contains("(Pet{i})") and run.exit_code == 1
    }
  }

  run
}

test "through throttles, refusals and lost replies, each report has all that the site lacks" (
  evenings: TroubledEvenings,
) {
  with_shelter(() => {
    for evening in evenings {
      if evening.is_clock_set_back {
        move_clock(-24h)
        Peers.clock_set_back_by += 24h
      }

      Peers.mishaps = copy evening.mishaps[..]
      _ = run_and_check_report(evening.rows, if evening.is_hurried { "0s" } else { "2h" })
    }

    Peers.mishaps.clear()
    if evenings.last() is some(last) { expect run_and_check_report(last.rows, "2h").exit_code == 0 }
  })
}

test "each kind of request gets through after each kind of mishap" {
  mishap: Mishap = each(:throttle(10), :refusal, :bad_token, :error, :lost_reply)
  is_lookup_hit = each(false, true)
  young = Row { status: :available, age: 1, has_photo: true }
  with_shelter(() => {
    for row in [
      young,
      Row { status: :foster, age: 2, has_photo: false },
      Row { ..young, status: :hold },
    ] {
      Peers.mishaps = if is_lookup_hit { [:lost_reply, mishap] } else { [mishap] }
      for max_wait in ["0s", "6m"] { _ = run_and_check_report([row], max_wait) }
      Peers.mishaps.clear()
      expect run_and_check_report([row], "2h").exit_code == 0
    }
  })
}
