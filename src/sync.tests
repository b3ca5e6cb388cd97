// These tests run the syncer over simulated sockets, against a site that follows a script.
import client
import fake_net
import io
import json
import system { FakeDisk }
import test_peers { with_peers }
import web

with fake_net, Http = client.new_pool(quiet: true)
with Fs, Disk, FileInfo, FileControl = FakeDisk.new()
with ListingSite = site.HttpSite(web.Client { site: web.site("http://pets:80") })

const rex = Listing { name: "Rex", species: "dog" }

type Scripted = status(Int) | throttle(seconds: Int) | found | hang_up

fn steps_for(reply: Scripted) -> List<test_peers.Step> {
  close = test_peers.Step { action: :close }
  match reply {
    :status(status) => test_peers.response_steps(0, status, "")
    :found => test_peers.response_steps(0, 200, json.encode(rex))
    :hang_up => [close]
    :throttle(seconds) => {
      head = "HTTP/1.1 429 Slow down\r\nretry-after: {seconds}\r\ncontent-length: 0\r\n\r\n"
      [test_peers.send(0, head), close]
    }
  }
}

// `requests` has what the site heard, and when, as in "30s PUT A1".
data Evening { outcome: Outcome, requests: List<Text> }

// Each animal is an id and a status, as in "A1,hold". The site has to use up its script.
fn run_evening(animals: [Str], script: [Scripted], max_wait: Duration = 30m) -> Evening {
  _lock = folder.lock("shelter")
  rows = animals.map(animal => "{animal},Rex,dog,,,,,\n").join("")
  io.save("shelter/animals.csv", "id,status,name,species,breed,sex,age,description,photo\n{rows}")
  (tonight, state) = (folder.read_tonight("shelter"), folder.load_state("shelter", "pets"))

  var requests = List<Text>()
  run = with_peers(
    1h,
    [test_peers.Server { port: 80 }],
    [],
    (event, received) => {
      message = test_peers.read_http_message(edit received) else return []
      method_and_id = message.cut_text(" HTTP/").0.replace("/listings/", "")
      requests.push("{event.at_ms / 1000}s {method_and_id}")
      steps_for(script[requests.size - 1])
    },
    () => push("shelter", tonight, state, Limit { requests: 4, per: 10s }, max_wait),
  )
  expect requests.size == script.size
  Evening { outcome: run.result else panic("the run ends within the hour"), requests }
}

test "a throttle stops all sending until its delay has passed" {
  evening = run_evening(["A1,available", "A2,foster"], [:throttle(30), :status(201), :status(201)])
  expect evening.requests.join(", ") == "0s PUT A1, 30s PUT A1, 30s PUT A2"
  expect evening.outcome.sent.size == 2 and evening.outcome.left.is_empty()
}

test "a throttle that's too long to wait for is obeyed by the next run" {
  first = run_evening(["A1,available"], [:throttle(600)], max_wait: 1m)
  expect first.outcome.stop is some(:out_of_time(_)) and first.outcome.left.size == 1
  _ = tasks.sleep(99.5s)
  expect run_evening(["A1,available"], [:status(201)]).requests.join(", ") == "500s PUT A1"
}

test "each create is acknowledged before its withdrawal, and a throttled one is just dropped" {
  _ = run_evening(["A1,available", "A2,available"], [:status(201), :throttle(20)], max_wait: 0s)
  second = run_evening(["A1,adopted", "A2,hold"], [:throttle(5), :status(204)])
  expect second.outcome.sent == [(AnimalId("A1"), Change.withdraw)]
  expect ListingSite.withdraw.calls.size == 2
  expect before ListingSite.withdraw(withdrawn) { ListingSite.create(id: withdrawn) returned :done }
}

test "if a create's reply is lost and the animal goes on hold, the site is asked first" {
  _ = run_evening(["A1,available", "A2,available"], [:hang_up], max_wait: 0s)
  second = run_evening(["A1,hold"], [:found, :status(204)])
  expect second.requests.map(request => request.cut(' ').1 else "").join(", ")
    == "GET A1, DELETE A1"
  expect before ListingSite.withdraw(withdrawn) {
    ListingSite.create(id: withdrawn) called
      and ListingSite.look_up(id: withdrawn) returned :listed(_)
  }
}

test "an unconfirmed create settles, and is sent again only if it didn't happen" {
  script: [Scripted] = [:hang_up, :found, :status(500), :status(404), :status(201)]
  evening = run_evening(["A1,available", "A2,available"], script)
  expect evening.requests.join(", ")
    == "0s PUT A1, 60s GET A1, 60s PUT A2, 120s GET A2, 120s PUT A2"
  expect evening.outcome.sent.size == 2 and evening.outcome.left.is_empty()
}

test "an animal that the site refuses or keeps failing on doesn't hold up the others" {
  script: [Scripted] = [:status(422), :status(500), :status(500), :status(500), :status(201)]
  outcome = run_evening(["A1,available", "A2,available", "A3,available"], script).outcome
  expect outcome.sent == [(AnimalId("A3"), Change.create(rex))]
  expect outcome.left.map(((id, _)) => id).join(" ") == "A2 A1"
  expect outcome.reasons.values().join(", ") == "the site answered 422, the site answered 500"
}

test "a listing that the site has lost is created again when it's edited" {
  _ = run_evening(["A1,available"], [:status(201)])
  evening = run_evening(["A1,foster"], [:status(404), :status(201)])
  expect evening.requests.join(", ") == "0s PATCH A1, 0s PUT A1"
}

test "a create stays in doubt while its lookup is throttled or refused" {
  _ = run_evening(["A1,available"], [:hang_up], max_wait: 0s)
  outcome = run_evening(["A1,hold"], [:throttle(5), :status(each(401, 403))]).outcome
  expect outcome.left == [(AnimalId("A1"), Request.look_up)]
  expect ListingSite.withdraw never called
}

test "a withdrawal that the site refuses is left for the next run" {
  _ = run_evening(["A1,available"], [:status(201)])
  expect run_evening(["A1,hold"], [:status(403)]).outcome.left.size == 1
  expect run_evening(["A1,hold"], [:status(404)]).outcome.left.is_empty()
}

test "a held animal that's in doubt comes off the site before the allowance goes on new listings" {
  doubted: [Scripted] = [:hang_up, :status(403)]
  _ = run_evening(["A1,available", "A2,available", "A3,available"], doubted + doubted + doubted)
  _ = tasks.sleep(24h)

  script: [Scripted] = [:found, :status(204), :status(404), :status(201)]
  evening = run_evening(["A1,foster", "A2,foster", "A3,hold"], script, max_wait: 0s)
  expect evening.requests.join(", ") == "0s GET A3, 0s DELETE A3, 0s GET A1, 0s PUT A1"
}
