// The listing site's HTTP API, which README.md describes.
import format
import json { Json }
import system
import time
import web
import ./listings { AnimalId, Listing, Patch }

// Why a request didn't succeed. After `unconfirmed`, the site may have acted on it, or still may.
// After the others it hasn't.
pub type Setback =
  | throttled(delay: Duration?)
  | refused(reason: Text)      // The site objects to this request.
  | unavailable(reason: Text)  // Any other request would fail too.
  | unconfirmed(reason: Text)

// Each call makes at most one request, so that the caller can count them. `photo` holds the bytes
// of a photo that the site doesn't have yet.
pub port ListingSite {
  create(id: AnimalId, listing: Listing, photo: List<u8>?) within forever -> done | failed(Setback)

  update(id: AnimalId, patch: Patch, photo: List<u8>?) within forever
    -> done | not_listed | failed(Setback)

  withdraw(id: AnimalId) within forever -> done | failed(Setback)
  look_up(id: AnimalId) within forever -> listed(Listing) | not_listed | failed(Setback)
}

const request_timeout = 2m  // A photo may have to go up a slow line.
const max_reason_bytes = 200

// This keeps the end of a delay within the years that the saved state can hold.
const max_delay = 24h * 365 * 100

pub type HttpSite { api: web.Client }
  claim @api.retry is none

spec fn has_answered(statuses: [u16]) -> Bool {
  any web.Client.send(_, _, _) returned :response(response) { statuses.has(response.status) }
}

// However much of the reply came after its status.
spec fn has_begun_429() -> Bool {
  any web.Client.send(_, _, _) returned outcome { outcome.status() == 429 }
}

spec fn has_acknowledged() -> Bool { has_answered([200, 201, 204]) }

// The client mustn't retry, since the pacer wouldn't see those requests.
pub fn HttpSite.new(api: web.Client) -> HttpSite {
  HttpSite { api: web.Client { ..api, timeout: request_timeout, retry: none } }
}

data Upload<T> { fields: format.Flat<T>, photo_data: List<u8>? }
Upload<T: Json> is Json

pub HttpSite is ListingSite {
  fn create(self, id: AnimalId, listing: Listing, photo: List<u8>?) -> ListingSite.create {
    claim Http.send.calls.size <= 1
    claim (result is :done) == has_acknowledged()

    body = json.encode(Upload { fields: format.Flat(listing), photo_data: photo })
    response = @call("PUT", id, :json(body)) catch setback { return :failed(setback) }
    if response.status == 404 { :failed(:refused(describe(response))) } else { :done }
  }

  fn update(self, id: AnimalId, patch: Patch, photo: List<u8>?) -> ListingSite.update {
    claim Http.send.calls.size <= 1
    claim (result is :done) == has_acknowledged()
    claim (result is :not_listed) == has_answered([404])

    body = json.encode(Upload { fields: format.Flat(patch), photo_data: photo })
    response = @call("PATCH", id, :json(body)) catch setback { return :failed(setback) }
    if response.status == 404 { :not_listed } else { :done }
  }

  // A listing that's already gone is as good as withdrawn.
  fn withdraw(self, id: AnimalId) -> ListingSite.withdraw {
    claim Http.send.calls.size <= 1
    claim (result is :done) == (has_acknowledged() or has_answered([404]))

    _ = @call("DELETE", id, :empty) catch setback { return :failed(setback) }
    :done
  }

  fn look_up(self, id: AnimalId) -> ListingSite.look_up {
    claim Http.send.calls.size <= 1
    claim if result is :listed(_) { has_acknowledged() }
    claim (result is :not_listed) == has_answered([404])

    response = @call("GET", id, :empty) catch setback { return :failed(setback) }
    if response.status == 404 { return :not_listed }
    listing = response.parse_json<Listing>() catch e {
      return :failed(:unconfirmed("the site's listing can't be read: {e.operator_message()}"))
    }

    :listed(listing)
  }
}

// Returns a success or a 404, and otherwise fails with a Setback.
fn HttpSite.call(self, method: Str, id: AnimalId, body: web.Body) -> web.Response {
  claim before Http.send(_, _, sent) { sent.max_redirects == 0 }

  // A 429 is always a throttle, and a request is unconfirmed unless it's shown not to have been
  // done.
  claim if has_begun_429() { fails Setback(setback) and setback is :throttled(_) }
  claim if fails Setback(setback) and setback is not :unconfirmed(_) {
    any web.Client.send(_, _, _) returned outcome {
      outcome.shows_not_done()
        or outcome.status() == 429
        or (outcome is :response(response)
          and response.status is 301 | 302 | 307 | 308 | 400..=499 | 503)
    }
  }

  // On a reused connection that turns out to be closed, the client could send the request twice.
  var request = web.Request {
    method,
    body,
    headers: [("connection", "close")],
    truncate_body: true,
  }

  // A lookup may bring back the photo, whatever its size. If that were cut short, the animal would
  // stay in doubt for good, and could never be withdrawn.
  if method == "GET" { request.max_body = system.no_limit }
  response = match @api.send("/listings/{web.path_safe(id)}", request) {
    :response(received) => received
    other if other.status() == 429 => fail Setback.throttled(none)
    other if other.shows_not_done() => fail Setback.unavailable(other.describe())
    other => fail Setback.unconfirmed(other.describe())
  }

  match response.status {
    // A 202 isn't among these, because a withdrawal could overtake a create that's only queued.
    200 | 201 | 204 | 404 => response
    429 => fail Setback.throttled(requested_delay(response))
    503 if requested_delay(response) is some(delay) => fail Setback.throttled(delay)
    401 => fail Setback.unavailable("the site doesn't accept the token")
    301 | 302 | 307 | 308 => fail Setback.unavailable("the site's address has changed")
    400..=499 if response.shows_not_done() => fail Setback.refused(describe(response))
    else => fail Setback.unconfirmed(describe(response))
  }
}

// Retry-After may be a date, which is by the site's clock and not ours.
fn requested_delay(response: web.Response) -> Duration? {
  now = Clock.now()
  site_time = if response.header("date") is some(date) { time.parse_http(date, now) } else { none }
  response.retry_after(site_time else now, limit: max_delay)
}

fn describe(response: web.Response) -> Text {
  body = response.lossy_text()
  explanation = body.trim().cut('\n').0.first_bytes(max_reason_bytes).trim()
  status = "the site answered {response.status}"
  if explanation.is_empty() { status } else { "{status}: {explanation}" }
}
