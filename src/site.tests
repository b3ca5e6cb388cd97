const rex = Listing { name: "Rex", species: "dog", photo_sha256: "aa" }

with Http = web.FakeHttp {},
  ListingSite = HttpSite(web.Client { site: web.site("https://pets.example/v1") })

test "each call is one request, and a photo goes with its listing" {
  Http.replies = [web.reply(201), web.reply(200), web.reply(204)]
  expect ListingSite.create("A1", rex, copy "jpeg".bytes) == :done
  expect ListingSite.update("A1", Patch { age: "3" }, none) == :done
  expect ListingSite.withdraw("..") == :done
  expect Http.sent.map(sent => "{sent.method} {sent.url} {sent.body.utf8_lossy()}") == [
    `PUT https://pets.example/v1/listings/A1 {"name":"Rex","species":"dog","breed":"","sex":"",`
      + `"age":"","description":"","in_foster":false,"photo_sha256":"aa","photo_data":"anBlZw=="}`,
    `PATCH https://pets.example/v1/listings/A1 {"age":"3"}`,
    "DELETE https://pets.example/v1/listings/~~2e2e ",
  ]
}

test "a lookup finds a listing or none, and doesn't guess at anything else" {
  Http.replies = [web.reply(200, json.encode(rex)), web.reply(404), web.reply(200, "<html>")]
  expect ListingSite.look_up("A1") == :listed(rex)
  expect ListingSite.look_up("A1") == :not_listed
  expect ListingSite.look_up("A1") is :failed(:unconfirmed(_))
}

test "a lookup may bring back a large photo" {
  photo_data = "A".repeat(17_000_000)  // The client's default limit is 16 MiB.
  fields = json.encode(rex).trim_suffix("}")
  Http.replies = [web.reply(200, fields + `,"photo_data":"` + photo_data + `"}`)]
  expect ListingSite.look_up("A1") == :listed(rex)
}

fn setback_after(take reply: web.SendResult) -> Setback? {
  Http.replies = [reply]
  if ListingSite.create("A1", rex, none) is :failed(setback) { setback } else { none }
}

test "a throttle's delay is obeyed in full, in seconds or as a date" {
  status: u16 = each(429, 503)
  expect setback_after(web.reply(status, headers: [("retry-after", "172800")])) == :throttled(48h)
  dated: [(Str, Str)] = [
    ("date", "Sun, 06 Nov 1994 08:00:00 GMT"),
    ("retry-after", "Sun, 06 Nov 1994 08:05:00 GMT"),
  ]
  expect setback_after(web.reply(status, headers: dated)) == :throttled(5m)
  expect setback_after(web.reply(429)) == :throttled(none)
}

test "a 429 is a throttle even if the rest of the reply is cut off" {
  expect setback_after(:truncated(429, :bad_headers)) == :throttled(none)
  expect setback_after(:canceled(429)) == :throttled(none)
  expect setback_after(:truncated(503, :bad_headers)) is some(:unconfirmed(_))
}

test "a create is in doubt unless the site says what became of it" {
  expect setback_after(web.reply(each(202, 303, 500, 503, 504))) is some(:unconfirmed(_))
  expect setback_after(:timed_out) is some(:unconfirmed(_))
}

test "a refusal is told from a site that can't be used at all" {
  expect setback_after(web.reply(422, "no age\nmore")) == :refused("the site answered 422: no age")
  expect setback_after(web.reply(404)) == :refused("the site answered 404")
  expect setback_after(web.reply(each(301, 401))) is some(:unavailable(_))
  expect setback_after(:not_sent(:timed_out)) is some(:unavailable(_))
}
