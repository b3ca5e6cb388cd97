#!/usr/bin/env python3
"""Runs the built program, in real time, against a local site that throttles now and then."""
import base64
import hashlib
import http.server
import json
import os
import pathlib
import subprocess
import threading
import time

ANIMALS = int(os.environ.get("ANIMALS", 500))
LIMIT = 100  # requests in any second

listings, arrivals, throttled_at = {}, [], []


class Site(http.server.BaseHTTPRequestHandler):
    def handle_change(self):
        arrivals.append(time.monotonic())
        body = self.rfile.read(int(self.headers.get("content-length", 0)))
        animal = self.path.removeprefix("/listings/")
        if len(arrivals) % 250 == 0:
            throttled_at.append(time.monotonic())
            self.send_response(429)
            self.send_header("retry-after", "2")
        else:
            if self.command == "DELETE":
                del listings[animal]
            else:
                fields = json.loads(body)
                if "photo_data" in fields:
                    photo = base64.b64decode(fields.pop("photo_data"))
                    assert hashlib.sha256(photo).hexdigest() == fields["photo_sha256"]
                listings.setdefault(animal, {}).update(fields)
            self.send_response(204)
        self.end_headers()

    do_PUT = do_PATCH = do_DELETE = handle_change

    def log_message(self, *_):
        pass


def sync(status_of):
    rows = [f"A{n},{status_of(n)},Zoë,cat,,,,{'Very calm. ' * 40},{n}.jpg" for n in range(ANIMALS)]
    header = "id,status,name,species,breed,sex,age,description,photo"
    pathlib.Path("shelter/animals.csv").write_text("\n".join([header, *rows]), encoding="utf-8")
    settings = {"LISTING_URL": os.environ["URL"], "LISTING_TOKEN": "placeholder-token"}
    command = [os.environ["PROGRAM"], "shelter", "--limit", str(LIMIT), "--per", "1s"]
    return subprocess.check_output(command, env=os.environ | settings, text=True, timeout=300)


photos = pathlib.Path("shelter/photos")
photos.mkdir(parents=True)
for n in range(ANIMALS):
    (photos / f"{n}.jpg").write_bytes(os.urandom(20_000))

server = http.server.HTTPServer(("127.0.0.1", int(os.environ["PORT"])), Site)
threading.Thread(target=server.serve_forever, daemon=True).start()

assert sync(lambda n: "available").startswith(f"Sent: {ANIMALS}\n")
assert sync(lambda n: "available").startswith("Sent: nothing\n")

large_photo = os.urandom(20_000_000)
(photos / "1.jpg").write_bytes(large_photo)
assert "  edit A1 (Zoë): photo\n" in sync(lambda n: "available" if n % 10 else "hold")
assert listings["A1"]["photo_sha256"] == hashlib.sha256(large_photo).hexdigest()
assert set(listings) == {f"A{n}" for n in range(ANIMALS) if n % 10}

withdrawals = ANIMALS - len(listings)
assert len(arrivals) == ANIMALS + withdrawals + 1 + len(throttled_at)
assert all(later - earlier > 1 for earlier, later in zip(arrivals, arrivals[LIMIT:]))
assert not any(start < at < start + 2 for start in throttled_at for at in arrivals)
