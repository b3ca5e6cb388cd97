// Tells the volunteer what a run sent, and what it left.
import printf
import ./ledger { Request }
import ./listings { AnimalId, Patch }
import ./records { Records }
import ./sync { Outcome, Stop }

pub fn text(outcome: Outcome, animals: Records) -> Text {
  sent = outcome.sent.map(((id, change)) => describe(id, :send(change), animals))
  left = outcome.left.map(((id, request)) => {
    line = describe(id, request, animals)
    if outcome.reasons.get(id) is some(reason) { "{line} - {reason}" } else { line }
  })

  var lines = section("Sent", sent) + section("Left for the next run", left)
  if outcome.stop is some(stop) { lines.push("Stopped early: {explain(stop)}") }

  // The sheet and the site both supply text, which mustn't control the terminal or forge a line.
  lines.map(line => printf.replace_control_chars(line) + "\n").join("")
}

fn section(title: Str, items: [Text]) -> List<Text> {
  heading = if items.is_empty() { "{title}: nothing" } else { "{title}: {items.size}" }
  [heading] + items.map(item => "  {item}")
}

fn describe(id: AnimalId, request: Request, animals: Records) -> Text {
  var animal = "{id}"
  if animals.get(id) is some(record) and not record.name.is_empty() {
    animal.add(" ({record.name})")
  }

  match request {
    :send(:create(_)) => "list {animal}"
    :send(:update(patch)) => "edit {animal}: {field_names(patch)}"
    :send(:withdraw) => "withdraw {animal}"
    :look_up => "check whether the last change to {animal} arrived"
  }
}

fn field_names(patch: Patch) -> Text {
  fields: [(Str, Bool)] = [
    ("name", patch.name is not none),
    ("species", patch.species is not none),
    ("breed", patch.breed is not none),
    ("sex", patch.sex is not none),
    ("age", patch.age is not none),
    ("description", patch.description is not none),
    ("foster", patch.in_foster is not none),
    ("photo", patch.photo_sha256 is not none),
  ]
  fields.filter(((_, is_changed)) => is_changed).map(((name, _)) => name).join(", ")
}

fn explain(stop: Stop) -> Text {
  match stop {
    :out_of_time(next_turn) => "the next request has to wait until {next_turn.round_up(1s)}"
    :site_unavailable(reason) => reason
    :folder_problem(message) => message
    :interrupted => "the run was interrupted"
  }
}
