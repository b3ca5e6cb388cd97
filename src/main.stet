// shelter-sync FOLDER --limit N --per TIME [--max-wait TIME]
//
// Sends the listing site what has changed in a shelter's records since the last run. LISTING_URL
// says where the site's API is, and LISTING_TOKEN is the shelter's token.
import cli
import io
import sockets
import system
import web
import ./folder
import ./pacing
import ./report
import ./site { HttpSite, ListingSite }
import ./sync

// Sends the changes in FOLDER/animals.csv to the listing site at LISTING_URL, with LISTING_TOKEN.
data Options {
  shelter: cli.File,
  limit: pacing.RequestCount,  // the site allows N requests
  per: pacing.Period,          // in any period of this length, such as 1m or 24h
  max_wait: Duration = 30m,    // the most time to spend waiting, before leaving the rest
}

Options is cli.Cli {
  shelter as "FOLDER"
  limit as "--limit N"
  per as "--per TIME"
  max_wait as "--max-wait TIME"
}

const time_to_stop = 5s  // After Ctrl-C, this is for saving the state.

const exit_in_sync = 0
const exit_unfinished = 1
const exit_not_started = 2
const exit_report_lost = 3

// The site is only reached, and the state only written, by way of `push`, which has the rules.
claim never uses network except [ListingSite]
claim never uses ListingSite except [sync.push]
claim never uses files except [files.read, folder.lock, folder.save_state]
claim never uses folder.save_state except [sync.push]

// There's one push, from the state that was loaded once the folder was locked.
claim before folder.load_state(_, _) { folder.lock returned _ }

claim before sync.push(_, tonight, state, _, _) {
  sync.push never called
    and last folder.read_tonight returned read
    and identical(read, tonight)
    and last folder.load_state returned loaded
    and identical(loaded, state)
}

// It only fails before it has sent anything.
fn run(options: Options) -> u8 {
  claim if fails { sync.push never called }
  claim before sync.push(_, _, _, limit, _) {
    limit.requests == options.limit and limit.per == options.per
  }

  claim if succeeds and result == exit_in_sync {
    last sync.push returned outcome and outcome.left.is_empty()
  }

  api = web.from_env(url: "LISTING_URL", bearer: "LISTING_TOKEN")
  site_url = Env.get("LISTING_URL") else panic("the client was made from this setting")
  path = options.shelter.path()
  tonight = folder.read_tonight(path)
  _lock = folder.lock(path)
  state = folder.load_state(path, site_url.trim_suffix("/"))

  limit = pacing.Limit { requests: options.limit, per: options.per }
  (outcome, signal) = with ListingSite = HttpSite(api) {
    sockets.until_signal([:int, :term, :hup], time_to_stop, () => {
      sync.push(path, tonight, state, limit, options.max_wait)
    })
  }

  io.write_stdout(report.text(outcome, tonight.records)) catch e {
    return io.report(exit_report_lost, "shelter-sync: the report was lost: {e}")
  }

  if signal is some(received) { Signals.exit_with_signal(received) }
  if outcome.left.is_empty() and outcome.stop is none { exit_in_sync } else { exit_unfinished }
}

fn main() -> u8 {
  options = cli.read<Options>("shelter-sync") catch e { return cli.report(e) }
  run(options) catch e {
    message: LogLine = match e {
      folder.Problem(problem) => system.unquoted_line(problem.message)
      else => "{e}"
    }

    io.report(exit_not_started, "shelter-sync: nothing was sent: {message}")
  }
}
