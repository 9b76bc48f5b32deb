// A model of a server that has under k readings, so that each request has one exact reply. It works
// on the lines' text, and shares no code with the server.

// `kept` has every reading of one region, each with its station.
pub fn exact_reply(edit kept: List<(Text, Int)>, request: Str) -> Text {
  match request.words().list() {
    ["add", station, first, second] => {
      for word in [first, second] {
        kept.push((station, word.to_int() else panic("not a number")))
      }

      "ok {kept.count(((name, _)) => name == station)}\n"
    }
    ["drop", station] => {
      had = kept.count(((name, _)) => name == station)
      kept.retain(((name, _)) => name != station)
      if had > 0 { "dropped {had}\n" } else { "error unknown\n" }
    }
    ["move", from, to] => {
      had = kept.count(((name, _)) => name == from)
      for edit entry in kept {
        if entry.0 == from { entry.0 = to }
      }

      total = kept.count(((name, _)) => name == to)
      if had > 0 { "moved {had} total {total}\n" } else { "error unknown\n" }
    }
    ["stations"] => {
      names = kept.map(((name, _)) => name).sorted()
      tallies = names.chunks_by(name => name).map(run => " {run[0]}:{run.size}")
      "stations {tallies.size}{tallies.join("")}\n"
    }
    [command, target, ..] => {
      matching = kept.filter(((name, _)) => name.starts_with(target))
      exact_answer(
        matching.map(((_, reading)) => reading).sorted(),
        command,
        request.words().get(2),
      )
    }
    else => panic("no client sends that")
  }
}

fn exact_answer(sorted: [Int], command: Str, argument: Str?) -> Text {
  if sorted.is_empty() { return "error unknown\n" }
  terms = "within 0 total {sorted.size}\n"
  match (command, argument) {
    ("rank", some(word)) => {
      value = word.to_int() else panic("not a number")
      "rank {sorted.count(reading => reading <= value)} {terms}"
    }
    ("quantile", some("0.5")) => "quantile {sorted[(sorted.size - 1) / 2]} {terms}"
    ("digest", none) => {
      runs = sorted.chunks_by(reading => reading).map(run => " {run[0]}-{run[0]}:{run.size}")
      "digest total {sorted.size} nodes{runs.join("")}\n"
    }
    else => panic("no client sends that")
  }
}
