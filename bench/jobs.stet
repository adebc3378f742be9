// Measures what naming jobs costs and saves. The argument is about how many MiB to load.

import ../workloads/desks { Team }

const bytes_per_security = 217

fn measure(security_count: Size, team: Team) {
  var heap = desks.load(security_count)
  start = Clock.monotonic()
  team.rehearse(edit heap)
  rehearsed = Clock.monotonic()
  var snapshot = heap.arrange()
  arranged = Clock.monotonic()
  Console.print("{team}")
  Console.print(
    "  rehearse {(rehearsed - start).ms()} ms, arrange {(arranged - rehearsed).ms()} ms, "
      + "{team.work(edit snapshot).with_commas()} pages copied"
  )
}

fn main() -> u8 {
  if Env.args() is [arg] and arg.to_int() is some(mebibytes) and 1 <= mebibytes <= 12_000 {
    count = (mebibytes << 20) / bytes_per_security
    for has_names in [false, true] {
      measure(count, Team { desks: 1, workers: 30, has_month_end: true, has_names })
      measure(count, Team { desks: 30, workers: 30, has_names })
      measure(count, Team { desks: 1000, workers: 1000, has_names })
    }

    return 0
  }

  Log.line("usage: jobs MEBIBYTES, from 1 to 12000")
  2
}
