// Counts the pages that teams copy on a million securities, with and without names for their jobs.

import ../workloads/desks { Team }

fn check(team: Team, bytes: Int, copies: Int) {
  var heap = desks.load(1_000_000)
  team.rehearse(edit heap)
  var snapshot = heap.arrange()
  found = (snapshot.bytes(), team.work(edit snapshot))
  if found != (bytes, copies) { panic("{team} got {found}, and not {(bytes, copies)}") }
}

fn main() {
  daily = Team { desks: 1, workers: 30, has_month_end: true, has_names: true }
  check(daily, bytes: 216_803_328, copies: 4710)
  check(Team { ..daily, has_names: false }, bytes: 216_803_328, copies: 309_390)

  bytes = 216_802_304
  check(Team { desks: 30, workers: 30, has_names: true }, bytes, copies: 186)
  check(Team { desks: 30, workers: 30, has_names: false }, bytes, copies: 4710)
  check(Team { desks: 1000, workers: 1000, has_names: true }, bytes, copies: 1125)
  check(Team { desks: 1000, workers: 1000, has_names: false }, bytes, copies: 20_000)
}
