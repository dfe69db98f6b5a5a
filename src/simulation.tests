import system { FakeDisk }

with Fs, Disk, FileInfo, FileControl = FakeDisk.new()

const layout = Layout { width: 8, spare: 2, placement: :near_home }
const day = Workload { records: 2000, commits: 120, updates: 6, inserts: 1, storm: 500, seed: 0 }

test "homes keep scans short, and moves keep them shorter" {
  workload = Workload { ..day, seed: each(1..4) }
  first_free = run(workload, layout, 8, :first_free)
  no_moves = run(workload, layout, 8, :no_moves)
  near_home = run(workload, layout, 8, :near_home)

  // The baseline starts out at least as well placed, and reads the same pages.
  expect first_free.scans[0].1.distance <= near_home.scans[0].1.distance
  expect first_free.last_scan().pages == near_home.last_scan().pages

  // The average step stays within a neighborhood, where the baseline's crosses several.
  one_neighborhood_a_step = near_home.last_scan().pages * layout.width
  expect near_home.last_scan().distance < one_neighborhood_a_step
  expect first_free.last_scan().distance > 5 * one_neighborhood_a_step
  expect near_home.last_scan().distance < no_moves.last_scan().distance
  expect near_home.strays < no_moves.strays
  expect no_moves.writes < near_home.writes <= no_moves.writes + 8 * workload.commits
}

test "a scan is measured at the start, at the end and between" {
  for (commits, expected) in [(0, "[0]"), (2, "[0, 1, 2]"), (10, "[0, 3, 6, 9, 10]")] {
    outcome = run(Workload { ..day, records: 1, commits }, layout, 8, :near_home)
    expect "{outcome.scans.map(scan => scan.0)}" == expected
  }
}
