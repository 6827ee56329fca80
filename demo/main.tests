import system { FakeLog, FakeStdout }

test "clicks come to affect the dashboard once the funnel is added" {
  var stdout = FakeStdout.new()
  code = with Console = edit stdout, Log = FakeLog.new() { main() }
  expect code == 0
  expect stdout.out.utf8_lossy().lines() == [
    "orders affects dashboard: orders -> sales -> revenue -> dashboard",
    "clicks doesn't affect dashboard",
    "Added sessions -> funnel, which is new",
    "Added funnel -> dashboard, which is new",
    "Added orders -> revenue, which was already implied",
    "clicks affects dashboard: clicks -> sessions -> funnel -> dashboard",
    "8 datasets, 8 feeds, 26 label entries",
  ]
}
