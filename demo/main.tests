import system { FakeLog, FakeStdout }

test "the demo lists five events in three languages" {
  var stdout = FakeStdout.new()
  code = with Console = edit stdout, Log = FakeLog.new() { main() }
  expect code == 0
  expect stdout.out.utf8_lossy().lines() == [
    "Festival: March 3–5",
    "Exhibition: March 3, 2027 – March 5, 2028",
    "Concert: March 3, 7:00–9:30 PM",
    "Lecture: March 3, 7–9 PM",
    "Play: March 3–5, 10, and 12",
    "Festival: 3.–5. März",
    "Exhibition: 3. März 2027 – 5. März 2028",
    "Concert: 3. März, 19:00–21:30 Uhr",
    "Lecture: 3. März, 19–21 Uhr",
    "Play: 3.–5., 10. und 12. März",
    "Festival: 3月3日～5日",
    "Exhibition: 2027年3月3日～2028年3月5日",
    "Concert: 3月3日 19:00～21:30",
    "Lecture: 3月3日 19時～21時",
    "Play: 3月3日～5日、10日、12日",
  ]
}
