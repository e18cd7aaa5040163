import system { FakeLog, FakeStdout }

test "Ann's messages reach her until her old name has gone quiet" {
  var stdout = FakeStdout.new()
  with Console = edit stdout, Log = FakeLog.new() { main() }
  expect stdout.out.utf8_lossy().lines() == [
    "2027-01-01  user-1 is @ann",
    "2027-04-11  user-1 is now @annie, and @ann rests until 2027-04-28",
    "2027-04-12  user-1 is now @dr_ann, and @annie rests until 2027-04-19",
    "2027-04-13  user-1 can't become @prof_ann: you have too many names resting, until 2027-04-19T02:24:00.000Z",
    "2027-04-16  user-2 can't have @Ann: that name is resting until 2027-04-28T00:00:00.000Z",
    "2027-04-26  a message for @ann is forwarded to @dr_ann, and the name rests until 2027-05-10",
    "2027-04-26  a message for @annie bounces",
    "2027-05-10  user-2 is @Ann",
    "2027-05-11  a message for @ann goes to user-2",
  ]
}
