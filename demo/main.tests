import system { FakeLog, FakeStdout }

test "the demo prints the board after each change" {
  var stdout = FakeStdout.new()
  code = with Console = edit stdout, Log = FakeLog.new() { main() }
  expect code == 0
  expect stdout.out.utf8_lossy() == """
    A new board
      todo    [crash, login, search, export, themes]
      doing   []
      done    [setup]
    Two cards start, in the order that they had
      todo    [search, export, themes]
      doing   [crash, login]
      done    [setup]
    Refused: doing would hold 3, and its maximum is 2
    One starts as another finishes
      todo    [export, themes]
      doing   [login, search]
      done    [setup, crash]
    The backlog is reordered and split
      todo    [themes]
      doing   [login, search]
      done    [setup, crash]
      someday [export]
    Shipped setup and crash
      todo    [themes, export]
      doing   [login, search]
    export is in todo
    Not yet: doing would hold 3, and its maximum is 2; review would hold 0, and its minimum is 1
    login: doing -> review
    outage: new -> doing
    An urgent card starts as another goes to review
      todo    [themes, export]
      doing   [outage, search]
      review  [login]

    """
}
