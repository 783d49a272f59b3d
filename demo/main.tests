import system { FakeLog, FakeStdout }

test "the demo shows two trees at work, and two refusals" {
  var stdout = FakeStdout.new()
  code = with Console = edit stdout, Log = FakeLog.new() { main() }
  expect code == 0
  expect stdout.out.utf8_lossy() == """
    Show(List(Pair(Int, Int))) by list
      Show(Pair(Int, Int)) by pair
        Show(Int) by integer
        Show(Int) (shared)
    [(1, 2)]

    Show(Folder) by folder
      Show(Pair(Int, List(Folder))) by pair
        Show(Int) by integer
        Show(List(Folder)) by list
          Show(Folder) (cycle)
    folder (1, [folder (2, []), folder (3, [])])

    no provider for Show(Socket): Show(List(Socket)) -> Show(Socket)
    Show(Pair(?x, ?y)) overlaps Show(Pair(?a, ?b)): both match Show(Pair(_, _)), and neither is more specific

    """
}
