import system { FakeLog, FakeStdout }

test "the pot goes from a possible match to a certain one" {
  var stdout = FakeStdout.new()
  code = with Console = edit stdout, Log = FakeLog.new() { main() }
  expect code == 0
  expect stdout.out.utf8_lossy() == """
    Which objects are Attic clay, from 500 BC or earlier?
      cup: certain
      pot: possible, depending on region and material and date
    The lab finds that the pot is clay.
      cup: certain
      pot: possible, depending on region and date
    A dealer says that it's from Crete.
      refused: field region of record pot would have no options left
    Its glaze rules out Corinth.
      cup: certain
      pot: possible, depending on date
    Its style began in 530 BC, and its tomb was sealed in 500 BC.
      cup: certain
      pot: certain
    Its label reads: 530 to 500 BC.

    """
}
