import system { FakeLog, FakeStdout }

test "the circuit is drawn after each edit" {
  var stdout = FakeStdout.new()
  code = with Console = edit stdout, Log = FakeLog.new() { main() }
  expect code == 0
  expect stdout.out.utf8_lossy() == """
    Packed: 6 gates in 4 layers
      a -H-----CX----SWAP--H-----
      b -------CX----SWAP--CZ----
      c -X-----------------CZ----
    With a Z inserted before the CZ: 7 gates in 4 layers
      a -H-----CX----SWAP--H-----
      b -------CX----SWAP--CZ----
      c -X-----Z-----------CZ----
    With the SWAP replaced: 9 gates in 6 layers
      a -H-----CX----CX----CX----CX----H-----
      b -------CX----CX----CX----CX----CZ----
      c -X-----Z-----------------------CZ----
    With pairs canceled: 7 gates in 4 layers
      a -H-----CX----CX----H-----
      b -------CX----CX----CZ----
      c -X-----Z-----------CZ----
    The CZ and what it depends on: 6 gates in 4 layers
      a -H-----CX----CX----------
      b -------CX----CX----CZ----
      c -X-----Z-----------CZ----

    """
}
