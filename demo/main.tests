import system { FakeDisk, FakeEnv, FakeLog, FakeStdout }
import unix

with Fs, Disk, FileInfo, FileControl = FakeDisk.new()
with Env = FakeEnv { vars: Map.of_pairs([("HOME", "/home/ann")]) }
with Process = unix.FakeProcess.new()

// These keys were also worked out from the format by a separate program, with another SHA-256.
test "the demo hits, misses and escapes" {
  var stdout = FakeStdout.new()
  code = with Console = edit stdout, Log = FakeLog.new() { main() }
  expect code == 0
  expect stdout.out.utf8_lossy() == """
    The first build
      key 33166728549c5c0f81b94827a88829efddcbeea7db7415d1e9db35f280ba31d2
      run with LANG, and store in the shared cache
    The inputs in another order
      key 33166728549c5c0f81b94827a88829efddcbeea7db7415d1e9db35f280ba31d2
      hit
    After the header is edited
      key 4048f0bf141d75126b03009afb2457ce77bd40464e85d6c046d3d8520efea810
      miss, because the input hello.h was changed
      run with LANG, and store in the shared cache
    With an old compiler that insists on reading HOME
      key unsound-de92086c7a010ee83ab3bcb81ce7203db0b649fff2fa747114aaeffc1794bc8e
      miss, because the escape of HOME was added
      run with LANG and HOME, and store in the local cache

    """
}
