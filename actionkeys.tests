// What the tests of the encoding and the decoder share.

with actionkeys

fn size(n: u8) -> List<u8> { [0, 0, 0, 0, 0, 0, 0, n] }

fn sample_description() -> Description {
  Files.write("a.c", "abc")
  env = [Variable { name: "TZ", value: "é" }]
  var action = Action.new(["cc", ""], "gcc", inputs: ["a.c"], env: env, outputs: ["a.o"])
  action.allow_undeclared("HOME", "/home/ann")
  describe(action)
}
