// Derives keys while a program is waiting to write to a pipe that's passed over. Opening the pipe,
// even to read nothing, would wake the writer and lose its data.
import actionkeys { Action, ActionKey, Files, Workspace }
import exec
import file_details
import grants
import io
import tasks
import ./checks { check }
import ./deep_links

const expected_key = "799869c0ac24d1db8d67080bc526b0568e4ccd1a8e5d9bf14dd827ad483b791e"

fn main() {
  io.with_temp_folder(root => {
    io.make_folders("{root}/out")
    io.save("{root}/m.c", "main")
    file_details.make_pipe("{root}/out/p", 0o644)
    file_details.make_symlink("out/p", "{root}/m.o")
    key = key_while_writing(root, outputs: ["out", "m.o"])
    check(key.description.inputs.map(input => input.path) == ["m.c"], "the inputs are wrong")
    check("{key}" == expected_key, "the key is wrong")

    // These lead there through another link, and some leave no room in their paths for a name.
    links = [0, 1, 2, 300].map(room => deep_links.make(root, "m.o", room))
    _ = key_while_writing(root, outputs: links + ["out", "m.o"])
  })
}

// Derives the key of the whole workspace, and checks that out/p still gives what was written to it.
fn key_while_writing(root: Path, outputs: [Text]) -> ActionKey {
  pipe = exec.path_argument("{root}/out/p")
  :started(writer) = exec.start(exec.any_command(["sh", "-c", `echo hi > "$0"`, pipe]))
    else panic("the writer didn't start")

  // Nothing tells us when the writer has begun to wait. If it's late, the check passes anyway.
  _ = tasks.sleep(300ms)
  action = Action.new(["cc"], "gcc", outputs: outputs, folders: ["."])
  key = with Files = Workspace.new(grants.readable(root)) { actionkeys.derive(action).key }

  written = exec.output(exec.any_command(["cat", pipe]), timeout: 10s) catch _ { "" }
  check(written.trim() == "hi", "what was being written to the pipe is lost")
  check(exec.wait_for_end(writer) == :exited(0), "the writer failed")
  key
}
