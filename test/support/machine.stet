// Runs README.md's test machine just as it's printed, in the script's folder.
import codec
import exec
import io
import net
import settings
import sha256
import ./built_server { token }
import ./proxy { server_port }

pub const readme: [u8] = embed "../../README.md"

// Returns the function, without the lines after it that call it.
fn definition() -> Text {
  block = readme.cut_bytes("```bash\n").1 else panic("README.md has no test machine")
  block.cut_bytes("\nfollow_suite\n").0.utf8_lossy()
}

// Returns false, and has the script reported as skipped, if the machine's tools are missing.
pub fn can_run() -> Bool {
  if shell("type curl jq flock").status == 0 { return true }
  skip_file = settings.path("SKIP_FILE") else panic("SKIP_FILE isn't set")
  io.save(skip_file, "README.md's test machine needs curl, jq and flock")
  false
}

pub data Outcome { status: Int, output: Text }

// Runs lines of Bash that may call `follow_suite`. It asks the server, unless it's given a port.
pub fn shell(lines: Str, port: net.Port? = none) -> Outcome {
  options = exec.Start {
    env: [
      exec.Variable { name: "TOKEN", value: token },
      exec.Variable { name: "PORT", value: "{(port else server_port()).number()}" },
    ],
    group: :tree(5s),  // What a killed call started takes a moment to end.
  }

  ran = exec.run(exec.any_program("bash", ["-c", "{definition()}\n{lines}"]), options, timeout: 1m)
  Outcome { status: ran.code(), output: ran.unchecked_output.utf8_lossy() }
}

// Removes all that the machine has saved.
pub fn reset() { _ = shell("rm -rf suite suite.*") }

pub fn id_of(file: [u8]) -> Text { codec.hex(sha256.sha256(file)) }

// Whether the machine's folder has just these files, each under its id.
pub fn holds_just(files: [List<u8>]) -> Bool {
  io.exists("suite")
    and io.list_names("suite").sorted() == files.map(file => id_of(file)).sorted()
    and files.all(file => io.read("suite/{id_of(file)}") == file)
}

// Panics unless a call that nothing disturbs returns 0 and leaves just these files.
pub fn check_good_call(files: [List<u8>], after: Str) {
  if shell("follow_suite").status != 0 { panic("a good call failed after {after}") }
  if not holds_just(files) { panic("a good call left the wrong files after {after}") }
}
