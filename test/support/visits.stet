// Sets up the kinds of visit that the test machine makes, and lets a script step in at any command
// of one.
import io
import net
import ./built_server { add_build, maintainer, start, stop, upload }
import ./machine { id_of, shell }
import ./proxy { forward, with_limit }

// What the machine's folder has beforehand: nothing, an earlier suite, or one that a restore lost.
pub type Visit = first | behind | restored

// Starts the server, and runs `check` with the files in its suite.
pub fn with_visits<E>(check: fn([List<u8>]) fails E) {
  var server = start()
  add_build_with(["lost"])
  save(:restored)
  stop(server)
  io.remove_tree("data")

  server = start()
  add_build_with(["stays", "replaced"])
  save(:behind)
  for branch, file in ["", "short"] { _ = upload(maintainer(), file, [2 - branch]) }
  check(["stays", "", "short"].map(text => copy text.bytes))
  stop(server)
}

fn add_build_with(files: [Str]) {
  add_build(maintainer(), "v1")
  for branch, file in files { _ = upload(maintainer(), file, [branch]) }
}

fn save(visit: Visit) {
  folder = visit.name
  if shell("follow_suite && mkdir {folder} && mv suite suite.* {folder}").status != 0 {
    panic("a good call failed")
  }
}

// Puts the machine's folder as it is before this visit.
pub fn Visit.prepare(self) {
  machine.reset()
  if self is not :first { _ = shell("cp -a {@name}/* .") }
}

// Answers so that each visit takes two pages.
pub fn in_small_pages(request: Str) -> List<u8> { forward(with_limit(request, 2)) }

// One run of a program, such as the second of jq. Those in a pipeline start in no set order.
pub data Step { tool: Text, turn: Int }

// Bash hands this function each command that it can't find, which is all of them with this PATH.
const intercept = """
  command_not_found_handle() \{
    PATH=$real_path
    echo "$1" >> steps
    if [ "$1 $(grep -cx "$1" steps)" = "$step" ]; then instead "$@"; else "$@"; fi
  }
  : > steps
  real_path=$PATH PATH=/nowhere
  """

// Returns lines of Bash after which `instead` is run in place of this step, with the step in "$@".
pub fn Step.replaced_by(self, instead: Str) -> Text {
  "step='{@tool} {@turn}'\ninstead() \{ {instead}; }\n{intercept}\n"
}

// Returns the steps of a visit that nothing disturbs.
pub fn Visit.steps(self, port: net.Port) -> List<Step> {
  @prepare()
  if shell("step=none\n{intercept}\nfollow_suite", port).status != 0 { panic("a good call failed") }
  tools = io.read_text("steps").lines().map(tool => "{tool}")
  List.filled_by(tools.size, i => Step {
    tool: tools[i],
    turn: tools[..=i].count(it => it == tools[i]),
  })
}
