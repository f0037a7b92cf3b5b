// Who may do what, and what one branch can learn of another.
import tasks
import server/scenarios
import ./client {
  announce, checksum, expect_last_reply, scan, send, send_piece, sign_in, with_packet, with_server,
}

with scenarios

// ## Roles

test "nothing is run for a caller who hasn't signed in" {
  with_server(() => {
    expect_last_reply("stranger", "OPEN loan app:1", "ERR denied")
    expect_last_reply("guesser", "LOGIN token-of-nobody\nOPEN loan app:1", "ERR denied")
  })
}

test "each branch has its own packets, and an analyst has none" {
  with_server(() => {
    for account in ["north", "south", "ann"] { sign_in(account) }
    expect send("north", "OPEN loan app:4") == "OK"
    expect send("south", "OPEN loan app:2") == "OK"
    expect_last_reply("ann", "OPEN loan app:4", "ERR denied")
  })
}

test "analysts see only released packets, and other branches see none" {
  with_packet("app:2", () => {
    scan("d", "app:1 app:2")
    expect send("north", "FIT loan end DUPLEX d:2") == "OK 1"
    branch_requests = [
      "RUN loan d",
      "SHEETS loan",
      "RESCANS loan",
      "RELEASE loan",
      "FIT loan replace:1 NOTHING",
      "FIT loan replace:1 BACKS d:2",
      "FIT loan replace:1 FRONTS d:2",
      "PAGE loan e 1 blank 1 0",
      "PIECE loan d 1 0 1 0\n",
    ]
    for request in branch_requests {
      sign_in("ann")
      expect_last_reply("ann", request, "ERR denied")
    }

    sign_in("ann")
    expect send("ann", "RELEASES 0") == "OK 0"
    for request in ["MANIFEST 1", "FETCH 1 1 1"] { expect send("ann", request) == "ERR missing" }

    expect send("north", "RELEASE loan") == "OK"
    for request in ["RELEASES 0", "MANIFEST 1", "FETCH 1 1 1"] {
      sign_in("south")
      expect_last_reply("south", request, "ERR denied")
    }

    sign_in("south")
    for request in branch_requests { expect send("south", request) == "ERR missing" }
  })
}

// ## Privacy

type Step = open | announce | send_image | fit | take_out | release | list_run | sheets | rescans
type Branch = north | south

// Both branches use the same names for everything, but send different images.
fn take_step(branch: Branch, step: Step) -> Text {
  name = branch.name
  match step {
    :open => send(name, "OPEN loan app:2")
    :announce => [1, 2].map(page => announce(name, "loan d {page}", "app:{page}", name)).join(", ")
    :send_image => [1, 2].map(page => send_piece(name, "loan d {page}", 0, name)).join(", ")
    :fit => send(name, "FIT loan end DUPLEX d:2")
    :take_out => send(name, "FIT loan replace:1 NOTHING")
    :release => send(name, "RELEASE loan")
    :list_run => send(name, "RUN loan d")
    :sheets => send(name, "SHEETS loan")
    :rescans => send(name, "RESCANS loan")
  }
}

const steps_to_release: List<Step> = [:open, :announce, :send_image, :fit, :release]

fn replies_to_south(steps: [(Branch, Step)]) -> List<Text> {
  var replies = List<Text>()
  with_server(() => {
    for branch in Branch.all { sign_in(branch.name) }
    for (branch, step) in steps {
      reply = take_step(branch, step)
      if branch is :south { replies.push(reply) }
    }
  })

  replies
}

fn expect_no_sign_of_north(steps: [(Branch, Step)]) {
  expect replies_to_south(steps)
    == replies_to_south(steps.filter(((branch, _)) => branch is :south))
}

test "a branch gets the same replies however far another has got with its own packet" {
  north = steps_to_release.first_items(each(1..=5)).map(step => (Branch.north, step))
  south = steps_to_release.flat_map(step => [step, :list_run, :sheets, :rescans])
  expect_no_sign_of_north(north + south.map(step => (Branch.south, step)))
}

test "a branch gets the same replies whatever another does between its requests" (
  steps: List<(Branch, Step)>,
) {
  opening = steps_to_release.first_items(steps.size % 5)
    .flat_map(step => [(Branch.north, step), (Branch.south, step)])
  expect_no_sign_of_north(opening + steps.first_items(20))
}

test "when two branches release at once, an analyst gets each one's own pages" {
  with_server(() => {
    for account in ["north", "south", "ann"] { sign_in(account) }
    for branch in Branch.all {
      for step in steps_to_release.first_items(4) { _ = take_step(branch, step) }
    }

    replies = simulate(only: [], () => tasks.map(Branch.all, branch => take_step(branch, :release)))
    expect replies == ["OK", "OK"]

    listed = send("ann", "RELEASES 0")
    expect listed is "OK 2\n1 north loan\n2 south loan" | "OK 2\n1 south loan\n2 north loan"
    for name in ["north", "south"] {
      number = if listed.contains("1 {name}") { 1 } else { 2 }
      expect send("ann", "FETCH {number} 1 2") == "OK 5 {checksum(name)}\n{name}"
    }
  })
}
