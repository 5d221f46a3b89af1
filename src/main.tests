// These tests run the real main on a simulated network and clock, so a wait takes no time and a
// race can be repeated.
import tasks
import server/scenarios { checkpoint, close, send_sigterm, wait, write_bytes }

fn with_server(scenario: fn()) {
  scenarios.run(main, settings: ["--listen", "127.0.0.1:8090", "--seed", "1"], scenario)
}

// Sends text on the named connection, which stays open, and returns what arrives within a second.
fn send(connection: Str, text: Str) -> Text {
  write_bytes(connection, text, 1s).bytes().utf8_lossy()
}

fn join(player: Str) {
  expect send(player, "{player}\n").contains("Hello, {player}.")
}

test "a name has to be plain and free, and leaving frees it" with scenarios {
  with_server(() => {
    join("ann")
    expect send("other", "a b\n").ends_with("starts with a letter. What's your name?\n")
    expect send("other", "ANN\r\n") == "Someone here has that name. What else can we call you?\n"
    close("ann")
    join("bob")
    expect send("other", "Ann\r\n").starts_with("Hello, ann.")
    expect send("other", "who\n") == "At work: ann, bob.\n"
  })
}

test "players hear each other, and who comes and goes" with scenarios {
  with_server(() => {
    join("ann")
    join("bob")
    expect send("bob", " Say  The REDS are flat \n") == "<bob> The REDS are flat\n"
    expect send("bob", "say hi\r<ann> I quit\n")
      == "That line has characters that can't be shown.\n"
    close("bob")
    expect send("ann", "") == "* bob comes in.\n<bob> The REDS are flat\n* bob leaves.\n"
  })
}

test "a player who stops reading holds up nobody" with scenarios {
  with_server(() => {
    join("deaf")
    join("ann")
    message = "chatter ".repeat(40).trim()
    for _ in 0..40 {
      expect send("ann", "say {message}\n".repeat(20)) == "<ann> {message}\n".repeat(20)
    }

    expect send("deaf", "").contains("* You missed ")
  })
}

test "only one of those who ask for a name at once gets it" with scenarios {
  with_server(() => {
    replies = simulate(only: [], () => tasks.map_index(3, i => send("client-{i}", "ann\n")))
    expect replies.count(reply => reply.contains("Hello, ann.")) == 1
  })
}

test "the hopper fills by itself, and players hear when it spills" with scenarios {
  with_server(() => {
    join("ann")
    expect send("ann", "look\n").contains("100/200  out > NOWHERE")
    wait(20s)
    expect send("ann", "") == "* The hopper is full, and fresh beads are spilling into the scrap.\n"
    expect send("ann", "look\n").contains(" = 200 in the works + ")
  })
}

test "a mistake doesn't end the visit, and quit does" with scenarios {
  with_server(() => {
    join("ann")
    expect send("ann", "\ndance\n").starts_with("That isn't a command.")
    reply = write_bytes("ann", "quit\n", 1s)
    expect reply.bytes() == "Goodbye.\n" and reply.is_closed()
  })
}

test "an endless line ends only its own connection" with scenarios {
  with_server(() => {
    join("ann")
    reply = write_bytes("ann", "x".repeat(1000), 1s)
    expect reply.bytes() == "That line is too long. Goodbye.\n" and reply.is_closed()
    join("bob")
    expect send("bob", "who\n") == "At work: bob.\n"
  })
}

test "a shutdown says goodbye, and doesn't wait for an idle player" with scenarios {
  with_server(() => {
    join("ann")
    since = checkpoint()
    send_sigterm()
    expect since.exit_codes() == [0]
    elapsed_ms = checkpoint().at - since.at
    expect elapsed_ms < 3000
    expect send("ann", "") == "The works are closing. Goodbye.\n"
  })
}
