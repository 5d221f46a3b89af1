// Signing in and quitting, and the limits on long lines and on silence.
import tasks
import server/scenarios { close, wait, write_bytes }
import ./helpers { join, send, with_ann_on_slow_server, with_server }

test "a name has to be plain and free, and leaving frees it" with scenarios {
  with_server(() => {
    join("ann")
    expect send("other", "a b\n").ends_with("starts with a letter. What's your name?\n")
    expect send("other", "ANN\r\n") == "Someone here has that name. What else can we call you?\n"
    close("ann")
    join("bob")
    expect send("other", "Ann\r\n").starts_with("Hello, ann.")
    expect send("other", "who\n") == "At work: ann, bob.\n"
  })
}

test "only one of those who ask for a name at once gets it" with scenarios {
  with_server(() => {
    replies = simulate(only: [], () => tasks.map_index(3, i => send("client-{i}", "ann\n")))
    expect replies.count(reply => reply.contains("Hello, ann.")) == 1
  })
}

test "a mistake doesn't end the visit, and quit does" with scenarios {
  with_server(() => {
    join("ann")
    expect send("ann", "\ndance\n").starts_with("That isn't a command.")
    reply = write_bytes("ann", "quit\n", 1s)
    expect reply.bytes() == "Goodbye.\n" and reply.is_closed()
  })
}

test "an endless line ends only its own connection" with scenarios {
  with_server(() => {
    join("ann")
    reply = write_bytes("ann", "x".repeat(1000), 1s)
    expect reply.bytes() == "That line is too long. Goodbye.\n" and reply.is_closed()
    join("bob")
    expect send("bob", "who\n") == "At work: bob.\n"
  })
}

test "a line may have 400 bytes, and no more" with scenarios {
  with_server(() => {
    join("ann")
    message = "x".repeat(400 - "say ".size)
    expect send("ann", "say {message}\n") == "<ann> {message}\n"
    expect send("ann", "say {message}x\n") == "That line is too long. Goodbye.\n"
  })
}

test "a newcomer has a minute to give a name" with scenarios {
  with_server(() => {
    expect send("shy", "").starts_with("Welcome")
    wait(55s)
    expect send("shy", "") == ""
    wait(5s)
    expect send("shy", "") == "You took too long. Goodbye.\n"
  })
}

test "half a name holds a place for only a minute" with scenarios {
  with_server(() => {
    expect send("shy", "an").starts_with("Welcome")
    wait(55s)
    expect send("shy", "") == ""
    wait(5s)
    reply = write_bytes("shy", "", 1s)
    expect reply.bytes() == "You took too long. Goodbye.\n" and reply.is_closed()
  })
}

test "a name may come in pieces, and then a line may take over a minute" with scenarios {
  with_server(() => {
    _ = send("ann", "an")
    wait(30s)
    expect send("ann", "n\n").starts_with("Hello, ann.")
    _ = send("ann", "wh")
    wait(90s)
    expect send("ann", "o\n").lines().last() == "At work: ann."
  })
}

// Things that a caller can send, which may or may not add up to a name.
table Piece  | text: Str {
  letters    | "bo"
  web_verb   | "GET"
  half_end   | "\r"
  line_end   | "\n"
  bad_name   | "no good\n"
  taken_name | "ann\n"
  run_on     | "bob\nwh"
}

type Pause = Int where 0 <= it <= 55  // in seconds

test "whatever a caller has sent, silence ends it after a minute, unless they have a name" (
  pieces: [(Pause, Piece); 3],
) with scenarios {
  with_ann_on_slow_server(() => {
    var typed = "", heard = send("caller", "")
    for (pause, piece) in pieces {
      wait(1s * pause)
      typed.add(piece.text)
      heard.add(send("caller", piece.text))
    }

    expect not heard.contains("Goodbye.")
    is_named = heard.contains("Hello, ")
    wait(if is_named { 290s } else { 55s })
    expect not send("caller", "").contains("Goodbye.")

    wait(if is_named { 10s } else { 5s })
    is_watching = is_named and typed.ends_with("\n")
    expect send("caller", "").ends_with("You took too long. Goodbye.\n") == not is_watching
  })
}

test "a player may watch for good, but has five minutes to finish a line" with scenarios {
  with_server(() => {
    join("ann")
    join("slow")
    _ = send("slow", "loo")
    wait(290s)
    expect send("ann", "who\n").ends_with("At work: ann, slow.\n")
    wait(15s)
    expect send("slow", "").ends_with("You took too long. Goodbye.\n")
    wait(10m)
    expect send("ann", "who\n").ends_with("At work: ann.\n")
  })
}

test "a player who reads nothing for a minute is let go, and the works run on" with scenarios {
  with_server(() => {
    join("ann")
    join("deaf")
    _ = write_bytes("deaf", "help\n".repeat(200), 0s)
    wait(50s)
    expect send("ann", "who\n").ends_with("At work: ann, deaf.\n")
    wait(15s)
    expect send("ann", "who\n").ends_with("* deaf leaves.\nAt work: ann.\n")
    expect send("ann", "look\n").starts_with("Delivery 1 pours for 53")
  })
}
