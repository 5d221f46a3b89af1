// Starting and stopping the server. What players see is tested in scenes/, by subject.
import server/scenarios { checkpoint, run_command, send_sigterm }
import ./scenes/helpers { join, send, with_server }

test "a second server on the same port exits with code 1" with scenarios {
  with_server(() => {
    join("ann")
    expect run_command("--listen 127.0.0.1:8090 --seed 1").exit_code == 1
    expect send("ann", "who\n") == "At work: ann.\n"
  })
}

test "a time between shakes that's out of range is refused, with code 2" with scenarios {
  shake_ms = each(0, 60_001)
  with_server(() => {
    second = run_command("--listen 127.0.0.1:8090 --seed 1 --shake-ms {shake_ms}")
    expect second.exit_code == 2 and second.stderr.contains("--shake-ms must be 1 to 60000")
  })
}

test "a shutdown says goodbye, and doesn't wait for an idle player" with scenarios {
  with_server(() => {
    join("ann")
    since = checkpoint()
    send_sigterm()
    expect since.exit_codes() == [0]
    elapsed_ms = checkpoint().at - since.at
    expect elapsed_ms < 3000
    expect send("ann", "") == "The works are closing. Goodbye.\n"
  })
}
