// Starting and stopping the server. What players see is tested in scenes/, by subject.
import server/scenarios { checkpoint, send_sigterm }
import ./scenes/helpers { join, send, with_server }

test "a shutdown says goodbye, and doesn't wait for an idle player" with scenarios {
  with_server(() => {
    join("ann")
    since = checkpoint()
    send_sigterm()
    expect since.exit_codes() == [0]
    elapsed_ms = checkpoint().at - since.at
    expect elapsed_ms < 3000
    expect send("ann", "") == "The works are closing. Goodbye.\n"
  })
}
