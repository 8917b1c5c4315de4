// How the server starts and stops. These tests, and those of each other topic in scenes/, run the
// real main on a simulated network and clock.
import server/scenarios { checkpoint, close, send_sigterm }
import ./testing/client { gather, receive }

with scenarios

pub fn with_server(scenario: fn()) {
  scenarios.run(main, settings: ["--listen", "127.0.0.1:8090"], scenario)
}

test "a shutdown doesn't wait for an idle guest" {
  with_server(() => {
    gather(["ann"])
    since = checkpoint()
    send_sigterm()
    expect receive("ann") == "The server is shutting down. Goodbye.\n"
    close("ann")
    expect since.exit_codes() == [0]
    expect checkpoint().at - since.at < 1000
  })
}
