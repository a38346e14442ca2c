// These tests run the real main on a simulated network and clock.
import server/scenarios { checkpoint, send_sigterm }
import ./tests/client { with_room }

with scenarios

test "the server stops cleanly when it's told to" {
  with_room(() => {
    since = checkpoint()
    send_sigterm()
    expect since.exit_codes() == [0]
  })
}
