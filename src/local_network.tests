import fake_net
import server/scenarios { udp_connect_to }
import ./main
import ./tests/client { ask }

with scenarios

test "only callers on a local network are served" {
  for local in ["127.0.0.1", "192.168.1.20", "::1", "fe80::1", "::ffff:10.0.0.1"] {
    expect addr.parse(local) is some(address) and is_served(address)
  }

  for public in ["8.8.8.8", "::ffff:8.8.8.8", "2a00::1"] {
    expect addr.parse(public) is some(address) and not is_served(address)
  }
}

test "a stranger isn't served through Teredo or a site's NAT64, and nor is a group's address" {
  stranger = each("2001:0:4136:e378:8000:63bf:f7f7:f7f7", "64:ff9b:1::8.8.8.8", "224.0.0.1")
  expect addr.parse(stranger) is some(address) and not is_served(address)
}

// The simulated network takes a reply back only to loopback, so the test counts what's sent.
fn tick_from(sender: Str) {
  fake_net.at(sender)
  :ok(socket) = Udp.connect("127.0.0.1", 8090) else panic("there's no socket to call from")
  expect Udp.write(socket, `{"op":"advance","ms":1}`) is :sent
  scenarios.wait(1s)
}

test "a 6to4 or NAT64 sender gets no reply and changes nothing, whatever it wraps" {
  scenarios.run(main.main, settings: ["--listen", "[::]:8090", "--manual-clock"], () => {
    udp_connect_to("app", 8090)
    for local in ["::1", "fe80::1", "fd00::1", "::ffff:192.168.1.20", "169.254.1.1"] {
      tick_from(local)
    }

    expect Udp.reply.calls.size == 5
    for far in ["2002:c0a8:101::1", "2002:7f00:1::1", "64:ff9b::10.0.0.1", "64:ff9b::127.0.0.1"] {
      tick_from(far)
    }

    expect Udp.reply.calls.size == 5 and ask(`{"op":"status"}`).time_ms == 5
  })
}
