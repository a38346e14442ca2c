# Reviews

## 2027-01-08, at a2e0c01

### What was tried
All of it was on the built server over loopback, except the senders' addresses, which were given to `is_served` by `stet eval`.
- 150,000 random commands of every kind that changes the lamps, the air or the clock, with saves of scenes, in 30 rooms. Each was checked against a separate model of fades, scenes, power cuts, startups and resets, and for jumps, color, `approximated` and watts. Nothing differed.
- About 130 odd datagrams: each field's limits, nulls, huge ids, odd scene names, bad UTF-8, and 4,096, 4,097 and 65,507 bytes.
- Fades along and beyond the triangle's edges, a millisecond at a time. No step moved a drive level by more than 65. Every fifth kelvin from 3000 to 8000 gives 800 lumens, and full white overheats in 4 to 5.5 minutes.
- 100 lamps: a ten-minute `advance` took at most 0.14 s, and the longest report was 524 bytes. Also 16 callers at once, callers that leave before their reply, a server paused for 3 s, and a restart.
- 4.4 million commands with ids in 70 s. The room refused the excess as `busy`, no reply took over 5 ms, and it ended at 94 MB.

### Bug: a test on a new socket sometimes inherits the last test's room
**Input.** Start with `--manual-clock --lamps 1`. Run this test 1,000 times, each on a new socket that's closed afterward:

    {"id":1,"op":"reset"}
    {"id":2,"op":"set","color":{"kelvin":4000},"brightness":100}
    {"id":3,"op":"advance","ms":600000}

**Right answer.** Every `reset` reports `time_ms` 0 and a dark lamp at 25.00 °C. The ticket promises a new server's answers after a reset, whatever ran before. README.md and NOTES.md make an exception only for a datagram that's sent again from the *same socket*, so a socket for each test looks safe.

**What it did.** 14 of the 1,000 resets, in a run of 0.6 s, got `"ok":true` with `time_ms` 600000 and the lamp still at 81.87 °C. Each was on a socket to which the system had given the port of an earlier one. So such a suite fails at random, with no error. To see it every time, bind the second test's socket to the port that the first one had. Ids that are never used again avoid it.

### For the owner to decide
These gaps are deliberate or harmless so far, but could surprise a user.
- **A reset can be ignored on the same socket too.** This is the open question in NOTES.md. Sending the test above twice on one socket gets `"ok":true` for the second reset, with the lamp still at 81.87 °C. Nothing in a reply says that it was a repeat. A full room is also still `busy` after a reset.
- **A sunrise sent as two commands loses its color fade.** Set a dark lamp to 2000 K. Fade it to 6500 K in 600000 ms, and then to brightness 100 in the same time. A minute later it's at 10% and already at 6500 K. The rule for a dark lamp's color says so.
- **Saving a scene from no lamps empties it.** `{"op":"save_scene","name":"night","lamps":[]}` is ok, and replaces `night` with a scene whose recall is ok and does nothing.
- **Two kinds of IPv6 address count as local if they wrap a private IPv4 one:** 6to4, as in `2002:c0a8:101::1`, and NAT64, as in `64:ff9b::10.0.0.1`. NOTES.md says that a global IPv6 address doesn't count. Neither should be routed on the internet, and both kinds are refused if they wrap 8.8.8.8.
