# Reviews

## 2027-01-08, at a2e0c01

### What was tried
All of it was on the built server over loopback, except the senders' addresses, which were given to `is_served` by `stet eval`.
- 150,000 random commands of every kind that changes the lamps, the air or the clock, with saves of scenes, in 30 rooms. Each was checked against a separate model of fades, scenes, power cuts, startups and resets, and for jumps, color, `approximated` and watts. Nothing differed.
- About 130 odd datagrams: each field's limits, nulls, huge ids, odd scene names, bad UTF-8, and 4,096, 4,097 and 65,507 bytes.
- Fades along and beyond the triangle's edges, a millisecond at a time. No step moved a drive level by more than 65. Every fifth kelvin from 3000 to 8000 gives 800 lumens, and full white overheats in 4 to 5.5 minutes.
- 100 lamps: a ten-minute `advance` took at most 0.14 s, and the longest report was 524 bytes. Also 16 callers at once, callers that leave before their reply, a server paused for 3 s, and a restart.
- 4.4 million commands with ids in 70 s. The room refused the excess as `busy`, no reply took over 5 ms, and it ended at 94 MB.

### Bug: a test on a new socket sometimes inherits the last test's room
**Input.** Start with `--manual-clock --lamps 1`. Run this test 1,000 times, each on a new socket that's closed afterward:

    {"id":1,"op":"reset"}
    {"id":2,"op":"set","color":{"kelvin":4000},"brightness":100}
    {"id":3,"op":"advance","ms":600000}

**Right answer.** Every `reset` reports `time_ms` 0 and a dark lamp at 25.00 °C. The ticket promises a new server's answers after a reset, whatever ran before. README.md and NOTES.md make an exception only for a datagram that's sent again from the *same socket*, so a socket for each test looks safe.

**What it did.** 14 of the 1,000 resets, in a run of 0.6 s, got `"ok":true` with `time_ms` 600000 and the lamp still at 81.87 °C. Each was on a socket to which the system had given the port of an earlier one. So such a suite fails at random, with no error. To see it every time, bind the second test's socket to the port that the first one had. Ids that are never used again avoid it.

### For the owner to decide
These gaps are deliberate or harmless so far, but could surprise a user.
- **A reset can be ignored on the same socket too.** This is the open question in NOTES.md. Sending the test above twice on one socket gets `"ok":true` for the second reset, with the lamp still at 81.87 °C. Nothing in a reply says that it was a repeat. A full room is also still `busy` after a reset.
- **A sunrise sent as two commands loses its color fade.** Set a dark lamp to 2000 K. Fade it to 6500 K in 600000 ms, and then to brightness 100 in the same time. A minute later it's at 10% and already at 6500 K. The rule for a dark lamp's color says so.
- **Saving a scene from no lamps empties it.** `{"op":"save_scene","name":"night","lamps":[]}` is ok, and replaces `night` with a scene whose recall is ok and does nothing.
- **Two kinds of IPv6 address count as local if they wrap a private IPv4 one:** 6to4, as in `2002:c0a8:101::1`, and NAT64, as in `64:ff9b::10.0.0.1`. NOTES.md says that a global IPv6 address doesn't count. Neither should be routed on the internet, and both kinds are refused if they wrap 8.8.8.8.

## 2027-01-08, at 6dbd455

### What was tried
This one looked where the review above didn't. All of it was on the built server over loopback, so listening on every interface and forged senders weren't tried.
- The options' limits, the largest and smallest seeds, IPv6 and IPv4-mapped addresses, a second server on the same port, and SIGTERM with work waiting. Also about 50 datagrams of the wrong shape, such as two colors in one, escaped names and trailing bytes.
- 16 million reports of reachable colors from 5% to 30%, mostly near corners and edges, on cold, hot, new and worn lamps. None was over 0.001 off.
- Every kelvin, and about 50,000 sRGB colors against a separate conversion. Ten hours of heat and wear against a separate model agreed to 0.03 °C and to the hour.
- 1,500 advances, each against the same time in nine pieces. The last replies were the same.
- 150 s on the real clock with 100 lamps and 1,000 datagrams a second, among them refusals, resets, and 45,000 copies sent on both sides of their 30 seconds. Each copy was treated rightly, and the clock kept time to a millisecond.
- 20,000 resets among saved and deleted scenes, which left nothing behind and ended at 3 MB.
- Long queues of `advance`, which found the bug below. The slowest ten minutes for 100 lamps took 0.36 s, in colors too dim to mix.

### Bug: a prompt repeat is carried out again if the server has a long queue
**Input.** Start with `--manual-clock --lamps 100 --listen 127.0.0.1:9000`, and set 4000 K at 50. Caller A sends these, and waits for each reply:

    {"id":1,"op":"set","lamps":[1],"brightness":80}
    {"op":"set","lamps":[1],"brightness":0}

Caller B then skips three days, by sending `{"op":"advance","ms":600000}` 432 times without waiting. A at once sends its first datagram again, from the same socket, 3 ms after it first sent it.

**Right answer.** It's a repeat, so lamp 1 stays at 0. README.md says that it's safe to send a command with an `id` again. The ticket on repeats (e5f9427) calls it a fault when another caller's traffic lets such a copy relight the lamp, and its case 5 counts the 30 seconds up to when the copy is *sent*. The two runs of the command are over 30 seconds apart, so the narrowest reading of rule 8 holds, but no caller can keep within that by resending sooner.

**What it did.** The reply came after 57 s, with `"ok":true` and lamp 1 back at 80. It also happened with 288 advances (41 s), and not with 144 (18 s).

One caller can do it alone. Send the 432 advances with ids 0 to 431, and after 5 s send the unanswered ones once more, as README.md advises. `time_ms` should end at 259200000. It ended at 497400000, since all 397 copies were carried out too, and every reply to them was `"ok":true`. With 144 advances it ended where it should.

### For the owner to decide
- **A late copy of a refused command can act in the next test.** Delete `reading`, and send `{"id":2,"op":"recall_scene","name":"reading"}`, which gets `unknown_scene`. Reset, and send that datagram again: the fresh room lights up at 70. NOTES.md says that a refused command is tried afresh, but README.md's "a late copy can't act in the next test" doesn't mention it.
- **One caller can hold up all the others.** In the bug above, 12 KB of requests left caller A without a reply for 57 s, and nothing was refused as `busy`.
- **`"lamps":null` means every lamp.** `{"op":"power","on":false,"lamps":null}` cuts the whole room, so an app that has lost its selection gets no error. `"fade_ms":null` is refused.
