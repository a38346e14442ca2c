# Notes

## Rules that must always hold
Those of rules 1 to 14 that are about light or fades hold for every lamp that has power.

1. An overheating lamp gives up brightness before it changes color.
2. A lamp holds its color as it warms up and ages, whatever its emitters' strengths.
3. A lamp never heats itself past 90 °C.
4. An unreachable color is reported as approximated, and a reachable one only if the light is really off.
5. A fade ends on exactly the same drive levels as a direct command gives that lamp at that moment.
6. Interrupting a fade never causes a jump: starting a fade never changes the drive levels at that instant. A command without a fade acts at once on what it names.
7. Unless the lamp is dark, a command never changes the course of a part that it doesn't name.
8. A request that's refused changes nothing, and a command with an id is never carried out again for a copy that arrives within 30 seconds, whatever else has come since, and however long the copy waits.
9. A lamp is as bright as asked unless it reports a limit, and then it dims its mix only as far as it must.
10. A command reaches just the chosen lamps, and each report is true of the lamp that it names.
11. No color, heat or age of one lamp can stop the room's clock.
12. The color that stands in for an unreachable one is the nearest, so it moves smoothly in a fade.
13. Only a caller on the local network reaches the room, or is sent anything.
14. Restating a fade, up to ten times a second, doesn't change its pace or its path.
15. An offline lamp gives no light and draws no power, and no command that it missed has any effect on it, then or later.
16. Switching a lamp's power never itself changes its temperature, its age, its startup, a scene or any other lamp.
17. A startup's fade ends on exactly the drive levels of a direct command, and interrupting it with another fade causes no jump.
18. Someone at the wall can always get light: a lamp whose power returns at most 5,000 ms of the room's time after it last returned uses the factory's startup.
19. A scene is never saved from an offline lamp, or from no lamps.
20. Straight after a reset, the reports and the scenes are exactly those of a newly started server with the same options.
21. On a manual clock, a test gives the same answers after a reset as on a newly started server, whatever ran before it, except where rule 8 makes a command a repeat or `busy`. A new socket isn't enough to avoid a repeat, since it may get an earlier one's port. Ids that are never reused are.
22. A reply has `"repeat":true` exactly when it's ok and its command was skipped as a repeat.

## Other rules
- A left-out part that's already exactly at its target has no fade left. One that only reads as its target goes on. A named part takes the whole `fade_ms`, even if it has nowhere to go, so the report has `fade` for that long.
- The color fades in a straight line in xy, and the brightness in another, between values as they were requested, even when a lamp is limited, so that lamps stay in step. The light lingers while the fade is beyond what the lamp can give.
- A fade's `reached` moves to a digit only once the fade has really got there, in either direction, and the light follows `reached`. So a restated fade may read 49.99 at its halfway point, and a lamp that's fading out is lit until the end.
- A `set` or a recall that finds a lamp dark, which is when its brightness reads 0.00, puts its color at the target at once, even if it only restates that color's fade. Until then, a color fade goes on in the dark.
- A hot lamp dims its brightest mix. It doesn't switch to another that would give more light for the same watts.
- An xy coordinate is rounded to four places, and a brightness or a temperature to two.
- An sRGB color gives only the hue and the saturation, and black is refused.
- An unknown field is refused. There's no reply to a datagram that's too long, isn't a JSON object with an `op`, is nested very deeply, or has a name twice.
- A whole number, such as `kelvin` or `fade_ms`, is refused if it's written with a point or an exponent.
- 100.64.0.0/10, which carriers and some VPNs use, doesn't count as local, and nor does a global IPv6 address.
- The 30 seconds for a repeat are real ones, even on a manual clock, and a reset neither ends nor restarts them. They count from when the command's turn began. A repeat's reply shows the room as it is now. A refused command takes up none of the limit, and is tried afresh.
- A room holds 150 scenes, whose names have 1 to 64 bytes and are compared exactly. The four that it starts with can be replaced or deleted.
- Recalling a scene leaves alone the lamps that it wasn't saved from, and reports on every lamp, as `ambient`, `advance` and `reset` do.
- Restoring the power of a lamp that has it isn't a return, so it doesn't count toward the 5,000 ms.
- Once a quick return has used the factory's startup, that's what the lamp has `requested`, so it's what "as before" means at the next cut.
- A startup names both parts, so its color is there at once, and the report has `fade` for the whole `fade_ms`, even at brightness 0.
- An emitter ages only while it's lit, and faster above 60 °C, up to 30,000,000 hours. Heat and age change its strength and never its color, and a lamp knows its own strengths exactly.
