# Notes

## Rules that must always hold
The rules about light and fades are for every lamp that has power.

### Light
1. A lamp holds its color as it warms up and ages, whatever its emitters' strengths. An overheating lamp gives up brightness before it changes color.
2. A lamp is as bright as asked unless it reports a limit, and then it dims its mix only as far as it must.
3. A lamp never heats itself past 90 °C.
4. An unreachable color is reported as approximated, and a reachable one only if the light is really off. The color that stands in for an unreachable one is the nearest, so it moves smoothly in a fade.

### Fades
5. A fade, even a startup's, ends on exactly the drive levels that a direct command gives that lamp at that moment. Starting a fade never changes the drive levels at that instant, so interrupting one fade with another causes no jump. A command without a fade acts at once on what it names.
6. Unless the lamp is dark, a command never changes the course of a part that it doesn't name.
7. Restating a fade, up to ten times a second, doesn't change its pace or its path.

### Power
8. An offline lamp gives no light and draws no power, and no command that it missed has any effect on it, then or later. A scene is never saved from an offline lamp, or from no lamps.
9. Switching a lamp's power never itself changes its temperature, its age, its startup, a scene or any other lamp.
10. Someone at the wall can always get light: a lamp whose power returns at most 5,000 ms of the room's time after it last returned uses the factory's startup.

### Requests
11. Only a caller on the local network reaches the room, or is sent anything.
12. A command reaches just the chosen lamps, and each report is true of the lamp that it names. A request that's refused changes nothing.
13. A command with an id is never carried out again for a copy that arrives within 30 seconds, whatever else has come since, and however long the copy waits. A reply has `"repeat":true` exactly when it's ok and its command was skipped as a repeat.
14. No color, heat or age of one lamp can stop the room's clock.
15. Straight after a reset, the reports and the scenes are exactly those of a newly started server with the same options. On a manual clock, so are all of a test's answers, whatever ran before it, except where rule 13 makes a command a repeat or `busy`.

## Other rules

### Light
- A hot lamp dims its brightest mix. It doesn't switch to another that would give more light for the same watts.
- An emitter ages only while it's lit, and faster above 60 °C, up to 30,000,000 hours. Heat and age change its strength and never its color, and a lamp knows its own strengths exactly.

### Fades
- The color fades in a straight line in xy, and the brightness in another, between values as they were requested, even when a lamp is limited, so that lamps stay in step. The light lingers while the fade is beyond what the lamp can give.
- A named part takes the whole `fade_ms`, even if it has nowhere to go, so the report has `fade` for that long. That goes for a startup too, even at brightness 0. A left-out part that's already exactly at its target has no fade left, but one that only reads as its target goes on.
- A fade's `reached` moves to a digit only once the fade has really got there, in either direction, and the light follows `reached`. So a restated fade may read 49.99 at its halfway point, and a lamp that's fading out is lit until the end.
- A lamp is dark when its brightness reads 0.00. A `set`, a recall or a startup that finds it dark puts its color at the target at once, even if it only restates that color's fade. Until then, a color fade goes on in the dark.

### Power
- Restoring the power of a lamp that has it isn't a return, so it doesn't count toward the 5,000 ms.
- Once a quick return has used the factory's startup, that's what the lamp has `requested`, so it's what "as before" means at the next cut.

### Requests
- An xy coordinate is rounded to four places, and a brightness or a temperature to two. A whole number, such as `kelvin` or `fade_ms`, is refused if it's written with a point or an exponent.
- An sRGB color gives only the hue and the saturation, and black is refused.
- An unknown field is refused. There's no reply to a datagram that's too long, isn't a JSON object with an `op`, is nested very deeply, or has a name twice.
- 100.64.0.0/10, which carriers and some VPNs use, doesn't count as local, and nor does a global IPv6 address.
- A reset doesn't restart a remembered command's 30 seconds, and nor does a repeat.
- A room holds 150 scenes, whose names have 1 to 64 bytes and are compared exactly. The four that it starts with can be replaced or deleted.
- Recalling a scene leaves alone the lamps that it wasn't saved from, and reports on every lamp, as `ambient` and `advance` do.
