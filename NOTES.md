# Notes

## Open questions
- **"The same drive levels as a direct command": given when?** Holding a color means changing the drive levels as the emitters warm and age. So a fade ends on the levels that a direct command gives that lamp at that moment. A lamp that was set directly a minute earlier has another temperature, and so slightly different levels for the same light.
- **Does a direct command count as interrupting a fade?** We take it that it doesn't: it acts at once, as it does at any other time. A new fade, or a scene with a fade, starts from the light as it is.
- **Is there a real protocol, or a data sheet, to match?** SPEC.md gives neither. The protocol in README.md is our own, and the emitters' and the housing's numbers are plausible ones, not measured ones.

## Rules that must always hold
1. An overheating lamp gives up brightness before it changes color.
2. A lamp holds its color as it warms up and ages, whatever its emitters' strengths.
3. A lamp never heats itself past 90 °C.
4. An unreachable color is reported as approximated.
5. A fade ends on exactly the same drive levels as a direct command.
6. Interrupting a fade never causes a jump.
7. A request that's refused changes nothing, and one that's sent again with its id isn't carried out twice.

## Other rules
- A `set` that leaves out the color or the brightness keeps the last requested one. In a fade, that part goes on to its old target over the new command's time.
- A fade is a straight line in xy and in brightness, between settings as they were requested. So the light lingers while the fade is beyond what the lamp can give.
- A fade out of darkness has its target's color from the start.
- An xy coordinate is rounded to four places, and a brightness or a temperature to two.
- An sRGB color gives only the hue and the saturation, and black is refused.
- An unknown field is refused. There's no reply to a datagram that's too long, isn't a JSON object with an `op`, or has a name twice.
- The 30 seconds for a repeat are real ones, even on a manual clock, and only the latest 4,096 commands are remembered. A repeat's reply shows the room as it is now. A refused command is tried afresh.
- A room holds 150 scenes, whose names have 1 to 64 bytes and are compared exactly. The four that it starts with can be replaced or deleted.
- Recalling a scene leaves alone the lamps that it wasn't saved from, and reports on every lamp, as `ambient` and `advance` do.
- An emitter ages only while it's lit, and faster above 60 °C. Heat and age change its strength and never its color, and a lamp knows its own strengths exactly.
