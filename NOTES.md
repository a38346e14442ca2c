# Notes

## Open questions
- **"The same drive levels as a direct command": given when?** Holding a color means changing the drive levels as the emitters warm and age. So a fade ends on the levels that a direct command gives that lamp at that moment. A lamp that was set directly a minute earlier has another temperature, and so slightly different levels for the same light.
- **Is there a real protocol, or a data sheet, to match?** SPEC.md gives neither. The protocol in README.md is our own, and the emitters' and the housing's numbers are plausible ones, not measured ones.

## Rules that must always hold
1. An overheating lamp gives up brightness before it changes color.
2. A lamp holds its color as it warms up and ages, whatever its emitters' strengths.
3. A lamp never heats itself past 90 °C.
4. An unreachable color is reported as approximated.
5. A fade ends on exactly the same drive levels as a direct command.
6. Interrupting a fade never causes a jump.
7. A request that's refused changes nothing, and one that's sent again with its id isn't carried out twice.
