# Notes

## Open questions about the spec
- **How does the lever move?** The spec gives no pivot or arm. The roller is taken to move along a straight line through the shaft's center, and lift is measured at the roller. A short lever swings on an arc, which shifts its timing a little.
- **What is a timing conflict?** The spec doesn't say. Two levers conflict where both are up at once, unless the conservator gives that pair another rule. A new cam is checked against every other, since a false alarm costs less than a jam.
- **Are whole degrees fine enough for measurements?** Points sit on whole degrees, and lengths are in thousandths of a millimeter. Anything finer is refused, since rounding it would move a measured point.

## Rules that must always hold
1. A point that I marked as measured is never moved, and the outline goes exactly through it.
2. The outline closes after exactly one turn, with no step where it meets itself.
3. The chart shows the motion that this outline really gives with this roller.
4. Any stretch that the roller is too large to follow is highlighted.
5. A timing conflict at any whole degree is reported, and none is made up.
6. What I print is the cam on the screen, at its true size.
7. My saved work is never lost or overwritten.
