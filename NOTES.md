# Notes

## Open questions about the spec
- Should a byte order mark inside a comment be refused? If a file ends in a comment with no line ending, `cat` puts the next file's first line in that comment, and a part there isn't counted. Such a file is accepted, since it has to keep the report that it's always had.

## Rules that must always hold
1. The front and rear axle loads add up to the total, in whole grams.
2. Weight behind the rear axle always lowers the front's exact load, and the printed load never rises.
3. A loading is called within limits only if it stays so at the worst end of every estimated weight.
4. A loading is only called outside limits if some weights within the estimates would break a limit.
5. Everything on board is counted as many times as its quantities say, at the place where it sits.
6. Rounding a calculated weight never narrows its estimate.
7. A mistake in the file is refused, with its line. It never becomes a lighter van.
8. No report counts a passenger whose seat isn't on board.
9. Adding a place's Room left there keeps the trip within limits, and one gram more doesn't.
10. Removing a place's Take off there brings the trip within limits, and nothing less does.
11. A file with no `place` gets the report and the exit code that it got before there were places.
12. A fitting that stays behind adds nothing to that trip, and changes no other trip.
13. No report lists a name under `Stays behind` while a seat, tank or place of that name is on board.

## Other rules that a user would notice
- Each line is rounded to whole grams once, after its quantities: the low end down, the high end up, and the expected weight to the nearest. So a calculated weight can be a gram wide with no tolerance, and rule 4 is about these rounded estimates. 1,000 separate lines of 0.4 g are expected to weigh nothing, and count as 1 kg at worst, while one line with `qty 1000` is exact. This never passes an overloaded van, but can fail one that's within about a gram per line of a limit.
- Limits are judged on the exact loads of those rounded weights. The printed front load falls whenever a line behind the rear axle takes a gram or more off it.
- Estimates vary independently of each other, even for two sheets of one material.
- Every van has to give a maximum for the total and for each axle. A minimum for the front axle and a maximum difference between the sides are optional, and have no defaults. A loading that would lift an axle or a side off the ground is never within limits.
- The expected value of `A to B` is its middle. Before any multiplying, that's rounded down, and the tolerance of `A +- N%` up, to a milligram, a micrometer or the like. A tolerance on a percentage is in points, so `50% +- 10%` is 40% to 60%. `±` can stand for `+-`.
- A load that's exactly at its limit is within it. Worst cases are rounded toward the limit, and each limit has its own, so they needn't add up.
- The front and the left are rounded to the nearest gram, and the rear and the right take the rest. Here and in the balance point, a half is rounded away from zero. Each contributor's row is rounded by itself, so only the Weight column is sure to add up downward.
- The left side gets an odd gram. A centered van can then read `1,000.001 kg left, 1,000.000 kg right, at worst 0.000 kg apart`, and the expected "Left minus right" can be a gram above its worst case. No verdict uses that figure.
- Counts have no commas, as in `1200 of 1200 trips` and `(1295 more)`.
- Minimums of 0 are only listed when they're broken. Sides are judged with one track for both axles.
- Contributors are ranked by expected weight, with ties in the file's order, and fittings before cargo. A tank's contents count toward its assembly, and passengers are one entry of their own, which comes last in a tie. The empty van, and things with no weight, aren't listed.
- Every thing needs a `back` or a `forward`, on its own line or on an assembly that it's in, unless it's in a place. With no `left` or `right`, it's on the center line.
- A fill in liters is only refused if it's more than the capacity's high end. Its low end and its expected value are each at most the capacity's. So in a tank of `90 l to 110 l`, `95 l` counts as 90 l to 95 l, and `110 l` is the same as `100%`.
- A tank's capacity and level are those of each copy. A tank that's left out still needs a `fill` on every trip, and holds nothing.
- A seat with a quantity of 1 or more can take any number of passengers, and each counts once. A seat that's left out is fine if no passenger names it, and its name is still taken.
- A place that's left out still needs a position and a valid `max`, and its name is still taken. A line with `qty 0` still has to name a place that exists, and an assembly with `qty 0` and `in` still can't have a seat or a place inside.
- Only `in` makes cargo count toward a place's Removable. A passenger's `in` always names a seat.
- Removable goes by where a line ends up, so offsets that cancel out leave it at the place's position. It adds up the lines' rounded light ends.
- While one place is over its rating, every other place's Take off is `won't do`.
- `without` only looks at `part`, `sheet`, `cable` and `assembly` lines that are outside every trip and assembly. Two of those can share a name until a `without` names it, and are then refused even if one has `qty 0`. Cargo with that name stays on board, and so does a part, sheet, cable or assembly inside another fitting.
- If several kinds of namesake would be on board, the refusal names the seat, or else the tank.
- A place that stays behind isn't empty if a line that's `in` it weighs nothing, such as an assembly with no members or a tank at 0%. `without` can't name a tank, so one that's `in` such a place needs `qty 0`, or an assembly around it that stays behind too.
- The `fill` of a tank that stays behind is checked like any other, so it can't be more than the tank holds.
- Ten places at most double the time that a file of many parts takes. A longer report, such as one of many trips, may take longer.
- Tanks, seats and places can't be defined in a trip. The names of materials, tanks, seats, places and trips are unique within their kind, and have to match exactly. A name can be used above the line that defines it.
- A line ends at LF, CR LF or CR. Any other line break, such as U+2028 or a form feed, is a mistake if it has text on both sides, even in a comment.
- Any number of byte order marks are ignored at the very start of a line. Anywhere else, one is a character like any other.
- Only one mistake is reported, which needn't be the first in the file, and then there's no report. A number with a comma or a sign, or one that's finer than a milligram, a micrometer, a milliliter or 0.01%, is a mistake. Limits are in whole grams.
- So that the arithmetic and the stack can't overflow, a position is within 1,000 m of the front axle, a line's weight and a limit are each at most a million tonnes, and blocks nest at most 999 deep.
- A quantity is at most 2^63 - 1, as it's written and when it's multiplied by those of its assemblies. A larger one gets "this quantity is too large". A missing, signed or fractional one gets "`qty` needs a whole number".
