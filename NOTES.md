# Notes

## Rules that must always hold
1. The front and rear axle loads add up to the total, in whole grams.
2. Weight behind the rear axle always lowers the front's exact load, and the printed load never rises.
3. A trip is called within limits if no weights within the estimates would break a limit, and otherwise it's called outside limits. This is about each line's estimate once it's rounded to whole grams.
4. Rounding a calculated weight never narrows its estimate.
5. Everything on board is counted as many times as its quantities say, at the place where it sits.
6. A fitting that stays behind adds nothing to that trip, and changes no other trip.
7. No report counts a passenger whose seat isn't on board, or lists a name under `Stays behind` while a seat, tank or place of that name is on board.
8. Adding a place's Room left there keeps the trip within limits, and one gram more doesn't.
9. Removing a place's Take off there brings the trip within limits, and nothing less does.
10. A mistake in the file is refused, with its line. It never becomes a lighter van.

## Other rules that a user would notice
These are the ones that neither SPEC.md nor README.md gives.

### Estimates and rounding
- Estimates vary independently of each other, even for two sheets of one material.
- `±` can stand for `+-`. A tolerance on a percentage is in points, so `50% +- 10%` is 40% to 60%.
- Before any multiplying, the middle of `A to B` is rounded down, and the tolerance of `A +- N%` up, to a milligram, a micrometer or the like.
- Each line is rounded to whole grams once, after its quantities, so a calculated weight can be a gram wide with no tolerance. 1,000 separate lines of 0.4 g are expected to weigh nothing, and count as 1 kg at worst, while one line with `qty 1000` is exact. This never passes an overloaded van, but can fail one that's within about a gram per line of a limit.
- Limits are judged on the exact loads of those rounded weights, and a load that's exactly at its limit is within it. Printed worst cases are rounded toward the limit, and each limit has its own, so they needn't add up.
- The front and the left are rounded to the nearest gram, and the rear and the right take the rest. Here and in the balance point, a half is rounded away from zero, so the left side gets an odd gram. A centered van can then read `1,000.001 kg left, 1,000.000 kg right, at worst 0.000 kg apart`, and the expected "Left minus right" can be a gram above its worst case. No verdict uses that figure.
- Sides are judged with one track for both axles.

### The report
- Counts have no commas, as in `1200 of 1200 trips` and `(1295 more)`.
- Minimums of 0 are only listed when they're broken.
- Heaviest is ranked by expected weight, with ties in the file's order, and fittings before cargo. A tank's contents count toward its assembly, and passengers are one entry of their own, which comes last in a tie. The empty van, and things with no weight, aren't listed. Each row is rounded by itself, so only the Weight column is sure to add up downward.
- Removable only counts cargo that's put in the place by `in`. It goes by where a line ends up, so offsets that cancel out leave it at the place's position, and it adds up the lines' rounded light ends.
- While one place is over its rating, every other place's Take off is `won't do`.

### Names and positions
- Tanks, seats and places can't be defined in a trip. The names of materials, tanks, seats, places and trips are unique within their kind, and have to match exactly. A name can be used above the line that defines it. A passenger's `in` always names a seat.
- Every thing needs a `back` or a `forward`, on its own line or on an assembly that it's in, unless it's in a place. With no `left` or `right`, it's on the center line.
- A line that's left out by `qty 0` is checked like any other. A seat's or a place's name is still taken, a place needs a position and a valid `max`, an `in` has to name a place that exists, and an assembly with `in` can't have a seat or a place inside.

### Tanks and seats
- A tank's capacity and level are those of each copy.
- A fill in liters is only refused if it's more than the capacity's high end. Its low end and its expected value are each at most the capacity's. So in a tank of `90 l to 110 l`, `95 l` counts as 90 l to 95 l, and `110 l` is the same as `100%`.
- A tank that's left out holds nothing. Like one that stays behind, it still needs a `fill`, which can't be more than its capacity.
- A seat with a quantity of 1 or more can take any number of passengers, and each counts once. A seat that's left out is fine if no passenger names it.

### Leaving a fitting behind
- Two fittings can share a name until a `without` names it, and are then refused even if one has `qty 0`. Cargo with that name stays on board, and so does a part, sheet, cable or assembly inside another fitting.
- If several kinds of namesake would be on board, the refusal names the seat, or else the tank.
- A place that stays behind isn't empty if a line that's `in` it weighs nothing, such as an assembly with no members or a tank at 0%. `without` can't name a tank, so one that's `in` such a place needs `qty 0`, or an assembly around it that stays behind too.

### Text and mistakes
- A line ends at LF, CR LF or CR. Any other line break, such as U+2028 or a form feed, is a mistake if it has text on both sides, even in a comment.
- Only one mistake is reported, which needn't be the first in the file.
- A number with a comma or a sign, or one that's finer than a milligram, a micrometer, a milliliter or 0.01%, is a mistake. Limits are in whole grams.

### Size and speed
- So that the arithmetic and the stack can't overflow, a position is within 1,000 m of the front axle, a line's weight and a limit are each at most a million tonnes, and blocks nest at most 999 deep.
- A quantity is at most 2^63 - 1, as it's written and when it's multiplied by those of its assemblies. A larger one gets "this quantity is too large". A missing, signed or fractional one gets "`qty` needs a whole number".
- Ten places at most double the time that a file of many parts takes. A longer report, such as one of many trips, may take longer.
