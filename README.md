# Camper Weight Report

Cabinets, batteries and water can overload a camper van before anyone packs a bag. This command tells an outfitter whether a conversion will stay within the van's weight limits. You describe the van, what's fitted to it and the trips that it will make, in a text file. For each trip, it reports the margin on each axle, the remaining payload, the balance point, the load on each side, the room in each storage place and the heaviest assemblies. Weights can be estimates, and a trip is only called within limits if it stays so at the worst end of every one.

## Running it

This is the file examples/small-van.van:

```
van "Small van" {
  wheelbase   3000 mm
  track       1600 mm
  empty-front 1150 kg     # The axle loads before the conversion.
  empty-rear  750 kg
  max-front   1550 kg
  max-rear    1450 kg
  max-total   2800 kg
}

material "Ply"   8.2 kg/m2 +- 5%
material "Cable" 190 g/m
material "Water" 1 kg/l

seat "Driver" back 900 mm left 400 mm

assembly "Kitchen" back 2200 mm left 500 mm {
  sheet "Panel" 900 mm x 600 mm of "Ply" qty 6
  cable "Fridge feed" 4.5 m of "Cable" qty 2
  part "Fridge" 21 kg forward 300 mm
  tank "Fresh" 40 l of "Water" back 400 mm
}

trip "Cycling" {
  passenger "Ann" 68 kg in "Driver"
  fill "Fresh" 100%
  part "Bike and rack" 30 kg to 40 kg back 4200 mm
}
```

From the project's folder, build the command and run it on that file:

```
stet build -o tmp/camper-weight
tmp/camper-weight examples/small-van.van
```

It prints this report:

```
Small van: 1 of 1 trip within limits

== Cycling: within limits ==

Loads (kg)   Expected  Worst case      Limit   Margin
Front axle  1,204.174   1,206.529  1,550.000  343.471
Rear axle     888.104     896.079  1,450.000  553.921
Total       2,092.278   2,098.607  2,800.000  701.393

Remaining payload  701.393 kg in the worst case
Balance point      1,273 mm behind the front axle, 34 mm left of the center line
Side to side       1,091.038 kg left, 1,001.240 kg right, at worst 90.630 kg apart

Heaviest (kg)  Weight    Front    Rear    Left   Right
Kitchen        89.278   20.574  68.704  72.538  16.740
Passengers     68.000   47.600  20.400  51.000  17.000
Bike and rack  35.000  -14.000  49.000  17.500  17.500
```

**Expected** takes every estimate at its middle, and **Worst case** takes each at whichever end is worse for that limit. **Margin** is how far the worst case is from the limit. A broken limit is marked `OVER` or `UNDER`, and a trip that could lift an axle or a side off the ground is never within limits.

**Remaining payload** is the total's margin, or the two axles' margins together if that's less. It assumes that the extra weight is placed so that each axle stays within its own margin.

**Heaviest** names the five heaviest items. Add `--top 3` to name three, and `--depth 2` to list what's inside each assembly too. To read standard input, give `-` as the file. There's a fuller conversion to try in examples/panel-van.van, one of whose trips is outside limits.

| Exit code | Meaning |
|-|-|
| 0 | Every trip is within limits. |
| 1 | Some trip is outside limits. |
| 2 | The file can't be read, or it or the command line has a mistake. There's no report. |
| 3 | The report couldn't be written. |
| 141 | The report was going to a pipe that was closed. |

Single wheels aren't judged, only whole axles and whole sides, so one wheel can be overloaded on a trip that's within limits. No driver is assumed, so give each trip a `passenger` line for its driver.

## Writing the file

A file has one `van` and at least one `trip`. The parts, sheets, cables and assemblies outside the trips are *fittings*, which come on every trip unless it leaves them behind. Those inside a trip are its *cargo*.

Each statement has its own line, and so does each `}`. A `#` begins a comment. Every measure has its own unit: `g`, `kg`, `mm`, `cm`, `m`, `l` or `%`, or for a material `g/m`, `kg/m`, `g/m2`, `kg/m2`, `kg/m3` or `kg/l`.

- **Positions** are those of a thing's center of mass. `back`, `forward`, `left` and `right` are measured from the enclosing assembly or the place that the thing is `in`, or else from the middle of the front axle.
- **Assemblies** nest, and can also be a trip's cargo. `qty` multiplies all that's inside, and puts every copy at the same position. `qty 0` leaves a thing out.
- **Estimates** are written `30 kg to 40 kg`, `35 kg +- 5 kg` or `35 kg +- 10%`. Weights, sizes, materials and tank levels can be estimates, but positions and limits can't. Each line's weight is rounded to whole grams: the two ends outward, and the expected weight to the nearest.
- **Numbers** have nothing between their thousands. One that's written as one or two digits, the first not 0, then a dot and exactly three digits, such as `1.150`, could be meant either way. It's refused wherever its unit is `mm`, `g`, `g/m`, `g/m2` or `kg/m3`, and in the `van` block also where it's `kg`. Write `1150`, or `1.1500` if the dot is a decimal point. Any other dot is read as a decimal point, so a part of `1.150 kg` weighs 1150 g.
- **A sheet** can have a thickness, as in `2 m x 1 m x 1.5 mm`, if its material is in `kg/m3` or `kg/l`.
- **A tank or a seat** weighs nothing itself, so add a `part` for that. Every trip has to `fill` every tank, in `%` or `l`. `0% to 100%` covers any level. If the capacity is an estimate, the worst case allows for liters that don't fit.
- **A passenger** needs a seat that's on board. If the seat has `qty 0`, or any assembly that it's in has, or it stays behind on that trip, the `passenger` line is refused.
- **`empty-front` and `empty-rear`** take a `left` or a `right`, for a van that's heavier on one side, as in `empty-rear 750 kg left 20 mm`.
- **Optional limits** in the `van` block are `min-front`, for steering and traction, and `max-side-difference`. Both are weights, and have no defaults. Every other setting is required.
- **Files can be joined,** as by `cat`, but each must end with a line ending before it's joined to another. Otherwise, if it ends in a comment, the next file's first line becomes part of that comment, and isn't counted. Any number of byte order marks are ignored at the very start of a line. Anywhere else one is a character like any other, so one inside a comment is part of that comment.

## Storage places

A place is somewhere to store things, such as a roof or a rack. The report says how much more fits there.

```
place "Roof" max 100 kg back 1800 mm
part "Solar panel" 12 kg qty 2 forward 600 mm in "Roof"
```

- **A place** goes wherever a seat can, is positioned the same way, and weighs nothing.
- **Its rating,** `max`, is optional and follows the name. It's for each copy, so quantities multiply it. It adds a row such as `In Roof` to the loads, and is a limit like any other. It doesn't reduce the remaining payload, but a broken one leaves none.
- **`in "Roof"`** can end a `part`, `sheet`, `cable`, `tank` or `assembly` line, before any `{`, unless that line is inside an assembly. The thing is positioned from the place, needs no `back` or `forward`, and doesn't take the place's quantity. All of it counts toward the rating, including what its tanks hold. It can't have a seat or a place inside.
- **Adding `in` to a line turns its position into an offset from that place.** If the garage is 3300 mm back, then `back 3300 mm in "Garage"` is 6600 mm back. So take the old position off the line.
- **Only `in` makes a thing count toward a rating.** One that merely has the same position, or is in the same assembly as the `place` line, doesn't count.
- **A place can't be in another.** If a roof box is a place, what's in it doesn't count toward the roof's rating.
- **A place that's left out** by `qty 0`, its own or an assembly's, isn't listed. Only a line that has `qty 0` itself can name it.

A trip with any place on board gets another table, whose rows each assume that nothing else changes. Both of the tables below are from `tmp/camper-weight examples/storage.van`. A trip that's within limits has this one:

```
Any one place (kg)  Room left  Limited by
Roof                   76.000  In Roof
Rack                   10.000  In Rack
Garage                557.454  Rear axle
```

**Room left** is the most that can be added in that place, at its position, with the trip still within every limit. **Limited by** is the limit that one more gram would break, or in a tie the first among the loads. It can be a minimum that isn't listed there, which keeps an axle or a side on the ground.

A trip that's outside limits has this one:

```
Any one place (kg)  Removable  Take off
Roof                    0.000  won't do
Rack                   60.000    15.000
Garage                 45.000  won't do
```

**Removable** adds up the light ends of the trip's own cargo that's in that place and exactly at its position. Fittings never come off. **Take off** is the least of that whose removal brings the trip within every limit, and comes off both ends of the estimates alike. `won't do` means that no amount does. Unloading a rear rack loads the front axle, so enough for one limit can be too much for another.

## Leaving a fitting behind

A trip can leave a fitting at home with a `without` line.

```
trip "Winter" {
  without "Roof bars"
  without "Solar panel"
}
```

- **`without`** goes anywhere directly inside a trip, any number of times. It names a `part`, `sheet`, `cable` or `assembly` line that's outside every trip and assembly. Exactly one such line has to have that name, and a trip can only name it once. It may have `qty 0`.
- **On that trip,** the fitting stays behind with all its copies and all that's inside it, and adds nothing to any figure. A row `Stays behind`, under `Side to side`, lists the names in the trip's order. No other trip changes.
- **A tank** inside it still needs its `fill`, and holds nothing.
- **A place** inside it is in neither table. Every line that's `in` that place has to stay behind too, or have `qty 0` itself. Otherwise the `without` line is refused.
- **A seat** inside it can't take a passenger on that trip, and the `passenger` line is refused.
- **A seat, tank or place with exactly the same name,** at any depth, can't be on board on that trip, even unused. It has to be inside a fitting that stays behind, or be left out by `qty 0`, its own or an assembly's. Otherwise the `without` line is refused. So put a bench's `part` and its `seat` in one assembly.

## What's proved

`stet prove` shows that the statements below hold for every input, unless the run is cut short by a crash or a closed pipe. They cover the judging, and some steps of reading the file. They don't cover the whole way from the file's text to the printed page, and the next section lists the gaps.

Given the weights on board, in whole grams, and their positions, for a van at rest on level ground:
- The front and rear axle loads add up to the total, and so do the two sides. Each expected load is right to the nearest gram, and the balance point to the nearest millimeter.
- Adding an expected weight of a gram or more behind the rear axle lightens the front. Rounding can hide a small change, but never shows it as a rise.
- A trip that's within limits meets every limit and every place's rating, and keeps both axles and both sides on the ground, whatever the weights turn out to be within their estimates. If a trip is outside limits, some such weights really break a limit.
- A margin is the most, in whole grams, that its limit could be tightened by and still be met in the worst case.
- There's a remaining payload just when a trip is within limits. All of it fits if it's shared suitably between the middles of the two axles, and nothing that's more than a gram heavier fits anywhere.
- A place's Room left fits there, and one gram more breaks the limit under Limited by.
- Removable is the sum that's described above. Removing a place's Take off brings the trip within limits, and nothing less does. `won't do` means that no amount up to Removable does.

For any file that's accepted:
- Reading an estimate never narrows it. Sizes, materials and quantities are multiplied exactly, and rounding widens each end by less than a gram. The weight that's worked out from a tank's level, capacity and density covers what it really holds, wherever those fall within their estimates.
- No trip is dropped, and nor is any part, sheet, cable, tank or passenger. Every trip fills every tank.
- A fitting stays behind on just the trips that name it. A trip counts the empty van, the other fittings, what their tanks hold, and its own cargo and passengers, each once, and nothing else.
- Every passenger who's listed directly in a trip has a seat that's on board. No passenger's seat, and no place that counts as on board, has the name of a fitting that stays behind.

With a valid command line other than `--help`, an exit code of 0 or 1 is always the verdict on the file's trips. A mistake that's found in the file gives 2 and no report, and a report that can't be written gives 3.

## What's only tested

`stet test --scripts` checks the rest:
- **Reading the text.** This is splitting it into statements, the size of each unit, and which files are refused, with which line and message. Among those refusals are a dot that may be between thousands, a passenger in an assembly, a place that stays behind but isn't empty, and a tank or an empty seat whose name stays behind.
- **Putting each number to the right use.** This covers the van's settings, the directions, each line's own weight, quantity and position, the sizes of a sheet or a cable, a tank's level, capacity and density, a passenger's position, and passing an assembly's position and quantity on to what's inside it.
- **Finding the storage places.** This is that none is missed, each one's position and rating, what's in it, and which fitting it stays behind with.
- **Printing the report.** This is the count on its first line, which verdict and which figure go where, the ranking under Heaviest, and leaving what stays behind out of the tables.

The tests compare every line of the report with that of a slow, separate model, on generated files with up to three trips and three places. The model tries every combination of the estimates' ends, and also predicts which `passenger` and `without` lines are refused. Numbers are checked against their ranges on every run, as the file is read.
