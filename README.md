# Camper Weight Report

Adds up a camper conversion's parts, tanks and passengers. For each trip, it reports the margin on each axle, the remaining payload, the balance point, the load on each side, the room in each storage place and the heaviest assemblies. A trip is only called within limits if it stays so at the worst end of every estimate.

    stet build -o tmp/camper-weight
    tmp/camper-weight examples/panel-van.van
    tmp/camper-weight examples/panel-van.van --top 3 --depth 2

`--top` sets how many of the heaviest items are named at each level (5), and `--depth` how many levels are listed (1). The file `-` is standard input. The exit code is 0 if every trip is within limits, 1 if any isn't (as in that example), 2 if the file can't be read or it or the command line has a mistake, and 3 if the report couldn't be written. A closed pipe gives 141.

## The file

```
van "Small van" {
  wheelbase   3000 mm
  track       1600 mm
  empty-front 1150 kg     # The axle loads before the conversion.
  empty-rear  750 kg
  max-front   1550 kg
  max-rear    1450 kg
  max-total   2800 kg
}

material "Ply"   8.2 kg/m2 +- 5%
material "Cable" 190 g/m
material "Water" 1 kg/l

seat "Driver" back 900 mm left 400 mm

assembly "Kitchen" back 2200 mm left 500 mm {
  sheet "Panel" 900 mm x 600 mm of "Ply" qty 6
  cable "Fridge feed" 4.5 m of "Cable" qty 2
  part "Fridge" 21 kg forward 300 mm
  tank "Fresh" 40 l of "Water" back 400 mm
}

trip "Cycling" {
  passenger "Ann" 68 kg in "Driver"
  fill "Fresh" 100%
  part "Bike and rack" 30 kg to 40 kg back 4200 mm
}
```

That file gives this report:

```
Small van: 1 of 1 trip within limits

== Cycling: within limits ==

Loads (kg)   Expected  Worst case      Limit   Margin
Front axle  1,204.174   1,206.529  1,550.000  343.471
Rear axle     888.104     896.079  1,450.000  553.921
Total       2,092.278   2,098.607  2,800.000  701.393

Remaining payload  701.393 kg in the worst case
Balance point      1,273 mm behind the front axle, 34 mm left of the center line
Side to side       1,091.038 kg left, 1,001.240 kg right, at worst 90.630 kg apart

Heaviest (kg)  Weight    Front    Rear    Left   Right
Kitchen        89.278   20.574  68.704  72.538  16.740
Passengers     68.000   47.600  20.400  51.000  17.000
Bike and rack  35.000  -14.000  49.000  17.500  17.500
```

Each statement has its own line, and so does each `}`. Every measure has its own unit: `g`, `kg`, `mm`, `cm`, `m`, `l` or `%`, or for a material `g/m`, `kg/m`, `g/m2`, `kg/m2`, `kg/m3` or `kg/l`.

- **Positions** are those of a thing's center of mass. `back`, `forward`, `left` and `right` are measured from the enclosing assembly or the place that the thing is `in`, or else from the middle of the front axle.
- **Assemblies** nest, and can also be a trip's cargo. `qty` multiplies all that's inside, and puts every copy at the same position. `qty 0` leaves a thing out.
- **Estimates** are written `30 kg to 40 kg`, `35 kg +- 5 kg` or `35 kg +- 10%`. Weights, sizes, materials and tank levels can be estimates, but positions and limits can't.
- **Numbers** have nothing between their thousands. One that's written as one or two digits, the first not 0, then a dot and exactly three digits, such as `1.150`, could be meant either way. It's refused wherever its unit is `mm`, `g`, `g/m`, `g/m2` or `kg/m3`, and in the `van` block also where it's `kg`. Write `1150`, or `1.1500` if the dot is a decimal point. Any other dot is read as a decimal point, so a part of `1.150 kg` weighs 1150 g.
- **A sheet** can have a thickness, as in `2 m x 1 m x 1.5 mm`, if its material is in `kg/m3` or `kg/l`.
- **A tank or a seat** weighs nothing itself, so add a `part` for that. Every trip has to `fill` every tank, in `%` or `l`. `0% to 100%` covers any level. If the capacity is an estimate, the worst case allows for liters that don't fit.
- **A passenger** needs a seat that's on board. If the seat has `qty 0`, or any assembly that it's in has, or it stays behind on that trip, the `passenger` line is refused.
- **`empty-front` and `empty-rear`** take a `left` or a `right`, for a van that's heavier on one side, as in `empty-rear 750 kg left 20 mm`.
- **Optional limits** in the `van` block are `min-front`, for steering and traction, and `max-side-difference`. Both are weights, and have no defaults. Every other setting is required.
- **Files can be joined,** as by `cat`, but each must end with a line ending before it's joined to another. Otherwise, if it ends in a comment, the next file's first line becomes part of that comment, and isn't counted. Any number of byte order marks are ignored at the very start of a line. Anywhere else one is a character like any other, so one inside a comment is part of that comment.

Single wheels aren't judged, only whole axles and whole sides, so one wheel can be overloaded on a trip that's within limits. No driver is assumed: give each trip a `passenger` line for its driver.

The remaining payload is the total's margin, or the two axles' margins together if that's less. It assumes that the extra weight is placed so that each axle stays within its own margin.

## Storage places

```
place "Roof" max 100 kg back 1800 mm
part "Solar panel" 12 kg qty 2 forward 600 mm in "Roof"
```

- **A place** goes wherever a seat can, is positioned the same way, and weighs nothing.
- **Its rating,** `max`, is optional and follows the name. It's for each copy, so quantities multiply it. It adds a row such as `In Roof` to the loads, and is a limit like any other. It doesn't reduce the remaining payload, but a broken one leaves none.
- **`in "Roof"`** can end a `part`, `sheet`, `cable`, `tank` or `assembly` line, before any `{`, unless that line is inside an assembly. The thing is positioned from the place, needs no `back` or `forward`, and doesn't take the place's quantity. All of it counts toward the rating, including what its tanks hold. It can't have a seat or a place inside.
- **Adding `in` to a line turns its position into an offset from that place.** If the garage is 3300 mm back, then `back 3300 mm in "Garage"` is 6600 mm back. So take the old position off the line.
- **Only `in` makes a thing count toward a rating.** One that merely has the same position, or is in the same assembly as the `place` line, doesn't count.
- **A place can't be in another.** If a roof box is a place, what's in it doesn't count toward the roof's rating.
- **A place that's left out** by `qty 0`, its own or an assembly's, isn't listed. Only a line that has `qty 0` itself can name it.

A trip with any place on board gets another table, whose rows each assume that nothing else changes. These are from examples/storage.van. A trip that's within limits has:

```
Any one place (kg)  Room left  Limited by
Roof                   76.000  In Roof
Rack                   10.000  In Rack
Garage                557.454  Rear axle
```

**Room left** is the most that can be added in that place, at its position, with the trip still within every limit. **Limited by** is the limit that one more gram would break, or in a tie the first among the loads. It can be a minimum that isn't listed there, which keeps an axle or a side on the ground.

A trip that's outside limits has:

```
Any one place (kg)  Removable  Take off
Roof                    0.000  won't do
Rack                   60.000    15.000
Garage                 45.000  won't do
```

**Removable** adds up the light ends of the trip's own cargo that's in that place and exactly at its position. Fittings never come off. **Take off** is the least of that whose removal brings the trip within every limit, and comes off both ends of the estimates alike. `won't do` means that no amount does. Unloading a rear rack loads the front axle, so enough for one limit can be too much for another.

## Leaving a fitting behind

```
trip "Winter" {
  without "Roof bars"
  without "Solar panel"
}
```

- **`without`** goes anywhere directly inside a trip, any number of times. It names a `part`, `sheet`, `cable` or `assembly` line that's outside every trip and assembly. Exactly one such line has to have that name, and a trip can only name it once. It may have `qty 0`.
- **On that trip,** the fitting stays behind with all its copies and all that's inside it, and adds nothing to any figure. A row `Stays behind`, under `Side to side`, lists the names in the trip's order. No other trip changes.
- **A tank** inside it still needs its `fill`, and holds nothing.
- **A place** inside it is in neither table. Every line that's `in` that place has to stay behind too, or have `qty 0` itself. Otherwise the `without` line is refused.
- **A seat** inside it can't take a passenger on that trip, and the `passenger` line is refused.
- **A seat, tank or place with exactly the same name,** at any depth, can't be on board on that trip, even unused. It has to be inside a fitting that stays behind, or be left out by `qty 0`, its own or an assembly's. Otherwise the `without` line is refused. So put a bench's `part` and its `seat` in one assembly.

## What's proved

The program reads the file, makes a list of weights and their positions for each trip, judges that list, and prints the report. The judging is proved, and so are some steps of the reading. That the right numbers get from the file to the list, and from there to the report, is only tested.

Working out one line:
- Reading `A to B` or `A +- B` keeps both ends as they're written. Reading `A +- N%` moves them outward by less than the finest unit, such as a milligram. The expected value is the middle, to that unit.
- Sizes, materials and quantities are multiplied exactly. Each end of the weight is then rounded outward by less than a gram, and the expected weight to the nearest gram.
- One step of nesting adds its offset and multiplies its quantity exactly.
- The weight that's worked out from a tank's level, capacity and density covers what it really holds, wherever those fall within their estimates.

What's on board, for any file that's accepted:
- There's at least one trip, and none is dropped.
- No weight is dropped: each fitting, and each trip, has as many weights as it has `part`, `sheet`, `cable`, `tank` and `passenger` lines. The empty van has one weight on each axle.
- Every trip fills every tank, however deeply it's nested.
- A fitting stays behind on just the trips that name it in a `without` line. Only an outermost `part`, `sheet`, `cable` or `assembly` can.
- A trip's list has the empty van, the fittings that don't stay behind, what their tanks hold on that trip, and its own cargo and passengers, each once, and nothing else.
- Every passenger that's listed directly in a trip names a seat that's on board. Neither that seat nor any assembly around it has `qty 0` or stays behind.
- When a fitting stays behind, so do the places that were found in it, and no others. Finding them is only tested.
- No passenger sits in a seat that has the name of a fitting that stays behind, and no place that was found with such a name is on board. The same rule for tanks and for empty seats is only tested.

Judging a trip's list, for a van at rest on level ground. The weights are the ones that were rounded to whole grams:
- The expected front and rear axle loads add up to the total in whole grams, and so do the two sides. Each is right to the nearest gram, and the balance point to the nearest millimeter.
- Adding a gram or more of expected weight behind the rear axle lowers the front's exact load. Once they're rounded to grams, the front's expected load and worst cases never rise. They all fall if even the weight's light end takes a gram off the front.
- A trip that's within limits meets every limit, including each place's rating, and keeps both axles and both sides on the ground, at all weights within the estimates. If a trip is outside limits, some such weights really break one.
- A margin is the most, in whole grams, that its limit could be tightened by and still be met in the worst case.
- There's a remaining payload just when a trip is within limits. All of it fits if it goes over the middle of the front axle, up to that axle's margin, and the rest over the middle of the rear axle, in no storage place. Nothing that's more than a gram heavier fits, wherever it's put.
- Adding up to a place's Room left, at that place's position, keeps a trip within limits, and adding more doesn't. One gram more breaks the limit under Limited by, and none that comes before it.
- Removable is the sum of the light ends of the trip's cargo that's in that place and at its position.
- Removing exactly a place's Take off brings a trip within limits, and nothing less does. It can come from any of the things that are in that place and at its position, if both ends of their estimates fall alike. It's never more than Removable, and `won't do` means that no amount up to Removable works.

The verdict and the exit code:
- A heading says "within limits" just when its list of weights is within limits. That each trip's heading gets the right list is only tested.
- If the file is accepted and the report is written, the code is 0 when every trip is within limits, and otherwise 1. Given a valid command line, other than `--help`, there's no other way to get 0 or 1.
- It's 2, with no report, if a mistake is found in the file, and 3 if writing the report fails.

The proofs don't cover a run that's cut short, by a crash or by a closed pipe.

## What's only tested

- Splitting the text into statements, and the size of each unit.
- Which files are accepted or refused. That includes refusing a dot that may be between thousands, a `passenger` in an assembly, and a place that stays behind but isn't empty.
- That each number is put to the right use: the van's settings, the directions, each line's own weight, quantity and position, the factors of a sheet or a cable, a tank's level, capacity and density, a passenger's position, and handing an assembly's position and quantity on to what's inside it.
- Finding the places: that none is missed, each one's position and rating, which fitting it's in, and which things are in it.
- That a file with no places, or with no `without`, gets the report that it always did.
- The rest of the report: the count on its first line, which figure goes in which cell, ranking the heaviest items, and that what stays behind is left out of Heaviest and the places' rows.

A model checks every line of the report on generated files, by trying every combination of the estimates' ends. Its files have up to three trips and three places, every kind of line, every form of estimate, fittings that stay behind, fittings that are named after seats, tanks and places, and limits that are set close to a worst case. It finds Room left and Take off by searching. It also checks that a trip is refused just when it uses a seat that isn't on board or a place that stays behind, or keeps a seat, tank or place whose name stays behind, and with which line and message, and that one trip's `without` lines don't change another's report. Another test adds a stray word to each example, or leaves one out, at each place in turn, and expects that line to be refused.

Numbers are checked against their ranges at run time, as the file is read.
