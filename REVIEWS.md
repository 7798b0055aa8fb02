# Reviews

The owner has settled questions 1 to 10 below. Cases 1 and 6 are now refused, the others stay as built, and the three small things are mended.

## 2027-01-08, at e2596c9

**No bug was found.**

### What was tried
All of this was on the built program.
- 20,000 generated files, against a separate model in exact fractions. They mixed nesting, `qty 0`, every unit and form of estimate, tanks, seats, places, `without`, shared names, and limits within a gram of a worst case. All 15,189 reports agreed in every row and in the exit code, and all 4,811 refusals had a right message.
- 10,000 damaged copies of the examples, and each example cut short at every byte. Each got a report or a refusal, and none crashed. A cut between two trips leaves a valid file, which is reported with fewer trips.
- Odd names and numbers, comments that look like statements, every line ending, a second van, a van in an assembly, a trip in a trip, and a misplaced `without`.
- Bad options, a folder, a link, closed input and output, a full disk, and a report piped back in.
- A million parts (1.1 s, 590 MB), 100,000 each of materials, tanks, seats, places and trips, 3,000 trips that each leave one of 3,000 parts behind, and 99,900 parts in blocks 999 deep. None took over 2 s.

### For the owner to decide
Each of these is as README.md or NOTES.md describes it, but could hurt a user. The worst come first. To try one, put it below the README's `van` block and its `material "Water"`.

1. **A seat stays on board when the part with its name stays behind.** The README says to add a `part` for a seat's weight. If the two aren't in one assembly, this trip is within limits with 80 kg to spare. It says `Stays behind  Bench`, and still counts Cleo. With her bench on board, the van is 20 kg over. Should a `without` be refused if a seat, a tank or a place with that name would stay on board?

       part "Load" 750 kg back 2 m
       part "Bench" 100 kg back 2 m
       seat "Bench" back 2 m
       trip "T" {
         without "Bench"
         passenger "Cleo" 70 kg in "Bench"
       }

   A place does the same, so bikes can ride on a rack that's listed as staying behind. So does a tank. Below, the can stays behind, but its water still lightens the front, and the trip passes by 10 kg. With no water, the front axle is 30 kg over.

       part "Load" 430 kg back 0 m
       part "Can" 2 kg back 4200 mm
       tank "Can" 100 l of "Water" back 4200 mm
       trip "T" {
         without "Can"
         fill "Can" 100%
       }

2. **A part beside a `place` line doesn't count toward its rating,** and can't be given an `in` there. This is within limits, with 0 kg `In Roof` and 100 kg of room left. Should the report point out weight that's at a rated place's position, but not in it?

       assembly "Bars" back 1800 mm {
         place "Roof" max 100 kg
         part "Tent" 150 kg
       }
       trip "T" {
       }

3. **Single wheels aren't judged.** A trip with `part "A" 690 kg back 3 m left 800 mm` is within limits. That puts about 1,065 kg on one wheel of an axle that's rated for 1,450 kg. Only the optional `max-side-difference` could fail it. Should there be a limit for each wheel?

4. **`won't do` can be shown where leaving the cargo at home would do.** With `place "Rack" max 60 kg back 4200 mm`, and `part "Gear" 0 kg to 80 kg in "Rack"` as a trip's only cargo, the row reads `Rack  0.000  won't do`, since only light ends are removable. Should the table say when emptying a place is enough?

5. **An outermost tank keeps its place from staying behind, even at 0%.** With `tank "Shower" 20 l of "Water" in "Roof"`, a trip that leaves the roof's assembly behind gets `the place "Roof" stays behind, but isn't empty`. The message doesn't say what's in the place, and `without` can't name a tank, so it needs an assembly around it. This gives no wrong verdict. Should `without` take a tank?

## 2027-01-08, at 2a7446c

**No bug was found.** The code is the same as above, so this review looked elsewhere.

### What was tried
All of this was on the built program.
- 8,000 generated files, each edited and run again. About 40% had an extreme van, with a wheelbase as short as a micrometer or as long as 100 m.
  - Each Room left (2,591) was written back as cargo. It fitted, and one gram more broke the limit that was named. Each Take off (1,449) was enough, and one gram less wasn't.
  - `without` gave the same figures as deleting the fittings (2,525 files). Shuffling the statements changed no figure, and Heaviest still added up with a small `--top`.
- The builds from before places and before `without`, on those files that use neither (2,188) or no `without` (5,475). Every report and exit code was the same. The owner's 23 cases also pass.
- Input that comes a byte at a time, from a terminal, a named pipe or `<(…)`. Nonblocking pipes, a writer or a reader that stalls for 70 s, signals while reading and writing, a limit on the output's size, odd file names, UTF-16, and markers from a merge. No partial run exited with 0 or 1.
- Numbers and options around 2^63 and 2^64, 20,000 of the heaviest parts at the farthest positions, a van that weighs nothing, a Room left that's limited by lifting an axle or a side, and cargo and `without` at and beyond the deepest nesting.
- 200,000 parts with 1, 3 and 20 trips, where ten places added at most a third to the time. Also 200,000 passengers, 500 tanks on 500 trips, and lines of 10 MB. None took over 2 s.

### For the owner to decide
These are in addition to the five above, and are tried in the same way. Each follows the rules as they're written, but passes a van that's overloaded as its user meant it. The worst come first.

6. **A dot between thousands is read as a decimal point.** Much of Europe writes 1150 kg as `1.150 kg`. With `empty-front 1.150 kg` in the `van` block, and `part "Load" 500 kg back 0 m` as a trip's cargo, the trip passes with 1,548.850 kg to spare. With `1150 kg`, the front axle is 100 kg over. `back 4.200 mm` is taken in the same way, though `1,150 kg` is refused. Should an empty axle of a few kilograms, or millimeters with three decimals, be refused?

7. **A place can't count toward another's rating,** as a box on a roof would. `in` is refused on a `place` line, and on an assembly around one. This puts 130 kg on a roof that's rated for 100 kg, and passes with 40 kg of room left there. Putting the skis `in "Roof"` catches that, but leaves the box's rating unchecked. Should a place be able to be in another?

       place "Roof" max 100 kg back 1800 mm
       place "Box" max 75 kg back 1800 mm
       part "Box and panels" 60 kg in "Roof"
       trip "T" {
         part "Skis" 70 kg in "Box"
       }

8. **An assembly's forgotten position isn't noticed if all its members have offsets.** They're then measured from the front axle. This passes with 147.333 kg to spare on the rear axle. With `back 3300 mm` on the assembly, that axle is 72.667 kg over. Should an outermost assembly need a position, even if it's `back 0 m`?

       part "Load" 550 kg back 3 m
       assembly "Garage" {
         part "Battery" 80 kg forward 200 mm
         part "Motorbike" 120 kg back 200 mm
       }
       trip "T" {
       }

9. **Adding `in` to a line that already has its position moves it.** That's a likely edit when an older file gets places. Without the `in`, this front axle is 40 kg over. With it, the battery is 6.6 m back and the trip passes. Should an offset from a place be refused if it's longer than the wheelbase?

       place "Garage" back 3300 mm
       part "Load" 450 kg back 0 m
       part "Battery" 100 kg back 3300 mm in "Garage"
       trip "T" {
       }

10. **A trip needs no driver,** though it needs a `fill` for every tank. With `part "Load" 880 kg back 1800 mm` and `seat "Driver" back 900 mm`, an empty trip passes with 20 kg to spare. A driver of 70 kg puts it 50 kg over. Should the report say when a van has seats and nobody is on board?

### Small things
None of these gives a wrong verdict.
- `empty-front` and `empty-rear` take a `left` or a `right`, for a van that's heavier on one side. Neither README.md nor NOTES.md says so.
- With 1,200 trips, the first line reads `1200 of 1,200 trips`.
- If two files that each begin with a byte order mark are joined by `cat`, the second mark is refused as part of a keyword. It's invisible, so the message seems to say that `part` can't be used, and then lists `part` among those that can.
