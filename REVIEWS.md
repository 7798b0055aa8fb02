# Reviews

## 2027-01-08, at e2596c9

**No bug was found.**

### What was tried
All of this was on the built program.
- 20,000 generated files, against a separate model in exact fractions. They mixed nesting, `qty 0`, every unit and form of estimate, tanks, seats, places, `without`, shared names, and limits within a gram of a worst case. All 15,189 reports agreed in every row and in the exit code, and all 4,811 refusals had a right message.
- 10,000 damaged copies of the examples, and each example cut short at every byte. Each got a report or a refusal, and none crashed. A cut between two trips leaves a valid file, which is reported with fewer trips.
- Odd names and numbers, comments that look like statements, every line ending, a second van, a van in an assembly, a trip in a trip, and a misplaced `without`.
- Bad options, a folder, a link, closed input and output, a full disk, and a report piped back in.
- A million parts (1.1 s, 590 MB), 100,000 each of materials, tanks, seats, places and trips, 3,000 trips that each leave one of 3,000 parts behind, and 99,900 parts in blocks 999 deep. None took over 2 s.

### For the owner to decide
Each of these is as README.md or NOTES.md describes it, but could hurt a user. The worst come first. To try one, put it below the README's `van` block and its `material "Water"`.

1. **A seat stays on board when the part with its name stays behind.** The README says to add a `part` for a seat's weight. If the two aren't in one assembly, this trip is within limits with 80 kg to spare. It says `Stays behind  Bench`, and still counts Cleo. With her bench on board, the van is 20 kg over. Should a `without` be refused if a seat, a tank or a place with that name would stay on board?

       part "Load" 750 kg back 2 m
       part "Bench" 100 kg back 2 m
       seat "Bench" back 2 m
       trip "T" {
         without "Bench"
         passenger "Cleo" 70 kg in "Bench"
       }

   A place does the same, so bikes can ride on a rack that's listed as staying behind. So does a tank. Below, the can stays behind, but its water still lightens the front, and the trip passes by 10 kg. With no water, the front axle is 30 kg over.

       part "Load" 430 kg back 0 m
       part "Can" 2 kg back 4200 mm
       tank "Can" 100 l of "Water" back 4200 mm
       trip "T" {
         without "Can"
         fill "Can" 100%
       }

2. **A part beside a `place` line doesn't count toward its rating,** and can't be given an `in` there. This is within limits, with 0 kg `In Roof` and 100 kg of room left. Should the report point out weight that's at a rated place's position, but not in it?

       assembly "Bars" back 1800 mm {
         place "Roof" max 100 kg
         part "Tent" 150 kg
       }
       trip "T" {
       }

3. **Single wheels aren't judged.** A trip with `part "A" 690 kg back 3 m left 800 mm` is within limits. That puts about 1,065 kg on one wheel of an axle that's rated for 1,450 kg. Only the optional `max-side-difference` could fail it. Should there be a limit for each wheel?

4. **`won't do` can be shown where leaving the cargo at home would do.** With `place "Rack" max 60 kg back 4200 mm`, and `part "Gear" 0 kg to 80 kg in "Rack"` as a trip's only cargo, the row reads `Rack  0.000  won't do`, since only light ends are removable. Should the table say when emptying a place is enough?

5. **An outermost tank keeps its place from staying behind, even at 0%.** With `tank "Shower" 20 l of "Water" in "Roof"`, a trip that leaves the roof's assembly behind gets `the place "Roof" stays behind, but isn't empty`. The message doesn't say what's in the place, and `without` can't name a tank, so it needs an assembly around it. This gives no wrong verdict. Should `without` take a tank?
