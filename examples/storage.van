# A made-up van with storage places. Use the ratings of your own roof and rack.

van "Small van" {
  wheelbase   3000 mm
  track       1600 mm
  empty-front 1150 kg
  empty-rear  750 kg
  max-front   1550 kg
  max-rear    1450 kg
  max-total   2800 kg
}

part "Solar panel" 12 kg qty 2 forward 600 mm in "Roof"

assembly "Roof bars" back 1800 mm {
  part "Bar" 4 kg qty 3
  place "Roof" max 100 kg
}

place "Rack" max 60 kg back 4200 mm
place "Garage" back 3300 mm

trip "Weekend" {
  part "Bike" 20 kg to 25 kg qty 2 in "Rack"
}

trip "With a friend" {
  part "Bike" 20 kg to 25 kg qty 3 in "Rack"
  assembly "Luggage" in "Garage" {
    part "Bag" 15 kg qty 3
  }
}

trip "Winter" {
  without "Roof bars"
  without "Solar panel"
}
