# A made-up conversion. Use your own van's plate and weighbridge ticket.

van "Long panel van" {
  wheelbase    4035 mm
  track        1800 mm
  empty-front  1320 kg +- 10 kg
  empty-rear   860 kg +- 10 kg
  max-front    1850 kg
  max-rear     2000 kg
  max-total    3500 kg
  min-front    1000 kg
  max-side-difference 250 kg
}

material "Poplar ply"     450 kg/m3 +- 8%
material "Floor board"    8.2 kg/m2 +- 5%
material "Battery cable"  390 g/m
material "Twin cable"     75 g/m
material "Water"          1 kg/l
material "Diesel"         0.82 kg/l to 0.845 kg/l
material "Propane"        0.51 kg/l

assembly "Cab" back 950 mm {
  seat "Driver" left 450 mm
  seat "Co-driver" right 450 mm
  part "Swivel base" 13 kg qty 2
}

# The van was weighed with its fuel tank empty.
tank "Fuel" 90 l of "Diesel" back 1100 mm

assembly "Floor and lining" back 3200 mm {
  sheet "Floor" 3700 mm x 1870 mm of "Floor board"
  sheet "Wall panel" 2440 mm x 1220 mm x 6 mm of "Poplar ply" qty 7
  part "Insulation and glue" 25 kg to 40 kg
}

assembly "Kitchen" back 2200 mm left 550 mm {
  sheet "Carcass panel" 900 mm x 600 mm x 15 mm of "Poplar ply" qty 6
  part "Fridge" 28 kg forward 350 mm
  part "Hob, oven and sink" 34 kg
  assembly "Drawer" qty 4 back 300 mm {
    sheet "Box" 900 mm x 500 mm x 12 mm of "Poplar ply"
    part "Runner" 420 g qty 2
    part "Screw" 1.8 g qty 24
  }
}

assembly "Bench" back 2000 mm right 400 mm {
  part "Belted frame" 62 kg
  seat "Bench"
}

assembly "Bed" back 4400 mm {
  part "Frame and slats" 48 kg +- 10%
  part "Mattress" 22 kg
}

assembly "Electrics" back 4200 mm right 600 mm {
  part "Battery" 24 kg qty 3
  part "Inverter and chargers" 23 kg
  cable "Alternator feed" 5.5 m of "Battery cable" qty 2 forward 2 m
  cable "Circuits" 60 m to 90 m of "Twin cable" forward 1 m left 600 mm
}

assembly "Plumbing" back 4250 mm left 600 mm {
  part "Tanks, pump and boiler" 31 kg
  tank "Fresh water" 140 l of "Water"
  tank "Gray water" 90 l of "Water" forward 1200 mm right 600 mm
  assembly "Gas bottle" qty 2 back 500 mm {
    part "Cylinder" 12 kg
    tank "Gas" 21.5 l of "Propane"
  }
}

part "Awning" 32 kg back 2900 mm right 1000 mm

trip "Weekend for two" {
  passenger "Ann" 68 kg in "Driver"
  passenger "Ben" 84 kg in "Co-driver"
  fill "Fuel" 100%
  fill "Fresh water" 60 l
  fill "Gray water" 0%
  fill "Gas" 100%
  part "Bags and food" 40 kg to 70 kg back 4300 mm
}

trip "Summer with bikes" {
  passenger "Ann" 68 kg in "Driver"
  passenger "Ben" 84 kg in "Co-driver"
  passenger "Cleo" 35 kg +- 5 kg in "Bench"
  fill "Fuel" 10% to 100%
  fill "Fresh water" 100%
  fill "Gray water" 0% to 30%
  fill "Gas" 100%
  part "Bags and food" 90 kg to 150 kg back 4600 mm
  assembly "Bike rack" back 5500 mm {
    part "Rack" 21 kg
    part "Electric bike" 26 kg +- 2 kg qty 3
  }
}
