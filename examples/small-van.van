van "Small van" {
  wheelbase   3000 mm
  track       1600 mm
  empty-front 1150 kg     # The axle loads before the conversion.
  empty-rear  750 kg
  max-front   1550 kg
  max-rear    1450 kg
  max-total   2800 kg
}

material "Ply"   8.2 kg/m2 +- 5%
material "Cable" 190 g/m
material "Water" 1 kg/l

seat "Driver" back 900 mm left 400 mm

assembly "Kitchen" back 2200 mm left 500 mm {
  sheet "Panel" 900 mm x 600 mm of "Ply" qty 6
  cable "Fridge feed" 4.5 m of "Cable" qty 2
  part "Fridge" 21 kg forward 300 mm
  tank "Fresh" 40 l of "Water" back 400 mm
}

trip "Cycling" {
  passenger "Ann" 68 kg in "Driver"
  fill "Fresh" 100%
  part "Bike and rack" 30 kg to 40 kg back 4200 mm
}
