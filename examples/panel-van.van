# A made-up conversion. Use your own van's plate and weighbridge ticket.

van "Long panel van" {
  wheelbase    4035 mm
  track        1800 mm
  empty-front  1320 kg +- 10 kg
  empty-rear   860 kg +- 10 kg
  max-front    1850 kg
  max-rear     2000 kg
  max-total    3500 kg
  min-front    1000 kg
  max-side-difference 250 kg
}

assembly "Kitchen" back 2200 mm left 550 mm {
  part "Fridge" 28 kg forward 350 mm
  part "Hob, oven and sink" 34 kg
  assembly "Drawer" qty 4 back 300 mm {
    part "Runner" 420 g qty 2
    part "Screw" 1.8 g qty 24
  }
}

part "Awning" 32 kg back 2900 mm right 1000 mm

trip "Weekend for two" {
  part "Bags and food" 40 kg to 70 kg back 4300 mm
}
