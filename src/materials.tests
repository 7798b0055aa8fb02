import ./sample_files { bare_trip, loads_of, refusal }

const stock = """
  material "Ply" 8.2 kg/m2 +- 5%
  material "Aluminum" 2700 kg/m3
  material "Copper" 190 g/m
  """

// Returns the low, expected and high weights of the thing on `line`.
fn grams_of(line: Str) -> (Int, Int, Int) {
  weight = loads_of(["{line} back 1 m", stock, bare_trip])[0].weight
  (weight.low, weight.expected, weight.high)
}

test "a sheet is weighed by its area, or by its volume" {
  expect grams_of(`sheet "Side" 900 mm x 60 cm of "Ply"`) == (4206, 4428, 4650)
  expect grams_of(`sheet "Tray" 2 m x 1 m x 1.5 mm of "Aluminum" qty 2`) == (16_200, 16_200, 16_200)
}

test "a cable is weighed by its length" {
  expect grams_of(`cable "Feed" 4.5 m of "Copper"`) == (855, 855, 855)
}

test "an estimated size and an estimated material compound" {
  expect grams_of(`sheet "Side" 1 m +- 10% x 1 m of "Ply"`) == (7011, 8200, 9471)
}

test "a material has to be defined once, and suit its use" {
  expect refusal([`cable "Feed" 1 m of "Gold"`, stock]) == `1: there's no material named "Gold"`
  expect refusal([`material "Ply" 1 kg/m2`, stock]) == `2: there's already a material named "Ply"`
  expect refusal([`cable "Feed" 1 m of "Ply"`, stock])
    == `1: a cable needs a material in g/m or kg/m, and "Ply" isn't`
  expect refusal([`sheet "Side" 1 m x 1 m x 9 mm of "Ply"`, stock])
    == `1: a sheet with a thickness needs a material in kg/m3 or kg/l, and "Ply" isn't`
  expect refusal([`sheet "Tray" 1 m x 1 m of "Aluminum"`, stock])
    == `1: a sheet with no thickness needs a material in g/m2 or kg/m2, and "Aluminum" isn't`
}
