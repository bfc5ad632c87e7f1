test "a box's top is drawn as far above its tile as the box is tall" {
  tile = Tile { x: 0.0, y: 0.0, width: 10.0, depth: 20.0 }
  expect flat(tile, 0.0, 50).points == "0.00,0.00 8.66,4.50 -8.66,13.50 -17.32,9.00"
  expect cuboid(tile, 0.0, 3.0)[2].points == "0.00,-3.00 8.66,1.50 -8.66,10.50 -17.32,6.00"
}
