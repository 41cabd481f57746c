import ./grid { cell_at }

test "copper goes from the face to a tub, to a cart and then to market" {
  var ore = Ore.survey(Geology.uniform(:vein))
  (face, stand) = (cell_at(1, 1), cell_at(0, 1))
  ore.fill_tub(face, 120, stand)
  expect ore.unmined[face] == 360 and ore.tubs == [Tub { at: stand, copper: 120 }]

  ore.add_cart(cell_at(0, 0))
  ore.load(0)
  expect ore.carts[0].copper == 0  // The tub isn't in its cell.

  ore.roll(0, stand)
  ore.load(0)
  ore.roll(0, cell_at(0, 0))
  ore.sell(0)
  expect ore.sold == 120 and ore.tubs.is_empty() and ore.carts[0].copper == 0
}
