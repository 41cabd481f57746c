// Where all the copper is, in kilograms. It goes from the rock to a tub, from there to a cart, and
// is sold when the cart reaches the surface.
import bytes { Bytes }
import ./geology { Geology, tubs_per_cell }
import ./grid { Cell, are_adjacent, cell_count, is_surface }

// A tub of broken ore that's waiting for a cart.
pub data Tub { at: Cell, copper: Size }

pub data Cart {
  at: Cell,
  copper: Size = 0,
  errand: Cell? = none,  // where it's going for a tub
  delay: Size = 0,       // until it can move again, in hundredths of a tick
}

pub type Ore {
  pub readonly surveyed: Int,
  pub readonly unmined: List<Size>,
  pub readonly tubs: List<Tub> = [],  // oldest first
  pub readonly carts: List<Cart> = [],
  pub readonly sold: Int = 0,
} where unmined.size == cell_count
  // All the copper that there ever was is in the rock, in a tub, on a cart or sold.
  claim @unmined.sum() + @tubs.sum(tub => tub.copper) + @carts.sum(cart => cart.copper) + @sold
    == @surveyed
  claim every method { @surveyed == old @surveyed }

pub Ore is Bytes

pub fn Ore.survey(geology: Geology) -> Ore {
  unmined: List<Size> = List.filled_by(cell_count, cell => geology.grade(cell) * tubs_per_cell)
  Ore { surveyed: unmined.sum(), unmined }
}

pub fn Ore.tubs_at(self, cell: Cell) -> Int { @tubs.count(tub => tub.at == cell) }

// Breaks up to `grade` kilograms from the face, into a tub in the cell where the crew stands.
pub fn Ore.fill_tub(edit self, face: Cell, grade: Size, at: Cell) {
  copper = min(grade, @unmined[face])
  @unmined[face] -= copper
  @tubs.push(Tub { at, copper })
}

pub fn Ore.add_cart(edit self, at: Cell) { @carts.push(Cart { at }) }

pub fn Ore.set_errand(edit self, index: Size, errand: Cell?) { @carts[index].errand = errand }

pub fn Ore.set_delay(edit self, index: Size, delay: Size) { @carts[index].delay = delay }

pub fn Ore.roll(edit self, index: Size, to: Cell) {
  require index < @carts.size and are_adjacent(@carts[index].at, to)

  @carts[index].at = to
}

// Loads the oldest tub in the cart's cell, if there is one.
pub fn Ore.load(edit self, index: Size) {
  at = @carts[index].at
  oldest = @tubs.find_where(tub => tub.at == at) else return
  tub = @tubs.remove(oldest)
  @carts[index].copper += tub.copper
}

pub fn Ore.sell(edit self, index: Size) {
  require index < @carts.size and is_surface(@carts[index].at)

  @sold += @carts[index].copper
  @carts[index].copper = 0
}
