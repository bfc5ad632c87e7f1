// An order for some copies of one part, and where each copy is.
import json { Json }
import time
import ./printing { Name, Part, Quantity }

pub type OrderId = Int
pub type BuildId = Int

pub type Place = waiting | build(BuildId)

// Some of an order's copies, which are all in one place.
pub data Copies { order: OrderId, from: Place, count: Quantity }

// A part's shape only decides how it's drawn.
pub table Shape | label: Str {
  block         | "Block"
  bracket       | "Bracket"
  fins          | "Fins"
  tube          | "Tube"
  nozzle        | "Nozzle"
  wheel         | "Wheel"
}

pub data Details { name: Name, customer: Text, shape: Shape, part: Part, due: time.Date }

pub type Order {
  pub details: Details,
  pub readonly quantity: Quantity,
  pub readonly waiting: Int,
  // What's on each build's plate, and how much of that turned out to be scrap.
  pub readonly placed: Map<BuildId, Quantity>,
  pub readonly scrapped: Map<BuildId, Quantity> = Map(),
}
  // Every copy is counted once, either as good in a build or as waiting.
  claim @waiting >= 0 and @waiting + @placed.values().sum() - @scrapped.values().sum() == @quantity
  claim every build, scrap in @scrapped { @placed.get(build) is some(copies) and scrap <= copies }

pub Order is Json

pub fn Order.new(details: Details, quantity: Quantity) -> Order {
  Order { details, quantity, waiting: quantity, placed: Map() }
}

// The same thing is ordered, and as many of it, wherever the copies are.
pub spec fn is_same_order(one: Order, other: Order) -> Bool {
  one.details == other.details and one.quantity == other.quantity
}

pub fn Order.copies_in(self, place: Place) -> Int {
  match place {
    :waiting => @waiting
    :build(id) => @placed.get(id) else 0
  }
}

pub fn Order.scrap_in(self, build: BuildId) -> Int { @scrapped.get(build) else 0 }

pub fn Order.good_in(self, build: BuildId) -> Int { @copies_in(:build(build)) - @scrap_in(build) }

pub fn Order.copies_placed(self) -> Int { @quantity - @waiting }

pub fn Order.area_in(self, build: BuildId) -> Int {
  @details.part.footprint * @copies_in(:build(build))
}

// Puts some waiting copies in a build.
pub fn Order.place(edit self, build: BuildId, count: Quantity) {
  require count <= @waiting

  @placed[build] = @copies_in(:build(build)) + count
  @waiting -= count
}

// Sends some of a build's copies back to wait.
pub fn Order.take_back(edit self, build: BuildId, count: Int) {
  require 0 <= count <= @good_in(build)

  left = @copies_in(:build(build)) - count
  if left == 0 { _ = @placed.swap_remove(build) } else { @placed[build] = left }
  @waiting += count
}

// Says how many of a build's copies are scrap. Each of those waits to be printed again.
pub fn Order.set_scrap(edit self, build: BuildId, count: Int) {
  require 0 <= count <= @copies_in(:build(build)), @scrap_in(build) - count <= @waiting
  claim is_same_order(old self, self) and identical(@placed, old @placed)
  claim @scrap_in(build) == count
  claim every other: BuildId {
    other == build or @scrapped.get(other) == (old @scrapped).get(other)
  }

  @waiting += count - @scrap_in(build)
  if count == 0 { _ = @scrapped.swap_remove(build) } else { @scrapped[build] = count }
}

// Only waiting copies are added or dropped.
pub fn Order.set_quantity(edit self, quantity: Quantity) {
  require quantity >= @copies_placed()

  @waiting += quantity - @quantity
  @quantity = quantity
}
