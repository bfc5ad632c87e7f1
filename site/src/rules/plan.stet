// The whole plan. Other files can only change it through the functions here and in settings.stet,
// and each of those is proved to keep the claims below.
import json { Json }
import ./clock { Minute }
import ./crew { Crew, PersonId, job_minutes }
import ./orders { BuildId, Copies, Details, Order, OrderId, is_same_order }
import ./printing { Alloy, HourlyDollars, Lot, Printer, Quantity, SquareCm }
import ./schedule { Job }

part settings

pub const printer_count = 2

pub type PrinterId = Int where 0 <= it < printer_count

// This reaches a million years each way. It only stops a damaged file from overflowing a sum.
pub type Earliest = Minute where -(1 << 39) <= it <= 1 << 39

pub type Orders = Map<OrderId, Order>

// How many of each order's copies in one build are scrap. An order that's left out has none.
pub type Scrap = Map<OrderId, Int>

// How a build really went. It has the rate that the build was loaded with, so that its cost
// depends on nothing else, not even on the computer's clock.
pub data Report { loader: PersonId, start: Earliest, stop: Earliest, hourly_rate: HourlyDollars }
  where start + job_minutes < stop

pub fn Report.load(self) -> Job { Job { person: @loader, start: @start } }

pub fn Report.print_minutes(self) -> Size { @stop - @start - job_minutes }

pub data Build {
  key id: BuildId,
  printer: PrinterId,
  alloy: Alloy,
  not_before: Earliest,
  // Settings that it goes by in place of its printer's. settings.stet says when it has these.
  loaded_with: Printer? = none,
  report: Report? = none,
}

// Settings that a printer no longer has. They still go for a loading that began before `until`.
pub data PastSettings { settings: Printer, until: Minute }

// Why a change can't be made. Something is `gone` if it was removed after the change was chosen.
pub type Refusal =
  | gone
  | other_alloy(holds: Alloy)
  | no_room(free: Int)
  | overfills(BuildId)
  | too_full_to_move(BuildId)
  | fits_neither_plate(largest: Int)
  | too_much_metal
  | already_placed(copies: Int)
  | already_loaded(BuildId)
  | past
  | alters_past(List<BuildId>)
  | plan_changed
  | not_yet
  | stops_too_soon
  | not_in(who: Text)
  | loading_another(who: Text, build: BuildId)
  | printer_taken(by: BuildId)
  | scrap_out_of_range(part: Text, most: Int)
  | too_few_waiting(part: Text, needed: Int, waiting: Int)
  | reported(BuildId)
  | upsets_report(BuildId)

pub type Plan {
  pub crew: Crew,
  pub readonly printers: [Printer; printer_count],
  // Each printer's are in the order that they were replaced.
  pub readonly past_settings: [List<PastSettings>; printer_count] = [[], []],
  pub readonly orders: Map<OrderId, Order> = Map(),
  // Each printer runs its builds in this order.
  pub readonly builds: List<Build> = [],
  next_order: OrderId = 1,
  next_build: BuildId = 1,
}
  // Copies are only ever in a build that exists, and that's of their own alloy.
  // allow(slow-guard): A plan has a few hundred builds at most.
  claim every _, order in @orders {
    every id, _ in order.placed {
      any build in @builds { build.id == id and build.alloy == order.details.part.alloy }
    }
  }
  // Only a reported build has scrap.
  // allow(slow-guard): A plan has a few hundred builds at most.
  claim every _, order in @orders {
    every id, _ in order.scrapped {
      any build in @builds { build.id == id and build.report is not none }
    }
  }
  // No build exceeds its plate's usable area. That's its printer's plate, or the one that it was
  // loaded on, which it may still have after the clock is put back and it stops counting as loaded.
  // allow(slow-guard): A plan has a few hundred builds at most.
  claim every build in @builds {
    area_of(@orders, build.id) <= @printers[build.printer].usable_area
      or (build.loaded_with is some(settings)
        and area_of(@orders, build.id) <= settings.usable_area)
  }
  // An id means one thing.
  // allow(slow-guard): A plan has a few hundred builds at most.
  claim every later in 0..@builds.size {
    every earlier in 0..later { @builds[earlier].id != @builds[later].id }
  }
  claim every build in @builds { build.id < @next_build }
  claim every id, _ in @orders { id < @next_order }

pub Plan is Json

pub fn Plan.new(crew: Crew, printers: [Printer; printer_count]) -> Plan { Plan { crew, printers } }

// Ids count up from 1, so only a damaged file has any others.
pub fn Plan.has_ordinary_ids(self) -> Bool {
  ids = @builds.map(build => build.id) + [@next_order, @next_build]
  ids.all(id => 1 <= id <= 1 << 40)
}

pub fn area_of(orders: Map<OrderId, Order>, build: BuildId) -> Int {
  orders.values().sum(order => order.area_in(build))
}

pub fn Plan.order(self, id: OrderId) -> read Order { @orders.get(id) else fail Refusal.gone }

pub fn Plan.build(self, id: BuildId) -> Build { @builds[@position_of(id)] }

fn Plan.position_of(self, id: BuildId) -> Size {
  @builds.find_where(build => build.id == id) else fail Refusal.gone
}

// A reported build stays where it is, with the copies that it has.
fn Plan.check_unreported(self, id: BuildId) {
  claim fails == @is_reported(id)

  if @builds.any(build => build.id == id and build.report is not none) { fail Refusal.reported(id) }
}

pub spec fn Plan.is_reported(self, id: BuildId) -> Bool {
  any build in @builds { build.id == id and build.report is not none }
}

pub fn Plan.largest_plate(self) -> SquareCm {
  max(@printers[0].usable_area, @printers[1].usable_area)
}

// Some of its copies wait, and no build could take one.
pub fn Plan.has_no_plate_for(self, order: Order) -> Bool {
  claim result
    == (order.waiting > 0
      and every printer in @printers { order.details.part.footprint > printer.usable_area })

  order.waiting > 0 and order.details.part.footprint > @largest_plate()
}

// Each order's waiting copies, with those that are due soonest first.
pub fn Plan.waiting_copies(self) -> List<Copies> {
  claim result.all_distinct(copies => copies.order)
  claim every copies in result {
    copies.from == :waiting
      and @orders.get(copies.order) is some(order)
      and copies.count == order.waiting
  }

  claim every id, order in @orders {
    order.waiting == 0 or any copies in result { copies.order == id }
  }

  ids = @orders.keys().filter(id => @orders[id].waiting > 0)
  ids
    .sorted_by(id => (@orders[id].details.due.day_number(), id))
    .map(id => Copies { order: id, from: :waiting, count: @orders[id].waiting })
}

// The room for more parts, which is always that of the present plate.
pub fn Plan.free_area(self, build: Build) -> Int {
  claim result + area_of(@orders, build.id) == @printers[build.printer].usable_area

  @printers[build.printer].usable_area - area_of(@orders, build.id)
}

// How many of an order's copies the plan has in a build, counting scrap.
pub spec fn Plan.copies(self, id: OrderId, build: BuildId) -> Int {
  order = @orders.get(id) else return 0
  order.placed.get(build) else 0
}

pub spec fn Plan.scrap(self, id: OrderId, build: BuildId) -> Int {
  order = @orders.get(id) else return 0
  order.scrapped.get(build) else 0
}

// How many of an order's copies are in these lots.
pub spec fn copies_among(lots: [Lot], id: OrderId) -> Int {
  lots.sum(lot => if lot.order == id { lot.copies } else { 0 })
}

// These lots are just what's in a build. Each is of its order's part, and has all the copies that
// the order has there, and no order is left out or listed twice.
pub spec fn Plan.are_lots_of(self, build: BuildId, lots: [Lot]) -> Bool {
  are_right = every lot in lots {
    @orders.get(lot.order) is some(order)
      and lot.part == order.details.part
      and order.placed.get(build) == lot.copies
  }

  are_right and every id, _ in @orders { copies_among(lots, id) == @copies(id, build) }
}

pub fn Plan.lots(self, build: BuildId) -> List<Lot> {
  claim @are_lots_of(build, result)
  claim result == lots_among(@orders, @orders.size, build)
  claim result.sum(lot => lot.area()) == area_of(@orders, build)
  claim every planned in @builds {
    planned.id != build or result.all(lot => lot.part.alloy == planned.alloy)
  }

  var lots = List<Lot>()
  for id, order in @orders {
    invariant lots == lots_among(@orders, @orders.size - _rest.size(), build)
    invariant lots.sum(lot => lot.area())
      == @orders.values()[..@orders.size - _rest.size()].sum(seen => seen.area_in(build))
    invariant every other, _ in @orders {
      copies_among(lots, other) == if _rest.has(other) { 0 } else { @copies(other, build) }
    }

    copies = order.placed.get(build) else continue
    lots.push(Lot { order: id, part: order.details.part, copies })
  }

  lots
}

// Every build's lots. It goes through the orders once, where `lots` would for each build.
pub fn Plan.lots_by_build(self) -> Map<BuildId, List<Lot>> {
  claim every build: BuildId {
    listed(result, build) == lots_among(@orders, @orders.size, build)
  }

  var lots = Map<BuildId, List<Lot>>()
  for id, order in @orders {
    invariant every build: BuildId {
      listed(lots, build) == lots_among(@orders, @orders.size - _rest.size(), build)
    }

    spec earlier = lots
    for build, copies in order.placed {
      invariant every other: BuildId {
        listed(lots, other)
          == if _rest.has(other) {
            listed(earlier, other)
          } else {
            listed(earlier, other) + lot_in(id, order, other)
          }
      }

      lots.get_or_insert(build, []).push(Lot { order: id, part: order.details.part, copies })
    }
  }

  lots
}

pub spec fn listed(lots: Map<BuildId, List<Lot>>, build: BuildId) -> [Lot] {
  lots.get(build) else []
}

// What the first `count` orders have in a build.
spec fn lots_among(orders: Orders, count: Int, build: BuildId) -> [Lot] {
  if count <= 0 or count > orders.size { return [] }
  lots_among(orders, count - 1, build)
    + lot_in(orders.keys()[count - 1], orders.values()[count - 1], build)
}

spec fn lot_in(id: OrderId, order: Order, build: BuildId) -> [Lot] {
  copies = order.placed.get(build) else return []
  [Lot { order: id, part: order.details.part, copies }]
}

pub spec fn has_same_workshop(before: Plan, after: Plan) -> Bool {
  identical(after.crew, before.crew) and has_same_printers(before, after)
}

pub spec fn has_same_printers(before: Plan, after: Plan) -> Bool {
  after.printers == before.printers and after.past_settings == before.past_settings
}

// The orders, people and printers are the same, and there are as many builds.
pub spec fn differ_only_within_builds(before: Plan, after: Plan) -> Bool {
  identical(after.orders, before.orders)
    and has_same_workshop(before, after)
    and after.builds.size == before.builds.size
}

// No order but this one is added, changed or removed.
pub spec fn differ_only_at(before: Orders, after: Orders, id: OrderId) -> Bool {
  every other: OrderId {
    other == id or identical(after.get(other), before.get(other))
  }
}

// Nothing about an order differs, except perhaps how many of its copies are in one build, and so
// how many wait.
spec fn differs_only_in(before: Order?, after: Order?, build: BuildId) -> Bool {
  (some(was), some(order)) = (before, after) else return before is none and after is none
  is_same_order(was, order) and identical(order.scrapped, was.scrapped) and every other: BuildId {
    other == build or order.placed.get(other) == was.placed.get(other)
  }
}

// Nothing differs, except perhaps how much of one build is scrap, and so how many copies wait.
pub spec fn differ_only_in_scrap(before: Orders, after: Orders, build: BuildId) -> Bool {
  every id: OrderId {
    match (before.get(id), after.get(id)) {
      (some(was), some(order)) => is_same_order(was, order)
        and identical(order.placed, was.placed)
        and every other: BuildId {
          other == build or order.scrapped.get(other) == was.scrapped.get(other)
        }
      (none, none) => true
      else => false
    }
  }
}

// One build's copies have all gone back to wait, and nothing else has changed.
pub spec fn empties_only(before: Orders, after: Orders, build: BuildId) -> Bool {
  is_empty = every _, order in after { not order.placed.has(build) }
  is_empty and every id: OrderId { differs_only_in(before.get(id), after.get(id), build) }
}

pub fn Plan.add_order(edit self, details: Details, quantity: Quantity) -> ignorable OrderId {
  claim @orders.get(result) == Order(details, quantity) and not (old @orders).has(result)
  claim @orders.get(result) is some(added) and added.waiting == quantity
  claim differ_only_at(old @orders, @orders, result)

  @orders[@next_order] = Order(details, quantity)
  @next_order += 1
  @next_order - 1
}

// Adds an empty build to the end of a printer's queue.
pub fn Plan.add_empty_build(
  edit self,
  printer: PrinterId,
  alloy: Alloy,
  not_before: Earliest,
) -> BuildId {
  @builds.push(Build { id: @next_build, printer, alloy, not_before })
  @next_build += 1
  @next_build - 1
}

// Puts some waiting copies in a build.
pub fn Plan.place(edit self, id: OrderId, into: BuildId, count: Quantity) {
  claim if fails { identical(self, old self) }
  claim if succeeds { @copies(id, into) == old @copies(id, into) + count }
  claim differ_only_at(old @orders, @orders, id)
  claim differs_only_in((old @orders).get(id), @orders.get(id), into)
  claim if (old self).is_reported(into) { fails }
  claim if succeeds {
    every build in @builds { build.id != into or @free_area(build) >= 0 }
  }

  // Copies that suit an unreported build and fit in it are never refused.
  claim if (old @orders).get(id) is some(order) and count <= order.waiting {
    every build in old @builds {
      part = order.details.part
      fits = part.footprint * count <= (old self).free_area(build)
      if build.id == into and build.report is none and build.alloy == part.alloy and fits {
        succeeds
      }
    }
  }

  @check_unreported(into)
  build = @build(into)
  free = @free_area(build)
  edit order = @orders.get(id) else fail Refusal.gone
  if count > order.waiting { fail Refusal.gone }
  if order.details.part.alloy != build.alloy { fail Refusal.other_alloy(build.alloy) }
  if order.details.part.footprint * count > free { fail Refusal.no_room(free) }
  spec before = order
  order.place(into, count)
  prove order.area_in(into) == before.area_in(into) + before.details.part.footprint * count
  prove area_of(@orders, into) <= @printers[build.printer].usable_area
  prove every other in @builds {
    other.id == into or area_of(@orders, other.id) == area_of(old @orders, other.id)
  }
}

// Sends some of a build's copies back to wait.
pub fn Plan.take_back(edit self, id: OrderId, from: BuildId, count: Quantity) {
  claim if fails { identical(self, old self) }
  claim succeeds == (count <= old @copies(id, from) and not (old self).is_reported(from))
  claim if succeeds { @copies(id, from) == old @copies(id, from) - count }
  claim differ_only_at(old @orders, @orders, id)
  claim differs_only_in((old @orders).get(id), @orders.get(id), from)

  @check_unreported(from)
  edit order = @orders.get(id) else fail Refusal.gone
  if count > order.copies_in(:build(from)) { fail Refusal.gone }
  order.take_back(from, count)
}

// Moves a build to a printer's queue, just ahead of another build, or else to the end.
pub fn Plan.move_build(edit self, id: BuildId, printer: PrinterId, ahead_of: BuildId?) {
  claim identical(@orders, old @orders)
  claim if fails { identical(self, old self) }

  @check_unreported(id)
  from = @position_of(id)
  if area_of(@orders, id) > @printers[printer].usable_area { fail Refusal.too_full_to_move(id) }
  moved = Build { ..@builds.remove(from), printer, loaded_with: none }
  to = @builds.find_where(build => build.id == ahead_of) else @builds.size
  @builds.insert(to, moved)
}

pub fn Plan.hold_until(edit self, id: BuildId, not_before: Earliest) {
  @builds[@position_of(id)].not_before = not_before
}

pub fn Plan.set_report(edit self, id: BuildId, report: Report, scrap: Scrap) {
  if scrap.any((order, _) => not @orders.has(order)) { fail Refusal.gone }
  edit build = @builds[@position_of(id)]
  build.report = report
  build.not_before = report.start
  @set_scrap(id, scrap)
}

// The build has all its copies again, and is loaded as early as it can be from the reported minute.
pub fn Plan.withdraw_report(edit self, id: BuildId) {
  report = @build(id).report else fail Refusal.gone
  @set_scrap(id, Map())
  edit build = @builds[@position_of(id)]
  build.report = none
  build.not_before = report.start
}

fn Plan.set_scrap(edit self, build: BuildId, scrap: Scrap) {
  proved require @is_reported(build)
  claim differ_only_in_scrap(old @orders, @orders, build)
  claim if succeeds {
    every id, _ in @orders { @scrap(id, build) == (scrap.get(id) else 0) }
  }

  claim has_same_workshop(old self, self) and @builds == old @builds

  ids = @orders.keys()
  for at, id in ids {
    invariant differ_only_in_scrap(old @orders, @orders, build)
    invariant every done in ids[..at] { @scrap(done, build) == (scrap.get(done) else 0) }

    edit order = @orders[id]
    count = scrap.get(id) else 0
    (copies, was) = (order.copies_in(:build(build)), order.scrap_in(build))
    if not (0 <= count <= copies) { fail Refusal.scrap_out_of_range(order.details.name, copies) }
    if was - count > order.waiting {
      fail Refusal.too_few_waiting(order.details.name, was - count, order.waiting)
    }

    order.set_scrap(build, count)
  }
}

// Removes a build. Its copies go back to wait.
pub fn Plan.remove_build(edit self, id: BuildId) {
  claim if succeeds { empties_only(old @orders, @orders, id) }
  claim has_same_workshop(old self, self)
  claim if (old self).is_reported(id) { fails }
  claim every build in @builds { (old @builds).has(build) }

  @check_unreported(id)
  lots = @lots(@build(id).id)
  for at, lot in lots {
    invariant every order: OrderId {
      differs_only_in((old @orders).get(order), @orders.get(order), id)
    }

    invariant every order, _ in old @orders {
      @copies(order, id) == (old self).copies(order, id) - copies_among(lots[..at], order)
    }

    @take_back(lot.order, id, lot.copies)
  }

  @drop_empty_builds()
}

pub fn Plan.drop_empty_builds(edit self) {
  claim identical(@orders, old @orders)

  used = @builds_in_use()
  @builds = @builds.filter(build => used.has(build.id))
}

fn Plan.builds_in_use(self) -> Set<BuildId> {
  claim every build: BuildId {
    result.has(build) == any _, order in @orders { order.placed.has(build) }
  }

  var used = Set<BuildId>()
  for _, order in @orders {
    for build, _ in order.placed { used.add(build) }
  }

  used
}

// Removes an order, along with its copies in every build.
pub fn Plan.remove_order(edit self, id: OrderId) {
  claim differ_only_at(old @orders, @orders, id) and not @orders.has(id)

  if not @orders.has(id) { fail Refusal.gone }

  // The others keep their sequence, which decides who pays a build's odd cents.
  @orders.retain((other, _) => other != id)
}

// Changes an order, as long as its copies can all stay in the builds that they're in.
pub fn Plan.edit_order(edit self, id: OrderId, details: Details, quantity: Quantity) {
  claim if fails { identical(self, old self) }
  claim if succeeds {
    every build in @builds { area_of(@orders, build.id) <= (old self).plate_of(build) }
  }

  var order = copy @order(id)
  alloy = order.details.part.alloy
  if quantity < order.copies_placed() { fail Refusal.already_placed(order.copies_placed()) }
  if details.part.alloy != alloy and not order.placed.is_empty() { fail Refusal.other_alloy(alloy) }
  order.set_quantity(quantity)
  order.details = details

  var edited = @orders
  edited[id] = order
  for build in @builds {
    if area_of(edited, build.id) > @plate_of(build) { fail Refusal.overfills(build.id) }
  }

  @orders = edited
}
