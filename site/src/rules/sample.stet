// The plan that a first visit opens with. Each build is on the next such weekday, so whatever day
// it is, the coming week has a late order and a wasted weekend to put right.
import time
import ./clock { Day, Weekday, start_of, weekday }
import ./crew { Person, Shift }
import ./orders { Details, OrderId, Shape }
import ./plan { Plan, PrinterId }
import ./printing { Alloy, CubicCm, Part, Printer }

// `lead` is how many days after its build an order is due, or after today if it has none.
table Item  | title: Str        | customer: Str  | shape: Shape | copies: Int | lead: Int {
  cup       | "Hip cup"         | "Orthia"       | :wheel       | 6           | 3
  cage      | "Spinal cage"     | "Orthia"       | :block       | 12          | 4
  hinge     | "Wing hinge"      | "Kestrel Aero" | :bracket     | 3           | 7
  sink      | "Heat sink"       | "Voltline"     | :fins        | 5           | 2
  manifold  | "Manifold"        | "Hydrax"       | :block       | 2           | 5
  insert    | "Mold insert"     | "Formwell"     | :block       | 3           | 3
  thruster  | "Thruster"        | "Apogee"       | :nozzle      | 4           | 1
  turbine   | "Turbine wheel"   | "Kestrel Aero" | :wheel       | 3           | 11
  impeller  | "Pump impeller"   | "Hydrax"       | :wheel       | 4           | 12
  lug       | "Bike lug"        | "Fell Cycles"  | :tube        | 6           | 10
  finger    | "Gripper finger"  | "Pickwell"     | :bracket     | 10          | 11
  liner     | "Combustor liner" | "Apogee"       | :tube        | 2           | 13
  exchanger | "Heat exchanger"  | "Voltline"     | :fins        | 2           | 13
}

table part_of(item: Item) -> Part {
  :cup       => Part { alloy: :titanium, height: 40, footprint: 36, volume: 28.0 }
  :cage      => Part { alloy: :titanium, height: 24, footprint: 9, volume: 4.5 }
  :hinge     => Part { alloy: :titanium, height: 120, footprint: 40, volume: 65.0 }
  :sink      => Part { alloy: :aluminum, height: 60, footprint: 64, volume: 110.0 }
  :manifold  => Part { alloy: :steel, height: 90, footprint: 72, volume: 120.0 }
  :insert    => Part { alloy: :steel, height: 70, footprint: 90, volume: 240.0 }
  :thruster  => Part { alloy: :inconel, height: 150, footprint: 64, volume: 90.0 }
  :turbine   => Part { alloy: :inconel, height: 45, footprint: 81, volume: 70.0 }
  :impeller  => Part { alloy: :steel, height: 55, footprint: 100, volume: 130.0 }
  :lug       => Part { alloy: :titanium, height: 85, footprint: 20, volume: 32.0 }
  :finger    => Part { alloy: :aluminum, height: 75, footprint: 16, volume: 18.0 }
  :liner     => Part { alloy: :inconel, height: 220, footprint: 110, volume: 380.0 }
  :exchanger => Part { alloy: :aluminum, height: 160, footprint: 170, volume: 620.0 }
}

const builds: List<(PrinterId, Weekday, List<Item>)> = [
  (0, 0, [:cup, :cage, :hinge]),
  (1, 0, [:insert]),
  (0, 2, [:sink]),
  (1, 3, [:thruster, :turbine]),
  (0, 4, [:manifold]),
]

const waiting: List<Item> = [:lug, :finger, :impeller, :liner, :exchanger]

pub fn example(today: Day) -> Plan {
  var plan = workshop()
  for (printer, on_weekday, items) in builds.sorted_by(build => next(build.1, today)) {
    day = next(on_weekday, today)
    build = plan.add_empty_build(printer, part_of(items[0]).alloy, start_of(day))
    for item in items {
      order = add(edit plan, item, day)
      plan.place(order, build, item.copies) catch _ { panic("the example breaks a rule") }
    }
  }

  for item in waiting { _ = add(edit plan, item, today) }
  plan
}

fn next(wanted: Weekday, today: Day) -> Day {
  today + 1 + (wanted - weekday(today + 1)).floor_mod(7)
}

fn workshop() -> Plan {
  five_days = [true, true, true, true, true, false, false]
  four_days = [true, true, true, true, false, false, false]
  people = [
    Person { name: "Ana", shift: Shift { from: 6 * 60, to: 14 * 60 }, week: five_days },
    Person { name: "Ben", shift: Shift { from: 9 * 60, to: 17 * 60 }, week: five_days },
    Person { name: "Chloe", shift: Shift { from: 10 * 60, to: 19 * 60 }, week: four_days },
  ]

  printers = [
    Printer { name: "Castor", usable_area: 576, lasers: 1, recoat_seconds: 9, hourly_rate: 60 },
    Printer { name: "Pollux", usable_area: 729, lasers: 2, recoat_seconds: 8, hourly_rate: 90 },
  ]

  Plan(people, printers)
}

fn add(edit plan: Plan, item: Item, day: Day) -> OrderId {
  var due_day = day + item.lead
  while clock.is_weekend(due_day) { due_day += 1 }
  due = time.Date.from_day_number(due_day)
  details = Details {
    name: item.title,
    customer: item.customer,
    shape: item.shape,
    part: part_of(item),
    due,
  }

  plan.add_order(details, item.copies)
}
