// Finished plans to start from. Each leaves a seam in a walkway, for the visitor to move.
import ./geometry { Axis, Point, Rect }
import ./parts { Area, Flight, Kind, Pin, Walkway }
import ./plan { Plan }

// In inches.
pub fn upstairs() -> Plan {
  stairs = Kind.stairs(Flight { steps: 12, riser: 8, down: :south })
  assemble(
    Plan(:imperial),
    [
      area("Main bedroom", :room, 0, -12, 186, 216),
      area("Walk-in closet", :closet, 0, 210, 108, 66),
      area("Hall", :room, 192, 114, 186, 42),
      area("Bedroom", :room, 192, -12, 132, 120),
      area("Closet", :closet, 330, -12, 48, 78),
      area("Linen", :closet, 330, 72, 48, 36),
      area("Study", :room, 384, -12, 108, 168),
      area("Window seat", :room, 420, 156, 72, 66),
      area("Stairs", stairs, 264, 156, 42, 120),
      area("Doorway", :doorway, 186, 120, 6, 30),
      area("Doorway", :doorway, 48, 204, 30, 6),
      area("Doorway", :doorway, 204, 108, 30, 6),
      area("Doorway", :doorway, 324, 6, 6, 36),
      area("Doorway", :doorway, 378, 120, 6, 30),
      area("Doorway", :doorway, 342, 108, 24, 6),
    ],
    [
      pin(:vertical, 189, 135),
      pin(:horizontal, 63, 207),
      pin(:horizontal, 219, 111),
      pin(:vertical, 327, 24),
      pin(:vertical, 381, 135),
      pin(:horizontal, 354, 111),
      pin(:vertical, 138, 60),
    ],
    [
      [(450, 105), (414, 135), (219, 135), (156, 135), (96, 165)],
      [(219, 135), (219, 84), (234, 72)],
    ],
  )
}

// In centimeters.
pub fn apartment() -> Plan {
  assemble(
    Plan(:metric),
    [
      area("Living room", :room, 0, 0, 520, 440),
      area("Dining nook", :room, 0, 440, 260, 200),
      area("Hall", :room, 530, 330, 450, 110),
      area("Bedroom", :room, 530, 0, 370, 320),
      area("Wardrobe", :closet, 910, 0, 70, 200),
      area("Doorway", :doorway, 520, 340, 10, 90),
      area("Doorway", :doorway, 760, 320, 80, 10),
      area("Doorway", :doorway, 900, 60, 10, 80),
    ],
    [pin(:vertical, 525, 385), pin(:horizontal, 800, 325), pin(:vertical, 905, 100)],
    [[(940, 385), (460, 385), (200, 330), (130, 520)], [(800, 385), (800, 220)]],
  )
}

fn area(name: Str, kind: Kind, left: Int, top: Int, width: Int, height: Int) -> Area {
  Area { name, kind, rect: Rect { left, top, right: left + width, bottom: top + height } }
}

fn pin(axis: Axis, x: Int, y: Int) -> Pin { Pin { axis, at: Point { x, y } } }

fn assemble(take plan: Plan, areas: [Area], pins: [Pin], routes: [List<(Int, Int)>]) -> Plan {
  {
    for each_area in areas { plan.add_area(each_area) }
    for each_pin in pins { plan.add_pin(each_pin) }
    for route in routes {
      stops = route.map(((x, y)) => Point { x, y })
      for leg in 1..stops.size {
        plan.add_walkway(Walkway { from: stops[leg - 1], to: stops[leg] })
      }
    }
  } catch _ {
    panic("an example is drawn wrongly")
  }

  plan
}

expect [upstairs(), apartment()].all(
  plan => plan.pins.all(pin => plan.has_room_for(pin.axis, pin.at))
)
