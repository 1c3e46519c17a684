import shading { vec2 }
import ./vent { Vent }

// These are far enough apart that no drag in a test can carry the vent from one to another.
type Place = Int where 0 <= it <= 3
type Ticks = Int where 0 <= it <= 20

fn spot(place: Place) -> Vec2 { vec2(20 + F32(place) * 40, 60) }

// Returns whether the vent erupted.
fn tick(edit hand: Hand, edit vent: Vent) -> Bool {
  vent.tick(hand.input())
  hand.mark_seen()
  vent.erupting_cell() is not none
}

data Touch { place: Place, held: Ticks, rest: Ticks }

test "each press erupts where it lands, for a quarter of a second or as long as it's held" (
  touches: List<Touch>,
) {
  var hand = Hand(), vent = Vent()
  for touch in touches {
    hand.point(spot(touch.place))
    hand.press()
    for ticks in 0..=touch.held + touch.rest {
      if ticks == touch.held {
        hand.release()
        hand.stop_pointing()
      }

      if ticks == touch.held + touch.rest { break }
      expect tick(edit hand, edit vent) == (ticks < max(touch.held, 15))
      expect vent.at == spot(touch.place)
    }
  }
}
