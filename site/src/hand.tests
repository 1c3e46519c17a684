import shading { vec2 }
import ./vent { Vent }

// These are far enough apart that no drag in a test can carry the vent from one to another.
type Place = Int where 0 <= it <= 3
type Ticks = Int where 0 <= it <= 20

fn spot(place: Place) -> Vec2 { vec2(20 + F32(place) * 40, 60) }

// Returns whether the vent erupted.
fn tick(edit hand: Hand, edit vent: Vent) -> Bool {
  vent.tick(hand.input())
  hand.mark_seen()
  vent.erupting_cell() is not none
}

data Touch { place: Place, held: Ticks, rest: Ticks }

test "each press erupts where it lands, for a quarter of a second or as long as it's held" (
  touches: List<Touch>,
) {
  var hand = Hand(), vent = Vent()
  for touch in touches {
    hand.point(:pointer(1), spot(touch.place))
    hand.press(:pointer(1))
    for ticks in 0..=touch.held + touch.rest {
      if ticks == touch.held {
        hand.release(:pointer(1))
        hand.stop_pointing()
      }

      if ticks == touch.held + touch.rest { break }
      expect tick(edit hand, edit vent) == (ticks < max(touch.held, 15))
      expect vent.at == spot(touch.place)
    }
  }
}

type Finger = Int where 0 <= it <= 2

type Gesture =
  | land(Finger, Place)
  | slide(Finger, Place)
  | lift(Finger)
  | press_space
  | lift_space
  | lose_focus
  | pause

test "the vent is fed just while something is down, and follows what's been down longest" (
  gestures: List<Gesture>,
) {
  var hand = Hand(), vent = Vent(), down = List<Holder>(), places = List.filled(3, spot(0))
  for gesture in gestures + [:pause] {
    match gesture {
      :land(finger, place) => {
        hand.point(:pointer(finger), spot(place))
        hand.press(:pointer(finger))
        places[finger] = spot(place)
        down = down.filter(other => other != :pointer(finger)) + [:pointer(finger)]
      }
      :slide(finger, place) => {
        hand.point(:pointer(finger), spot(place))
        places[finger] = spot(place)
      }
      :lift(finger) => {
        hand.release(:pointer(finger))
        down.retain(other => other != :pointer(finger))
      }
      :press_space => {
        hand.press(:keyboard)
        down = down.filter(other => other != :keyboard) + [:keyboard]
      }
      :lift_space => {
        hand.release(:keyboard)
        down.retain(other => other != :keyboard)
      }
      :lose_focus => {
        hand.release_all()
        down.clear()
      }
      :pause => {
        for _ in 0..15 { expect tick(edit hand, edit vent) or down.is_empty() }
        expect tick(edit hand, edit vent) == not down.is_empty()
        if down.first() is some(:pointer(finger)) { expect hand.input().pointer == places[finger] }
      }
    }
  }
}
