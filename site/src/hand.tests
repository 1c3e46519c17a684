import shading { vec2 }
import ./vent { Vent }

// These are far enough apart that no drag in a test can carry the vent from one to another.
type Place = Int where 0 <= it <= 3
type Ticks = Int where 0 <= it <= 20

fn spot(place: Place) -> Vec2 { vec2(20 + F32(place) * 40, 60) }

// Returns whether the vent erupted.
fn tick(edit hand: Hand, edit vent: Vent) -> Bool {
  vent.tick(hand.input())
  hand.mark_seen()
  vent.erupting_cell() is not none
}

data Touch { place: Place, held: Ticks, rest: Ticks }

test "each press erupts where it lands, for a quarter of a second or as long as it's held" (
  touches: List<Touch>,
) {
  var hand = Hand(), vent = Vent()
  for touch in touches {
    hand.point(:finger(1), spot(touch.place))
    hand.press(:finger(1))
    for ticks in 0..=touch.held + touch.rest {
      if ticks == touch.held {
        hand.release(:finger(1))
        hand.stop_pointing()
      }

      if ticks == touch.held + touch.rest { break }
      expect tick(edit hand, edit vent) == (ticks < max(touch.held, 15))
      expect vent.at == spot(touch.place)
    }
  }
}

type Finger = Int where 0 <= it <= 2
type Mouse = Int where 0 <= it <= 1

type Move =
  | land(Finger, Place)
  | slide(Finger, Place)
  | lift(Finger)
  | click(Mouse, Place)
  | unclick(Mouse)
  | open_menu
  | press_space
  | lift_space
  | lose_focus
  | pause

test "the vent is fed just while something is down, and follows what's been down longest" (
  moves: List<Move>,
) {
  var hand = Hand(), vent = Vent(), down = List<Holder>(), places = List.filled(3, spot(0))
  for move in moves + [:pause] {
    match move {
      :land(finger, place) => {
        hand.point(:finger(finger), spot(place))
        hand.press(:finger(finger))
        places[finger] = spot(place)
        down = down.filter(other => other != :finger(finger)) + [:finger(finger)]
      }
      :slide(finger, place) => {
        hand.point(:finger(finger), spot(place))
        places[finger] = spot(place)
      }
      :lift(finger) => {
        hand.release(:finger(finger))
        down.retain(other => other != :finger(finger))
      }
      :click(mouse, place) => {
        hand.point(:mouse_or_pen(mouse), spot(place))
        hand.press(:mouse_or_pen(mouse))
        down = down.filter(other => other != :mouse_or_pen(mouse)) + [:mouse_or_pen(mouse)]
      }
      :unclick(mouse) => {
        hand.release(:mouse_or_pen(mouse))
        down.retain(other => other != :mouse_or_pen(mouse))
      }
      :open_menu => {
        hand.release_mice_and_pens()
        down.retain(other => other is :keyboard | :finger(_))
      }
      :press_space => {
        hand.press(:keyboard)
        down = down.filter(other => other != :keyboard) + [:keyboard]
      }
      :lift_space => {
        hand.release(:keyboard)
        down.retain(other => other != :keyboard)
      }
      :lose_focus => {
        hand.release_all()
        down.clear()
      }
      :pause => {
        for _ in 0..15 { expect tick(edit hand, edit vent) or down.is_empty() }
        expect tick(edit hand, edit vent) == not down.is_empty()
        if down.first() is some(:finger(finger)) {
          expect hand.input().gesture == :holding(places[finger])
        }
      }
    }
  }
}

test "when a menu ends the mouse's press, a finger takes the vent over" {
  var hand = Hand(), vent = Vent()
  hand.point(:mouse_or_pen(1), spot(0))
  hand.press(:mouse_or_pen(1))
  hand.point(:finger(2), spot(3))
  hand.press(:finger(2))
  expect tick(edit hand, edit vent) and vent.at == spot(0)
  hand.release_mice_and_pens()
  expect tick(edit hand, edit vent) and vent.at == spot(3)
}
