// The marionette, and the three hands that hold its strings.
import ./pose { Limb, Point, Pose, at }
import ./seat { Seat }

pub view Puppet(pose: Pose) {
  live figure = pose.figure()

  <g class="puppet" transform="scale({pose.width().to_fixed(3)} 1)">
    <Leg limb={@figure.left_leg} toe={-1.0}/>
    <Leg limb={@figure.right_leg} toe={1.0}/>
    <g class="torso" transform="translate({pose.hip.svg()}) rotate({pose.lean})">
      <path
        class="smock"
        d="M -17 -70 Q 0 -78 17 -70 Q 22 -30 33 10 Q 0 22 -33 10 Q -22 -30 -17 -70 Z"
      />
      <path class="hem" d="M -31 4 Q 0 16 31 4"/>
      for i, seat in Seat.all key i {
        <circle class="pompom {seat.name}" cy={-48 + 18 * i} r="4.5"/>
      }
      <path
        class="ruff"
        d="M -27 -72 q -3 11 8 9 q 2 10 11 4 q 8 8 16 0 q 9 6 11 -4 q 11 2 8 -9 q -27 -10 -54 0 Z"
      />
    </g>
    <g transform="translate({@figure.head.svg()}) rotate({pose.lean + pose.nod})">
      <Head eyelids={pose.eyelids}/>
    </g>
    <Arm limb={@figure.left_arm}/>
    <Arm limb={@figure.right_arm}/>
  </g>
}

view Head(eyelids: F64) {
  <ellipse class="face" rx="23" ry="25"/>
  <path class="hat" d="M -23 -11 Q -12 -44 9 -60 Q 10 -34 23 -11 Q 0 -22 -23 -11 Z"/>
  <circle class="pompom you" cx="9" cy="-60" r="5.5"/>
  for side in [-1, 1] {
    <circle class="cheek" cx={14 * side} cy="9" r="4.5"/>
    <path class="feature" d="M {5 * side} -9 q {5 * side} -1 {9 * side} 3"/>
    if eyelids < 0.6 {
      <ellipse class="eye" cx={9 * side} cy="0" rx="2.5" ry={3.6 * (1.0 - eyelids)}/>
    } else {
      <path class="feature" d="M {9 * side - 4} 1 q 4 4 8 0"/>
    }
  }
  <path class="mouth" d="M -4 14 q 4 4 8 0"/>
}

fn outline(limb: Limb) -> Text {
  "M {limb.root.svg()} L {limb.joint.svg()} L {limb.tip.svg()}"
}

view Arm(limb: Limb) {
  <path class="seam" d={outline(limb)}/>
  <path class="sleeve" d={outline(limb)}/>
  <circle class="pin" cx={limb.joint.x} cy={limb.joint.y} r="2.2"/>
  <circle class="face" cx={limb.tip.x} cy={limb.tip.y} r="7"/>
}

view Leg(limb: Limb, toe: F64) {
  <path class="stocking" d={outline(limb)}/>
  <circle class="face" cx={limb.joint.x} cy={limb.joint.y} r="6.5"/>
  <circle class="pin" cx={limb.joint.x} cy={limb.joint.y} r="2.2"/>
  <path
    class="shoe"
    transform="translate({limb.tip.svg()}) scale({toe} 1)"
    d="M -7 -5 h 11 q 8 5 17 0 q 0 11 -12 11 h -16 Z"
  />
}

// Ines has the strings on the left, Otto has those on the right, and the player has the head.
fn string_ends(seat: Seat, pose: Pose) -> (Point, Point) {
  figure = pose.figure()
  tilt = pose.lean + pose.nod
  (left, right) = match seat {
    :you => (
      figure.head.plus(at(-22.0, -4.0).turned(tilt)),
      figure.head.plus(at(22.0, -4.0).turned(tilt)),
    )
    :ines => (figure.left_arm.tip, figure.left_leg.joint)
    :otto => (figure.right_leg.joint, figure.right_arm.tip)
  }

  (at(left.x * pose.width(), left.y), at(right.x * pose.width(), right.y))
}

pub table hand_home(seat: Seat) -> Point {
  :you  => at(0.0, -322.0)
  :ines => at(-122.0, -316.0)
  :otto => at(122.0, -316.0)
}

// A hand follows its strings a little way, so that it seems to be what moves them.
pub view Hand(seat: Seat, pose: Pose, tremble: F64, is_moving: Bool) {
  live ends = string_ends(seat, pose)
  live resting = string_ends(seat, Pose {})
  live lifts = (@ends.0.y - @resting.0.y, @ends.1.y - @resting.1.y)
  live grip = hand_home(seat).plus(at(pose.hip.x * 0.4, (@lifts.0 + @lifts.1) * 0.09))
  live tilt = (@lifts.1 - @lifts.0) * 0.16 + tremble

  <g class="hand {seat.name}" class.moving={is_moving}>
    <path class="string" d="M {@grip.plus(at(-36.0, 0.0).turned(@tilt)).svg()} L {@ends.0.svg()}"/>
    <path class="string" d="M {@grip.plus(at(36.0, 0.0).turned(@tilt)).svg()} L {@ends.1.svg()}"/>
    <g transform="translate({@grip.svg()})">
      <path class="arm" d="M -24 -140 h 48 l -6 100 h -36 Z"/>
      <g transform="rotate({@tilt.to_fixed(1)})">
        <rect class="bar" x="-42" y="-4" width="84" height="8" rx="4"/>
        <path
          class="glove"
          d="M -13 -42 q -8 14 -15 26 q -4 12 4 12 q 4 -3 7 -10 V -6 h 35 q 3 -18 -5 -36 Z"
        />
        for finger in 0..4 {
          <rect
            class="glove"
            x={-17 + 9 * finger}
            y="-14"
            width="9"
            height={if finger == 3 { 20 } else { 23 }}
            rx="4.5"
          />
        }
      </g>
      <rect class="cuff" x="-21" y="-48" width="42" height="11" rx="3"/>
    </g>
  </g>
}
