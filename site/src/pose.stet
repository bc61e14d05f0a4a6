// The puppet's body: a pose says where the strings have pulled it, and a figure has its joints.
// Points are measured from the floor under the puppet, with y going down as it does in SVG.
import math { tau }

pub data Point { x: F64 = 0.0, y: F64 = 0.0 }

pub fn at(x: F64, y: F64) -> Point { Point { x, y } }

pub fn Point.plus(self, other: Point) -> Point { at(@x + other.x, @y + other.y) }

pub fn Point.toward(self, other: Point, share: F64) -> Point {
  at(mix(@x, other.x, share), mix(@y, other.y, share))
}

pub fn Point.distance_to(self, other: Point) -> F64 { (other.x - @x).hypot(other.y - @y) }

// Turns the point clockwise about the origin.
pub fn Point.turned(self, degrees: F64) -> Point {
  (sine, cosine) = ((degrees * tau / 360.0).sin(), (degrees * tau / 360.0).cos())
  at(@x * cosine - @y * sine, @x * sine + @y * cosine)
}

pub fn Point.svg(self) -> Text { "{@x.to_fixed(1)} {@y.to_fixed(1)}" }

fn mix(from: F64, to: F64, share: F64) -> F64 { from + (to - from) * share }

// Left and right are the audience's. The hands are measured from their shoulders, and angles are
// in degrees. The defaults are the pose at rest.
pub data Pose {
  hip: Point = at(0.0, -95.0),
  lean: F64 = 0.0,
  nod: F64 = 4.0,
  spin: F64 = 0.0,
  eyelids: F64 = 0.0,
  left_hand: Point = at(-27.0, 64.0),
  right_hand: Point = at(29.0, 61.0),
  left_foot: Point = at(-14.0, -4.0),
  right_foot: Point = at(15.0, -4.0),
}

pub fn Pose.toward(self, other: Pose, share: F64) -> Pose {
  Pose {
    hip: @hip.toward(other.hip, share),
    lean: mix(@lean, other.lean, share),
    nod: mix(@nod, other.nod, share),
    spin: mix(@spin, other.spin, share),
    eyelids: mix(@eyelids, other.eyelids, share),
    left_hand: @left_hand.toward(other.left_hand, share),
    right_hand: @right_hand.toward(other.right_hand, share),
    left_foot: @left_foot.toward(other.left_foot, share),
    right_foot: @right_foot.toward(other.right_foot, share),
  }
}

const arm_bone = 36.0
const leg_bone = 46.0

// Two bones of the same length, as from a shoulder through an elbow to a wrist.
pub data Limb { root: Point, joint: Point, tip: Point }

// The joint sticks out on whichever side is nearer to `bias`. As it changes sides it seems to point
// at the audience, which saves it from snapping across. A goal that's out of reach leaves the limb
// straight and pointing at it.
fn limb(root: Point, goal: Point, bone: F64, bias: Point) -> Limb {
  distance = max(root.distance_to(goal), 0.001)
  reach = min(distance, 2.0 * bone)
  tip = root.toward(goal, reach / distance)
  across = at((goal.y - root.y) / distance, (root.x - goal.x) / distance)
  side = (4.0 * (across.x * bias.x + across.y * bias.y)).clamp(-1.0, 1.0)
  bulge = side * max(bone * bone - reach * reach / 4.0, 0.0).sqrt()
  Limb { root, joint: root.toward(tip, 0.5).plus(at(across.x * bulge, across.y * bulge)), tip }
}

pub data Figure {
  neck: Point,
  head: Point,
  left_arm: Limb,
  right_arm: Limb,
  left_leg: Limb,
  right_leg: Limb,
}

pub fn Pose.figure(self) -> Figure {
  neck = @on_body(0.0, -74.0)
  (left_shoulder, right_shoulder) = (@on_body(-19.0, -64.0), @on_body(19.0, -64.0))
  Figure {
    neck,
    head: neck.plus(at(0.0, -27.0).turned(@lean + @nod)),
    left_arm: limb(left_shoulder, left_shoulder.plus(@left_hand), arm_bone, at(-0.7, 0.7)),
    right_arm: limb(right_shoulder, right_shoulder.plus(@right_hand), arm_bone, at(0.7, 0.7)),
    left_leg: limb(@on_body(-10.0, 0.0), @left_foot, leg_bone, at(-0.7, -0.7)),
    right_leg: limb(@on_body(10.0, 0.0), @right_foot, leg_bone, at(0.7, -0.7)),
  }
}

fn Pose.on_body(self, x: F64, y: F64) -> Point { @hip.plus(at(x, y).turned(@lean)) }

// The puppet is flat, so it spins by getting narrower and then showing its mirror image.
pub fn Pose.width(self) -> F64 { (@spin * tau / 360.0).cos() }
