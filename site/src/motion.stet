// The puppet's choreography. Each motion is a few key poses, and the puppet eases between them.
import ./gestures
import ./pose { Pose, at }
import ./record { Play }
import ./seat { Seat }
import ./words { Gesture }

pub type Motion = tug(Seat) | waver(Seat) | perform(Gesture) | slump | bow

pub fn for_play(play: Play) -> Motion {
  match play.ending {
    some(:finished(word)) =>
      :perform(words.gesture_of(word) else panic("a finished word is listed"))
    some(:dropped(_)) => :slump
    none => if play.move == :hesitate { :waver(play.mover) } else { :tug(play.mover) }
  }
}

pub table seconds(motion: Motion) -> F64 {
  :tug(_)        => 0.9
  :waver(_)      => 1.2
  :perform(_)    => 4.4
  :slump or :bow => 3.2
}

// The pose when `progress`, from 0 to 1, of a motion has gone by. The motion begins wherever the
// puppet was, and ends at rest.
pub fn pose_at(motion: Motion, start: Pose, progress: F64) -> Pose {
  poses = [start] + key_poses(motion) + [Pose {}]
  position = progress * F64(poses.size - 1)
  index = position.floor().to_int_clamped(0, poses.size - 2)
  poses[index].toward(poses[index + 1], eased(position - F64(index)))
}

pub fn eased(share: F64) -> F64 {
  within = share.clamp(0.0, 1.0)
  within * within * (3.0 - 2.0 * within)
}

// How far a hesitating hand's bar is tilted, in degrees.
pub fn tremble(motion: Motion, seat: Seat, progress: F64) -> F64 {
  if motion == :waver(seat) { (progress * 32.0).sin() * 11.0 * (1.0 - progress) } else { 0.0 }
}

fn key_poses(motion: Motion) -> List<Pose> {
  match motion {
    :tug(:you) => [Pose { hip: at(0.0, -106.0), nod: -7.0 }]
    :tug(:ines) => [
      Pose { lean: 3.0, nod: -10.0, left_hand: at(-52.0, 4.0), left_foot: at(-20.0, -24.0) },
    ]
    :tug(:otto) => [
      Pose { lean: -3.0, nod: 12.0, right_hand: at(52.0, 4.0), right_foot: at(20.0, -24.0) },
    ]
    :waver(seat) => [Pose { hip: at(0.0, -89.0), nod: if seat == :ines { -18.0 } else { 18.0 } }]
    :perform(gesture) => gestures.key_poses(gesture)
    :slump => [slumped, Pose { ..slumped, nod: 44.0 }, slumped]
    :bow => [arms_wide, bowed, bowed]
  }
}

const slumped = Pose {
  hip: at(-4.0, -22.0),
  lean: 16.0,
  nod: 34.0,
  eyelids: 1.0,
  left_hand: at(-18.0, 70.0),
  right_hand: at(14.0, 68.0),
  left_foot: at(-78.0, -4.0),
  right_foot: at(72.0, -4.0),
}

const arms_wide = Pose { nod: -6.0, left_hand: at(-62.0, -28.0), right_hand: at(62.0, -28.0) }

const bowed = Pose {
  hip: at(-14.0, -84.0),
  lean: 48.0,
  nod: 22.0,
  eyelids: 1.0,
  left_hand: at(-60.0, -34.0),
  right_hand: at(-30.0, 22.0),
  left_foot: at(-48.0, -4.0),
  right_foot: at(14.0, -4.0),
}
