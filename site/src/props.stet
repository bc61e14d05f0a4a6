// The things that the puppet handles in the course of a gesture.
import ./keepsakes { Keepsake }
import ./motion { eased }
import ./pose { Figure, Point, at }
import ./words { Gesture }

// Where a gesture's keepsake is, `progress` of the way through. Some are in the puppet's hand for a
// while, and all of them end at home.
pub fn keepsake_place(gesture: Gesture, progress: F64, figure: Figure) -> Point {
  home = keepsakes.home(gesture)
  (left, right) = (figure.left_arm.tip, figure.right_arm.tip)
  match gesture {
    :rose => home.toward(right, between(progress, 0.28, 0.34) - between(progress, 0.86, 1.0))
    :bird => home.toward(
      left.plus(at(0.0, -6.0)),
      between(progress, 0.1, 0.33) - between(progress, 0.82, 1.0),
    )
    :lantern => right.toward(home, between(progress, 0.82, 1.0))
    :boat => right.toward(home, between(progress, 0.25, 0.95))
    :heart => right.toward(home, between(progress, 0.78, 1.0))
    :song => figure.head.plus(at(64.0, 0.0)).toward(home, between(progress, 0.2, 1.0))
    :moon => home.plus(at(0.0, 90.0 * (1.0 - between(progress, 0.0, 0.6))))
    :rain | :twirl | :leap | :sleep | :tear => home
  }
}

// Goes smoothly from 0 to 1 as `progress` goes from `start` to `end`.
fn between(progress: F64, start: F64, end: F64) -> F64 { eased((progress - start) / (end - start)) }

pub view Props(gesture: Gesture, progress: F64, figure: Figure) {
  live presence = between(progress, 0.2, 0.35) - between(progress, 0.8, 0.92)

  <g opacity={between(progress, 0.0, 0.15)}>
    <Keepsake gesture={gesture} place={keepsake_place(gesture, progress, figure)}/>
  </g>
  <g opacity={@presence}>
    match gesture {
      :rain => <Umbrella grip={figure.right_arm.tip} openness={@presence}/>
      :sleep => <Snore head={figure.head} progress={progress}/>
      :tear => <Tear figure={figure} progress={progress}/>
      else => {}
    }
  </g>
}

view Umbrella(grip: Point, openness: F64) {
  <g transform="translate({grip.svg()}) rotate(-9)">
    <path fill="none" stroke="#5e3b1c" stroke-width="3" d="M -9 8 q 4 10 9 0 V -124"/>
    <path
      fill="#6fb7e8"
      stroke="#3f82bb"
      transform="scale({0.1 + 0.9 * openness} 1)"
      d="M -76 -88 q 10 -42 76 -42 t 76 42 q -19 -14 -38 0 q -19 -14 -38 0 q -19 -14 -38 0 q -19 -14 -38 0 Z"
    />
  </g>
}

view Snore(head: Point, progress: F64) {
  for puff in 0..3 {
    rise = (progress * 2.5 + F64(puff) / 3.0) % 1.0
    <path
      fill="none"
      stroke="#ffe9b8"
      stroke-width="2"
      opacity={1.0 - rise}
      transform="translate({head.plus(at(40.0 + 40.0 * rise, -10.0 - 50.0 * rise)).svg()}) scale({0.7 + rise})"
      d="M 0 0 h 9 l -9 10 h 9"
    />
  }
}

// The tear runs down the cheek, is caught on a fingertip, and falls into the pool.
view Tear(figure: Figure, progress: F64) {
  live on_cheek = figure.head.plus(at(-8.0, 8.0 + 12.0 * between(progress, 0.25, 0.5)))
  live on_finger = @on_cheek.toward(figure.left_arm.tip, between(progress, 0.5, 0.56))
  live place = @on_finger.toward(keepsakes.home(:tear), between(progress, 0.74, 0.88))

  <path fill="#7fc4ff" transform="translate({@place.svg()})" d="M 0 -7 q 9 12 0 12 t 0 -12 Z"/>
}
