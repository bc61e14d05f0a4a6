// Each gesture leaves something behind on the stage, so that every scene paints its own picture.
import ./pose { Point, at }
import ./seat { Seat }
import ./words { Gesture }

pub table home(gesture: Gesture) -> Point {
  :moon    => at(222.0, -252.0)
  :rose    => at(112.0, -22.0)
  :bird    => at(-192.0, -178.0)
  :rain    => at(-212.0, -300.0)
  :lantern => at(-228.0, -166.0)
  :song    => at(168.0, -160.0)
  :twirl   => at(0.0, -352.0)
  :leap    => at(-176.0, -44.0)
  :sleep   => at(-130.0, -104.0)
  :tear    => at(-128.0, 8.0)
  :boat    => at(222.0, -66.0)
  :heart   => at(286.0, -150.0)
}

// A keepsake is drawn round the point where it stands, hangs or is held.
pub view Keepsake(gesture: Gesture, place: Point) {
  <g class="keepsake" data-gesture={gesture.name} transform="translate({place.svg()})">
    match gesture {
      :moon => <Moon/>
      :rose => <Rose/>
      :bird => <Bird/>
      :rain => <Cloud/>
      :lantern => <Lantern/>
      :song => <Notes/>
      :twirl => <Bunting/>
      :leap => <Hare/>
      :sleep => <Fireflies/>
      :tear => <Pool/>
      :boat => <Boat/>
      :heart => <Heart/>
    }
  </g>
}

pub view Thumbnail(gesture: Gesture) {
  <svg class="thumbnail" viewBox="-54 -54 108 108" aria-hidden="true">
    <Keepsake gesture={gesture} place={centered(gesture)}/>
  </svg>
}

// Where to put a keepsake so that it's in the middle of its thumbnail.
table centered(gesture: Gesture) -> Point {
  :rose or :bird or :leap or :boat or :heart or :song => at(0.0, 16.0)
  :lantern                          => at(0.0, -26.0)
  :twirl                            => at(-228.0, -4.0)
  :moon or :rain or :sleep or :tear => at(0.0, 0.0)
}

view Moon() {
  <circle r="72" fill="url(#glow)"/>
  <path fill="#fff1c4" d="M 6 -30 a 31 31 0 1 1 -33 45 a 29 29 0 0 0 33 -45 Z"/>
}

view Rose() {
  <path class="line" stroke="#5d9b62" stroke-width="2.5" d="M 0 8 q -3 -18 0 -34"/>
  <path
    fill="#5d9b62"
    d="M -1 -8 q 12 -12 17 -4 q -6 9 -17 4 M -1 -13 q -11 -10 -15 -3 q 6 8 15 3"
  />
  <circle fill="#e0475f" cy="-33" r="10"/>
  <path
    class="line"
    stroke="#92203a"
    d="M 0 -33 a 2 2 0 1 1 3 -2 a 5 5 0 1 1 -8 -1 M -7 -28 q 7 5 14 -1"
  />
}

view Bird() {
  <path class="line" stroke="#e8a24a" d="M -2 -6 v 6 M 3 -6 v 6"/>
  <path
    fill="#6fb7e8"
    d="M -22 -20 l 12 2 q 6 -3 8 -6 a 7 7 0 0 1 14 3 q 0 16 -14 16 q -10 0 -20 -15 Z"
  />
  <path fill="#e8a24a" d="M 11 -25 l 7 3 l -7 2 Z"/>
  <path class="wing" fill="#3f82bb" d="M 2 -16 q -4 9 -15 1 q 7 -6 15 -1 Z"/>
  <circle fill="#1d1830" cx="7" cy="-23" r="1.3"/>
}

view Cloud() {
  for drop in 0..6 {
    <path
      class="line drop"
      stroke="#9cc7f0"
      style.animation-delay="{drop * -370}ms"
      d="M {drop * 13 - 33} 12 v 8"
    />
  }
  <path
    fill="#8d89b8"
    d="M -36 14 a 14 14 0 0 1 0 -28 a 22 22 0 0 1 41 -8 a 16 16 0 0 1 26 9 a 13 13 0 0 1 4 27 Z"
  />
}

view Lantern() {
  <circle cy="28" r="62" fill="url(#glow)"/>
  <path class="line" stroke="#c99a45" d="M 0 0 v 12"/>
  <ellipse fill="#ffcf70" cy="28" rx="14" ry="15"/>
  <path class="line" stroke="#e08a3c" d="M 0 13 q -12 15 0 30 q 12 -15 0 -30"/>
  <path fill="#7d1c2d" d="M -7 11 h 14 v 4 h -14 Z M -7 41 h 14 v 4 h -14 Z"/>
}

view Notes() {
  for note in 0..3 {
    <g transform="translate({note * 26 - 26} {note % 2 * -18})">
      <path
        class="adrift"
        fill="#ffe9b8"
        style.animation-delay="{note * -900}ms"
        d="M 4 0 a 5 4 0 1 1 -2 -3 V -22 q 12 4 8 13 q 0 -6 -6 -7 Z"
      />
    </g>
  }
}

view Bunting() {
  for side in [-1, 1] {
    <g transform="scale({side} 1)">
      <path class="line" stroke="#c99a45" d="M 160 -44 q 60 62 150 54"/>
      for flag, (x, y, tilt) in [(182, -24, 37), (210, -7, 25), (241, 5, 14), (273, 10, 4)]
          key flag {
        <path
          class="flag {Seat.all[flag % 3].name}"
          transform="translate({x} {y}) rotate({tilt})"
          d="M -10 0 h 20 l -10 22 Z"
        />
      }
    </g>
  }
}

view Hare() {
  <g class="hopping" fill="#cdb9a6">
    <path d="M -18 0 q -6 -24 16 -24 q 4 0 7 2 a 8 8 0 1 1 10 10 l 2 12 Z"/>
    <path d="M 8 -26 q -12 -20 -5 -22 q 6 6 9 20 q -1 -22 5 -21 q 3 8 -1 23 Z"/>
    <circle fill="#fff" cx="-19" cy="-6" r="4.5"/>
    <circle fill="#1d1830" cx="16" cy="-21" r="1.2"/>
  </g>
}

view Fireflies() {
  for fly, (x, y) in [(-50, -4), (-26, -36), (-8, 12), (14, -52), (30, -14), (48, 22)] key fly {
    <g transform="translate({x} {y})">
      <g class="adrift" style.animation-delay="{fly * -530}ms">
        <circle r="10" fill="url(#glow)"/>
        <circle r="2" fill="#eaff9c"/>
      </g>
    </g>
  }
}

view Pool() {
  <ellipse fill="#6c9fd1" rx="44" ry="9"/>
  <ellipse fill="#5d9b62" cx="8" rx="16" ry="4"/>
  <path
    fill="#ffd9e6"
    d="M 8 0 q -12 -1 -13 -11 q 6 1 9 4 q 0 -6 4 -10 q 4 4 4 10 q 3 -3 9 -4 q -1 10 -13 11 Z"
  />
}

view Boat() {
  <g class="afloat">
    <path fill="#d8cdb8" d="M -12 -10 l 12 -20 l 12 20 Z"/>
    <path fill="#fffaf0" d="M -27 -15 l 27 6 l 27 -6 l -12 15 h -30 Z"/>
  </g>
}

view Heart() {
  <g class="adrift">
    <circle cy="-14" r="36" fill="url(#glow)"/>
    <path
      fill="#ec5672"
      d="M 0 0 q -17 -12 -16 -21 a 8.3 8.3 0 0 1 16 -2 a 8.3 8.3 0 0 1 16 2 q 1 9 -16 21 Z"
    />
  </g>
}
