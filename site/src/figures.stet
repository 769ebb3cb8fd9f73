// The drawings of people, their arms, and the marks where arms cross.
import ./cast { Guest, guest }
import ./knot { Pair, next }
import ./pose { Mark, Pose }
import ./score { team_of }

// Two sleeves, which narrow from the shoulders to a pair of clasped hands. Orange sleeves have a
// stripe, so that the teams differ by more than color.
pub view Arms(pair: Pair, pose: Pose) {
  (from, to) = pose.ends(pair)
  middle = from.toward(to, 0.5)
  half = max((to - from).length() / 2.0, 20.0)
  shoulder = max(half - 46.0, 17.0)

  <g
    class="arms {team_of(pair).name}"
    transform="translate({middle.x} {middle.y}) rotate({(to - from).degrees()})"
  >
    for side in [-1, 1] {
      <g transform="scale({side})">
        <rect
          class="hand"
          x="-5"
          y="-8"
          width="24"
          height="13"
          rx="6.5"
          fill={guest(if side < 0 { pair } else { next(pair) }).skin}
        />
        <path
          class="sleeve"
          d="M16 -6 L{shoulder} -7 Q{half - 24.0} -8 {half} -22 V22 Q{half - 24.0} 8 {shoulder} 7 L16 6 Z"
        />
        if team_of(pair) == :orange { <path class="stripe" d="M25 0 H{half}"/> }
      </g>
    }
  </g>
}

// A face shows how many crossings its owner's arms are caught in.
table mouth(tangles: Int) -> Str {
  0     => "M-9 8 Q0 22 9 8 Z"
  1..=3 => "M-8 10 Q0 18 8 10"
  4..=5 => "M-6 13 H6"
  else  => "M-9 14 Q-4.5 8 0 13 T9 12"
}

pub view Head(guest: Guest, tangles: Int, is_resting: Bool) {
  <g class="head">
    <g fill={guest.hair_color}><HairBehind guest={guest}/></g>
    <circle r="25" fill={guest.skin}/>
    <path fill={guest.hair_color} d={fringe(guest.hair)}/>
    if is_resting {
      <path class="line" d="M-13 1 q4 5 8 0 M5 1 q4 5 8 0"/>
    } else {
      <path class="eyes" d="M-9 1 v1.5 M9 1 v1.5"/>
    }
    if guest.has_glasses {
      <g class="glasses"><circle cx="-9.5" cy="2" r="7.5"/><circle cx="9.5" cy="2" r="7.5"/></g>
    }
    <path class="line mouth" class.grin={tangles == 0} d={mouth(tangles)}/>
  </g>
}

table fringe(hair: cast.Hair) -> Str {
  :crop            => "M-25 -2 C-30 -34 30 -36 25 -2 Q19 -8 15 -15 Q-4 -6 -25 -2 Z"
  :bob             => "M-25 -3 C-26 -34 26 -34 25 -3 Q20 -9 16 -9 H-16 Q-20 -9 -25 -3 Z"
  :bun or :bunches => "M-25 -1 C-27 -34 27 -34 25 -1 Q8 -6 0 -17 Q-8 -6 -25 -1 Z"
  :curls           => "M-25 -4 C-24 -33 24 -33 25 -4 q-7 1 -10 -8 q-8 4 -15 -2 q-7 6 -15 2 q-3 9 -10 8 Z"
  :bald            => "M-5 -17 q5 -2 10 0"
}

view HairBehind(guest: Guest) {
  match guest.hair {
    :crop => {}
    :bob => <path d="M-28 20 C-42 -44 42 -44 28 20 Z"/>
    :bun => <circle cy="-28" r="9"/>
    :bunches => {
      <circle cx="-22" cy="-19" r="9"/><circle cx="22" cy="-19" r="9"/>
    }
    :curls => <path d="M-23 6 a9 9 0 0 1 -3 -18 a9 9 0 0 1 12 -14 a9 9 0 0 1 14 -3 a9 9 0 0 1 14 3 a9 9 0 0 1 12 14 a9 9 0 0 1 -3 18 Z"/>
    :bald => {
      <circle cx="-23" cy="-5" r="7"/><circle cx="23" cy="-5" r="7"/>
    }
  }
}

// A crossing of one color is a burst in that color. A crossing of both is a small two-colored bead.
pub view CrossingMark(mark: Mark) {
  team = team_of(mark.crossing.first)

  <g class="mark" transform="translate({mark.at.x} {mark.at.y})">
    if team == team_of(mark.crossing.second) { <Burst team={team}/> } else { <Bead/> }
  </g>
}

pub view Burst(team: score.Team) {
  <g class="burst {team.name}">
    <path d="M0 -21 5 -12 15 -15 12 -5 21 0 12 5 15 15 5 12 0 21 -5 12 -15 15 -12 5 -21 0 -12 -5 -15 -15 -5 -12 Z"/>
    <circle r="5.5"/>
  </g>
}

pub view Bead() {
  <g class="bead">
    <circle r="10"/>
    <path class="blue" d="M-.7 -6 a6 6 0 0 0 0 12 Z"/>
    <path class="orange" d="M.7 -6 a6 6 0 0 1 0 12 Z"/>
  </g>
}
