// The family at their table. Each person's origin is where they meet the table's edge.
import ./day { Meal }
import ./family { Speaker }
import ./game

type Manner = quiet | talking | laughing | puzzled

// Words enter on the right, so the one who's talking said the word that's this far ahead.
const distance_to_table = 700

live talker = {
  over_table = game.today.round.air.position + distance_to_table
  bubbles = game.today.round.air.bubbles
  has_more_to_say = bubbles.any(bubble => bubble.end >= over_table)
  if has_more_to_say {
    bubbles.last_where(bubble => bubble.start <= over_table)?.word.speaker
  } else {
    none
  }
}

fn manner_of(speaker: Speaker) -> Manner {
  said = game.wrung else return if @talker == speaker { :talking } else { :quiet }
  if game.is_wringing { return :quiet }
  if said.outcome is :sense(_, _) { :laughing } else { :puzzled }
}

table stature(speaker: Speaker) -> F64 {
  :gran => 0.98
  :mum  => 1.12
  :dad  => 1.22
  :zoe  => 1.04
  :pip  => 0.8
}

table skin(speaker: Speaker) -> Literal {
  :gran        => "#f7d5bd"
  :mum         => "#b97a50"
  :dad         => "#f3c4a2"
  :zoe or :pip => "#dba377"
}

fn seat(speaker: Speaker) -> Int { 672 + 112 * Int(speaker) }

pub view Family() {
  <g class="family">
    for speaker in Speaker.all {
      <g transform="translate({seat(speaker)} 446) scale({stature(speaker)})">
        <Person speaker={speaker} manner={manner_of(speaker)}/>
      </g>
    }
    <path class="inked" d="M614 444H1176L1188 530H602Z" fill="#fffdf6"/>
    <g stroke="#e2574c" stroke-width="18" opacity="0.3">
      for x in 629..1170 by 38 { <path d="M{x} 446V530"/> }
      <path d="M613 466H1177M608 504H1182"/>
    </g>
    for x in [728, 952] {
      <g transform="translate({x} 444)"><Dish meal={game.today.meal}/></g>
    }
    for speaker in Speaker.all {
      <g class="place-card by-{speaker.name}" transform="translate({seat(speaker)} 486)">
        <rect x="-36" y="-17" width="72" height="32" rx="7"/>
        <text y="6">{speaker.title}</text>
      </g>
    }
  </g>
}

view Person(speaker: Speaker, manner: Manner) {
  <g class="person inked by-{speaker.name} is-{manner.name}">
    <path class="shirt" d="M-44 0V-36Q-44-72 0-72T44-36V0Z"/>
    <path d="M-27 0V-32M27 0V-32"/>
    <path d="M-13-82V-70Q0-54 13-70V-82" fill={skin(speaker)}/>
    <g class="head">
      <HairBehind speaker={speaker}/>
      <ellipse cy="-116" rx="37" ry="41" fill={skin(speaker)}/>
      <Expression manner={manner}/>
      <HairInFront speaker={speaker}/>
    </g>
  </g>
}

view Expression(manner: Manner) {
  if manner != :laughing { <path d="M-14-119v3M14-119v3" stroke-width="6"/> }
  match manner {
    :laughing => {
      <path d="M-20-115q6-9 12 0M8-115q6-9 12 0" fill="none"/>
      <path class="open-mouth" d="M-16-101h32q-1 20-16 20t-16-20"/>
    }
    :puzzled => <path d="M-10-89q5-6 10-2t10-3" fill="none"/>
    :quiet => <path d="M-9-95q9 7 18 0" fill="none"/>
    :talking => <path class="open-mouth" d="M-11-97h22q-1 15-11 15t-11-15"/>
  }
}

view HairBehind(speaker: Speaker) {
  match speaker {
    :gran => <circle cy="-168" r="19" fill="#e4e0ea"/>
    :mum => {
      <path
        d="M-30-86q-26-4-18-28q-12-24 10-36q4-26 38-20q34-6 38 20q22 12 10 36q8 24-18 28Z"
        fill="#4a2c22"
      />
    }
    :dad => <rect x="-43" y="-138" width="86" height="32" rx="12" fill="#9a6236"/>
    :zoe => <path d="M-43-62V-120q0-44 43-44t43 44V-62l-26-8V-90H-17V-70Z" fill="#34304a"/>
    :pip => <rect x="-46" y="-122" width="92" height="19" rx="9" fill={skin(speaker)}/>
  }
}

view HairInFront(speaker: Speaker) {
  match speaker {
    :gran => {
      <path d="M-39-118q-4-44 39-44t39 44q-8-20-39-28q-31 8-39 28" fill="#e4e0ea"/>
      <path d="M-3-117a12 12 0 1 0 0 1M3-117a12 12 0 1 1 0 1M-3-118h6" fill="none"/>
      <path
        d="M-22-66Q0-36 22-66"
        fill="none"
        stroke="white"
        stroke-width="7"
        stroke-dasharray="0 9"
      />
    }
    :mum => {
      <path d="M-36-128q2-32 36-32t36 32q-14-18-36-18t-36 18" fill="#ffd54a"/>
      <path d="M-38-100v1M38-100v1" stroke="#ffd54a" stroke-width="10"/>
    }
    :dad => {
      <path d="M0-106q-16-8-23 11q14 3 23-4q9 7 23 4q-7-19-23-11" fill="#9a6236"/>
      <path d="M-21-130h13M8-130h13M-8-157q0-10 8-12M2-157q2-8 10-8" fill="none"/>
    }
    :zoe => {
      <path d="M-38-112q-6-48 38-48t38 44q-14-8-20-24q-20 20-56 18Z" fill="#34304a"/>
      <path d="M-44-120q0-46 44-46t44 46" fill="none" stroke="#6fd3c7" stroke-width="7"/>
      for x in [-51, 36] {
        <rect x={x} y="-130" width="15" height="32" rx="7" fill="#6fd3c7"/>
      }
    }
    :pip => {
      // Pip wears the colander.
      <path d="M-38-138q0-40 38-40t38 40h10v7H-48v-7Z" fill="#d5dde2"/>
      <path d="M-24-146H26M-18-157H20M-6-167H8" stroke-width="4" stroke-dasharray="0 12"/>
      <path d="M-24-103h1M23-103h1" stroke="#e8806c" stroke-width="12"/>
    }
  }
}

view Dish(meal: Meal) {
  <g class="inked">
    match meal {
      :breakfast => {
        <path d="M-13-24q0-28 13-28t13 28" fill="#fbe9cf"/>
        <path d="M-16-26h32q0 16-11 18l7 8h-24l7-8q-11-2-11-18" fill="#4db3e0"/>
      }
      :lunch => {
        <path d="M-10-36q-6-8 0-14t0-12M8-36q-6-8 0-14t0-12" fill="none" stroke="white"/>
        <path d="M-32-28h64q-2 24-20 28h-24q-18-4-20-28" fill="#ffd54a"/>
      }
      :tea => {
        <path d="M20-32q24 2 2 22" fill="none"/>
        <path d="M-20-10l-18-26h8l12 8M-16 0q-18-40 16-42t16 42ZM0-42v-6" fill="#9fd8d0"/>
      }
      :dinner => {
        <path d="M-34-16q34-40 68 0M-12-28l-2 5M0-30v6M12-28l2 5" fill="#e9b366"/>
        <path d="M-38-16h76l-9 16h-58Z" fill="#fffdf6"/>
      }
      :midnight => {
        <path d="M-30 0V-18L18-40q12 6 12 22V0ZM-30-18H30" fill="#ffd54a"/>
        <path d="M-14-9h1M12-9h1M12-27h1" stroke="#d39a12" stroke-width="8"/>
      }
    }
  </g>
}
