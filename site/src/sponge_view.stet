// The sponge itself. The origin is the middle of its underside.
import ./family { Word }
import ./game
import ./grips

type Mood = listening | soaking | wringing | proud | sheepish

// Each absorbed word stains one pore in its speaker's color. These are x, y and radius.
const pores = [
  (-66, -42, 8), (64, -44, 9), (-68, -100, 8), (68, -102, 7), (-44, -36, 5), (72, -72, 6),
  (-73, -70, 6), (42, -35, 5), (-50, -113, 5), (50, -114, 5), (-53, -60, 5), (53, -62, 4),
  (0, -114, 5), (-27, -34, 4),
]

live mood: Mood = match game.wrung?.outcome {
  none => if grips.is_holding { :soaking } else { :listening }
  some(_) if game.is_wringing => :wringing
  some(:sense(_, _)) => :proud
  some(:muddle(_, _)) => :sheepish
}

pub view SpongeFigure() {
  live swelling = 1.0 + 0.22 * F64(game.sponge.words.size) / F64(game.sponge.capacity)

  <g
    class="sponge is-{@mood.name}"
    style.scale="{@swelling}"
    on.pointerdown={if event.button == 0 { game.hold(:pointer(event.id)) }}
    on.pointermove={}
    // Inside an SVG, `touch-action` doesn't stop the browser from taking a finger over to scroll.
    on.touchmove.prevent={}
    on.contextmenu.prevent={}
  >
    if game.wrung is some(said) { <Spray words={said.words}/> }
    <g class="body">
      <g class="inked flesh">
        <rect x="-88" y="-40" width="176" height="40" rx="12" fill="#3f8f5f"/>
        <path
          d="M-90-22V-104Q-90-126-66-126Q0-132 66-126Q90-126 90-104V-22Q0-16-90-22Z"
          fill="#ffd54a"
        />
      </g>
      <Pores words={game.sponge.words}/>
      <Face/>
    </g>
  </g>
}

// One drop leaves for each word.
view Spray(words: [Word]) {
  for i, word in words key i {
    <path
      class="droplet by-{word.speaker.name}"
      d="M{180 * i / words.size - 80}-130q-20 30 0 30t0-30"
      style.animation-delay="{600 * i / words.size}ms"
    />
  }
}

view Pores(words: [Word]) {
  for i, (x, y, radius) in pores key i {
    if words.get(i) is some(word) {
      <circle class="stain by-{word.speaker.name}" cx={x} cy={y} r={radius + 1}/>
    } else {
      <circle class="pore" cx={x} cy={y} r={radius}/>
    }
  }
}

view Face() {
  <g class="inked" fill="none">
    match @mood {
      :listening => {
        <Eyes look_x={7} look_y={-4}/>
        <path d="M-36-104l24 2M12-108q12-9 25-2M-12-48q16 8 30-5"/>
      }
      :soaking => {
        <Eyes look_x={0} look_y={-8}/>
        <ellipse cy="-45" rx="12" ry="14" fill="#7a2a30"/>
      }
      :wringing => <path d="M-36-94l24 12l-24 10M36-94l-24 12l24 10M-21-46l7-6l7 6l7-6l7 6l7-6l7 6"/>
      :proud => {
        <path d="M-38-78q14-22 28 0M10-78q14-22 28 0" stroke-width="5"/>
        <path d="M-24-60h48q-2 28-24 28t-24-28" fill="#7a2a30"/>
      }
      :sheepish => {
        <Eyes look_x={-6} look_y={7}/>
        <path d="M-40-101l24-8M40-101l-24-8M-16-44q8-9 16-3t16-2"/>
      }
    }
  </g>
}

view Eyes(look_x: Int, look_y: Int) {
  <g class="eyes">
    for x in [-23, 23] {
      <circle cx={x} cy="-82" r="17" fill="white"/>
      <circle cx={x + look_x} cy={look_y - 82} r="5.5" fill="#33272a"/>
    }
  </g>
}
