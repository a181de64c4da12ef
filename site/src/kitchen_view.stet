// The room. The light, the sky and the clock follow the meal.
import ./day { Meal }

const stars = [(-140, -55), (-95, -20), (-50, -62), (35, -50), (150, -5), (-135, 10)]
const suds = [(62, 432, 16), (86, 424, 21), (150, 430, 18), (174, 436, 12), (118, 434, 17)]

pub view Kitchen(meal: Meal) {
  <g class="kitchen">
    <rect class="wall" width="1200" height="520"/>
    <rect class="tiles" y="330" width="1200" height="190"/>
    <g stroke="white" stroke-width="2.5" opacity="0.7">
      for x in 0..1200 by 55 { <path d="M{x} 330V520"/> }
      for y in 330..520 by 55 { <path d="M0 {y}H1200"/> }
    </g>
    <g transform="translate(330 272)"><GardenWindow is_night={meal == :midnight}/></g>
    <g transform="translate(600 228)"><WallClock hour={meal.hour}/></g>
    <Utensils/>
    <Sink/>
    <g class="inked bottle">
      <path d="M482 344v-16h14v16" fill="#e2574c"/>
      <path d="M466 446v-70q0-24 12-32h22q12 8 12 32v70Z" fill="#8fd694"/>
      <ellipse cx="489" cy="402" rx="13" ry="19" fill="#fffdf6"/>
    </g>
  </g>
}

view GardenWindow(is_night: Bool) {
  <rect class="sky" x="-180" y="-88" width="360" height="176"/>
  <circle class="sun" r="24"/>
  if is_night {
    for i, (x, y) in stars key i { <circle cx={x} cy={y} r="2.5" fill="white"/> }
  } else {
    <path d="M18-38q-4-18 16-18q10-20 30-6q24-4 22 24Z" fill="white" opacity="0.85"/>
  }
  <path class="hill" d="M-180 88V44Q-110 14-30 52Q70 16 180 50V88Z"/>
  <g class="inked">
    <path d="M-190-98H190V98H-190ZM-178-86V86H178V-86Z" fill="#fffdf6"/>
    for side in [-1, 1] {
      <g transform="scale({side} 1)" fill="#ee8f7a">
        <path d="M204-102H128Q138-20 186 14Q170 50 174 84H204Z"/>
        <path d="M166-100q4 60 26 100M186 14h18" fill="none"/>
      </g>
    }
    <path d="M-214-102H214" stroke-width="6"/>
  </g>
}

view WallClock(hour: Int) {
  <g class="inked">
    <circle r="36" fill="#e2574c"/>
    <circle r="28" fill="#fffdf6"/>
    <path d="M0 0V-21"/>
    <path d="M0 0V-14" stroke-width="5" style.rotate="{hour * 30}deg"/>
  </g>
}

view Utensils() {
  <g class="inked" fill="none">
    <path d="M14 206H98" stroke-width="5"/>
    <path d="M36 206v44c-26 50 26 50 0 0c-8 50 8 50 0 0M76 206v58"/>
    <ellipse cx="76" cy="280" rx="12" ry="17" fill="#d9a066"/>
  </g>
}

view Sink() {
  <g fill="none" stroke-linecap="round">
    <path d="M44 440V356a36 36 0 0 1 72 0" stroke="#33272a" stroke-width="20"/>
    <path d="M44 440V356a36 36 0 0 1 72 0" stroke="#d5dde2" stroke-width="14"/>
  </g>
  <path class="drip" d="M116 366q-12 18 0 18t0-18"/>
  <g class="inked">
    for i, (x, y, radius) in suds key i { <circle cx={x} cy={y} r={radius} fill="#f2fbff"/> }
    <path d="M-5 464H540V530H-5Z" fill="#5fa8a3"/>
    <path d="M244 530V484H520V530M362 502h40" fill="#77bdb6"/>
    <rect x="-10" y="444" width="566" height="22" rx="6" fill="#d9a066"/>
    <path d="M14 438H214V490q0 18-18 18H32q-18 0-18-18Z" fill="white"/>
  </g>
}
