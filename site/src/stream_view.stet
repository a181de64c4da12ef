// The floating words. The origin is the point where they pass over the sponge.
import ./air { Bubble }
import ./choices
import ./game
import ./grips
import ./hints
import ./pacing

pub view Stream() {
  live position = F64(game.today.round.air.position) + pacing.spare_distance
  live passing = game.passing?.start

  <path
    class="funnel"
    class.open={grips.is_holding}
    d="M-62-44Q0-70 62-44Q14 90 24 220H-24Q-14 90-62-44"
  />
  <path class="earshot" d="M0-66V220"/>
  for bubble in game.today.round.air.in_sight() {
    x = F64(bubble.start) - @position
    <g class="by-{bubble.word.speaker.name}">
      <g transform="translate({x.to_fixed(1)} {bob(x).to_fixed(1)})">
        if bubble.begins_remark or bubble.begins_talk {
          <text class="name-tag" x="10" y="-35">{bubble.word.speaker.title}</text>
        }
        if bubble.soaked_at is none {
          <WordBubble bubble={bubble} is_passing={@passing == bubble.start}/>
          if F64(bubble.end) >= @position {
            <Star word={bubble.word.text} x={bubble.end - bubble.start - 10}/>
          }
        } else {
          <rect class="gap-left" y="-25" width={bubble.end - bubble.start} height="50" rx="22"/>
        }
      </g>
      if bubble.soaked_at is some(soaked_at) {
        <g class="sinking">
          <g transform="translate({bubble.start - soaked_at} 0)"><WordBubble bubble={bubble}/></g>
        </g>
      }
    </g>
  }
}

fn bob(x: F64) -> F64 { 11.0 * (x / 105.0).sin() }

view Star(word: Str, x: Int) {
  live is_useful = choices.has_hints and hints.fits_next(game.sponge, word)

  if @is_useful {
    <path class="star" d="M{x}-37l4 8l9 1l-7 7l2 9l-8-5l-8 5l2-9l-7-7l9-1Z"/>
  }
}

view WordBubble(bubble: Bubble, is_passing: Bool = false) {
  width = bubble.end - bubble.start

  <g class="bubble" class.passing={is_passing}>
    <rect y="-25" width={width} height="50" rx="22"/>
    <text x={width / 2} y="8">{bubble.word.text}</text>
  </g>
}
