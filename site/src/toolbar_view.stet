// The settings, at the top of the page.
import icons { Icon }
import ./choices { Pace }
import ./dialogs

pub view Toolbar() {
  <div class="toolbar">
    <div class="segmented" role="group" aria-label="Pace">
      for pace in Pace.all {
        <button aria-pressed={pace == choices.pace} on.click={choices.set_pace(pace)}>
          {pace.title}
        </button>
      }
    </div>
    <button
      class="ghost icon"
      aria-label="Hints"
      data-tip="Hints"
      aria-pressed={choices.has_hints}
      on.click={choices.toggle_hints()}
    >
      <Icon name={if choices.has_hints { icons.star } else { icons.star_off }}/>
    </button>
    <button
      class="ghost icon"
      aria-label="Sound"
      data-tip="Sound"
      aria-pressed={choices.has_sound}
      on.click={choices.toggle_sound()}
    >
      <Icon name={if choices.has_sound { icons.volume_2 } else { icons.volume_x }}/>
    </button>
    <button
      class="ghost icon"
      aria-label="How to play"
      data-tip="How to play"
      on.click={dialogs.open_help()}
    >
      <Icon name={icons.book_open}/>
    </button>
  </div>
}
