// The day that this tab is playing, and each move that the player or the talk makes in it.
import locale
import ./choices
import ./day { Day }
import ./dialogs
import ./grips { Grip }
import ./in_view
import ./keepsakes
import ./menu
import ./pacing
import ./saves
import ./saying { Saying }
import ./sounds

pub var today = saves.saved_day() else new_day()
pub var is_wringing = false
pub var is_paused = not @today.round.sponge.words.is_empty()

pub live sponge = @today.round.sponge
pub live wrung = @today.saying()
pub live passing = @today.round.air.passing()

fn new_day() -> Day { Day(u32(Random.below(1 << 32))) }

task save_first_day {
  if saves.saved_day() is none { saves.save(@today) }
}

pub fn hold(grip: Grip) {
  if @wrung is not none or not grips.press(grip) { return }
  @is_paused = false

  // A tap can be over before the next frame, and it still takes the word that's passing.
  advance(0)
}

pub fn toggle_pause() { @is_paused = not @is_paused }

pub fn let_word_pass() {
  if choices.pace != :word_by_word { return }
  @is_paused = false
  pacing.wave_past(@passing)
}

fn advance(distance: Size) {
  words_before = @sponge.words.size
  @today.advance(distance, grips.is_holding, choices.spell)

  // Once the sponge has been wrung, its words are in the saying.
  has_soaked = (@wrung?.words.size else @sponge.words.size) > words_before
  if @wrung is some(said) {
    // With no word soaked, the talk has run out by itself, perhaps in a tab that's idle.
    if has_soaked { saves.save(@today) } else { saves.save_unless_another_tab_has(@today) }
    wring(said)
  } else if has_soaked {
    sounds.gulp(@sponge.words.size)
    saves.save(@today)
  }
}

action wring(said: Saying) {
  skip if running

  grips.release_all()
  pacing.forget_wave()
  keepsakes.offer(said)
  keepsakes.record_day(@today.points())
  sounds.wring(said)
  @is_wringing = true
  await sleep(1200ms)
  @is_wringing = false
}

// Goes on to the next meal, or after the last, to the day's review.
pub fn move_on() {
  if @wrung is none or @is_wringing { return }
  if @today.next_meal() is none {
    dialogs.open_review()
  } else {
    @today.serve_next_meal()
    saves.save(@today)
  }
}

pub fn take_seconds() {
  if @is_wringing { return }
  @today.serve_seconds()
  saves.save(@today)
}

pub fn start_todays_menu() {
  date = locale.local_date(Clock.now()) else panic("the browser knows its own zone")
  start_day(menu.number_on(date) else panic("the year has at most four digits"))
}

// Starts that set menu, or with no number, an ordinary day.
pub action start_day(number: menu.Number?) {
  skip if running

  grips.release_all()
  if not @today.is_under_way() or await dialogs.agrees_to_give_up(number) {
    dialogs.close_review()
    @is_paused = false
    pacing.forget_wave()
    @today = if number is some(set) { Day.of_menu(set) } else { new_day() }
    saves.save(@today)
    in_view.show_talk_and_button()
  }

  in_view.return_to_play(@wrung is not none)
}

task drift {
  run while @wrung is none
    and not @is_paused
    and not dialogs.is_reading_help
    and not start_day.running

  var last_frame = await Window.next_frame()
  loop {
    now = await Window.next_frame()
    advance(pacing.distance_for_frame(now - last_frame, @today.round.air.position, @passing))
    last_frame = now
  }
}
