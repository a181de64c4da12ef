// Keeps the day in the browser. Every tab saves to the same place, but only takes its day from
// there as it opens, so no tab disturbs another's play.
import storage
import ./day { Day }
import ./diary { Diary }

const diary_key = "day"
const count_key = "day-saves"

live diary_slot = storage.slot<Diary?>(diary_key, none)

// Two tabs can save the very same day, as when a menu is begun again, so the saves are counted too.
live count_slot = storage.slot(count_key, u32(0), shows_notice: false)

// What was stored when this tab last saved or opened its day.
var last_seen = stored_now()

// This goes past the slots, since a tab that was asleep hasn't heard what others saved.
fn stored_now() -> (Text?, Text?) {
  (Storage.get(:local, diary_key), Storage.get(:local, count_key))
}

pub fn saved_day() -> Day? { (try @diary_slot.value).checked_day() }

// This is for what the player does, which replaces any other tab's day.
pub fn save(today: Day) {
  @diary_slot.set(Diary.of(today))
  if @diary_slot.has_failed { return }
  @count_slot.change(it => it = it +% 1)
  @last_seen = stored_now()
}

// This is for what happens by itself, even in a tab that nobody is playing.
pub fn save_unless_another_tab_has(today: Day) {
  stored = stored_now()
  if stored.0 is none or stored == @last_seen { save(today) }
}
