// How the day is going, and how it went.
import widgets/dialog
import ./copying
import ./day { Meal }
import ./dialogs
import ./game
import ./keepsakes
import ./links
import ./menu { Number }

pub view Scoreboard() {
  <div class="scoreboard">
    <ol aria-label="Meals">
      for meal in Meal.all {
        <li aria-current={if meal == game.today.meal { "step" } else { "false" }}>
          <span>{meal.title}</span>
          if game.today.sayings.get(Int(meal)) is some(said) {
            <b>{said.points().with_commas()}</b>
          }
        </li>
      }
    </ol>
    <p>"Today " <b>{game.today.points().with_commas()}</b></p>
    <button class="small" on.click={game.start_day(none)}>"New day"</button>
  </div>
}

pub view MenuBar() {
  live remarks_left = game.today.round.air.remarks_left()

  <div class="menu-bar">
    if game.today.menu is some(number) {
      <strong>"Menu {number}"</strong>
      if game.wrung is none {
        <span class="to-come">"{@remarks_left.with_noun("remark", "remarks")} to come"</span>
      }
    } else {
      <span>"An ordinary day"</span>
    }
    <button class="small" on.click={game.start_todays_menu()}>"Today's menu"</button>
  </div>
}

table rank(points: Int) -> Str {
  ..=499      => "Damp Dishcloth"
  500..=1499  => "Promising Scourer"
  1500..=2999 => "Kitchen Gossip"
  3000..=4999 => "Sage of the Sink"
  else        => "Porous Laureate"
}

// It has no sayings, which would give the talk away.
fn copy_result(number: Number) {
  var lines: List<Text> = ["The Eavesdropping Sponge, menu {number}"]
  for i, said in game.today.sayings {
    lines.push("{Meal.all[i].title}: {said.points().with_commas()}")
  }

  lines.push("Total: {game.today.points().with_commas()}")
  lines.push(links.link_to(number))
  copying.copy_text(lines.join("\n"))
}

pub view DayReview() {
  live points = game.today.points()

  <dialog.Dialog class="review" aria-labelledby="review-title" on.close={dialogs.close_review()}>
    <h2 id="review-title" tabindex="-1" autofocus>"Overheard today"</h2>
    <ol>
      for i, said in game.today.sayings key i {
        <li class.muddled={said.outcome is :muddle(_, _)}>
          <div><small>{Meal.all[i].title}</small> <q>{said.text()}</q></div>
          <b>{said.points().with_commas()}</b>
        </li>
      }
    </ol>
    <p class="rank">"{@points.with_commas()} points: {rank(@points)}"</p>
    if game.today.menu is some(number) {
      <div class="row set-menu">
        <strong class="wide-only">"Menu {number}"</strong>
        <button on.click={copy_result(number)}>"Copy result"</button>
        <button on.click={game.start_day(number)}>"Play it again"</button>
      </div>
    }
    <footer>
      if @points > 0 and @points == keepsakes.best_day {
        <span class="badge success">"Your best day yet"</span>
      }
      <button on.click={dialogs.close_review()}>"Close"</button>
      <button class="primary" on.click={game.start_day(none)}>"Start a new day"</button>
    </footer>
  </dialog.Dialog>
}
