// The picture at the top of the page.
import ./family_view { Family }
import ./game
import ./kitchen_view { Kitchen }
import ./sponge_view { SpongeFigure }
import ./stream_view { Stream }

pub view Stage() {
  <div id="stage" class="stage at-{game.today.meal.name}">
    <svg
      viewBox="0 20 1200 500"
      role="img"
      aria-label="A sponge by the sink, listening to the family"
    >
      <Kitchen meal={game.today.meal}/>
      <Family/>
      if game.wrung is none { <g transform="translate(330 106)"><Stream/></g> }
      <g transform="translate(330 446)"><SpongeFigure/></g>
    </svg>
    <div role="status">
      if game.wrung is some(said) { <p class="balloon">{said.text()}</p> }
    </div>
  </div>
}
