// The picture at the top of the page.
import ./sponge_view { SpongeFigure }
import ./stream_view { Stream }

pub view Stage() {
  <div class="stage">
    <svg
      viewBox="0 20 1200 500"
      role="img"
      aria-label="A sponge by the sink, listening to the family"
    >
      <g transform="translate(330 106)"><Stream/></g>
      <g transform="translate(330 446)"><SpongeFigure/></g>
    </svg>
  </div>
}
