import ./design/gallery { Example }
import ./geometry/svg
import ./studio
import ./views/sunlit

view Page() {
  <main class="dark">
    for example in Example.all {
      <button on.click={studio.open(example)}>{example.label}</button>
    }
    if studio.pattern is some(pattern) {
      <svg
        viewBox={svg.view_box(sunlit.scene(pattern.design.frame))}
        role="img"
        aria-label="The window in sunlight"
        style.height="700px"
        style.width="100%"
      >
        <sunlit.Room pattern={pattern} daytime={-0.3}/>
      </svg>
      <p>
        "{pattern.pieces.size} pieces, {pattern.flagged().size} flagged, {pattern.mends.size} seams"
      </p>
    }
  </main>
}
