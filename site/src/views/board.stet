// The paper that the figure is drawn on.
import page
import ../rules/geometry { Point }
import ../state/camera
import ./drawing { Curves, Points }

pub view Board() {
  live size = camera.board

  task measure {
    await page.watch_rect("#paper", found => {
      if found is some(box) { camera.resize(Point(box.width, box.height)) }
    })
  }

  <div class="board">
    <svg
      id="paper"
      viewBox="{-@size.x / 2.0} {-@size.y / 2.0} {@size.x} {@size.y}"
      role="img"
      aria-label="The figure"
    >
      <Curves/>
      <Points/>
    </svg>
  </div>
}
