// The paper that the figure is drawn on.
import icons { Icon }
import page
import ../rules/geometry { Point }
import ../state/camera
import ../state/commands
import ../state/crosshair
import ../state/hand
import ../state/pointer
import ../state/review
import ../state/scene
import ../words/objects
import ./drawing { Curves, Points, Preview }
import ./highlights { Highlights }
import ./icon_button { IconButton }
import ./review_bar { ReviewBar }
import ./toolbar { Prompt, Toolbar }

pub view Board() {
  live size = camera.board

  task measure {
    await page.watch_rect("#paper", found => {
      if found is some(box) { camera.resize(Point(box.width, box.height)) }
    })
  }

  <div class="board" class.failing={review.current?.stage is some(:failure(_))}>
    if review.current is some(shown) and shown.stage is :failure(trial) {
      <ReviewBar index={shown.index} trial={trial}/>
    } else {
      <Toolbar/>
    }
    <svg
      id="paper"
      viewBox="{-@size.x / 2.0} {-@size.y / 2.0} {@size.x} {@size.y}"
      role="application"
      tabindex="0"
      aria-label="The figure"
      class.drawing={hand.tool != :move}
      class.can-grab={hand.tool == :move and hand.hovered is not none}
      class.grabbing={hand.grip is :paper | :point(_, _)}
      on.pointerdown={pointer.press(event)}
      on.pointermove={pointer.move(event)}
      on.pointerup={pointer.lift(event)}
      on.pointercancel={pointer.cancel(event)}
      on.pointerleave={hand.point_at(none)}
      on.keydown={crosshair.press(event)}
      on.blur={crosshair.put_away()}
      on.wheel={pointer.wheel(event)}
    >
      <Highlights/>
      <Curves/>
      <Preview/>
      <Points/>
      if crosshair.spot is some(at) {
        <path class="crosshair" d="M{at.x - 14.0} {at.y}h28m-14-14v28"/>
      }
    </svg>
    <div class="messages">
      if objects.losses(scene.construction, scene.figure) is some(losses) {
        <p class="losses" role="status">{losses}</p>
      }
      <Prompt/>
    </div>
    <ZoomButtons/>
  </div>
}

view ZoomButtons() {
  <div class="zoom">
    <IconButton label="Zoom in" on.click={commands.run(:zoom_in)}>
      <Icon name={icons.plus}/>
    </IconButton>
    <IconButton label="Zoom out" on.click={commands.run(:zoom_out)}>
      <Icon name={icons.minus}/>
    </IconButton>
    <IconButton label="Show everything" on.click={commands.run(:show_all)}>
      <Icon name={icons.scan}/>
    </IconButton>
  </div>
}
