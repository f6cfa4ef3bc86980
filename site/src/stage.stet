// The canvas that shows the child, its pointer, and the loop that keeps it painted.
import browser
import widgets/toasts
import ./camera { Camera }
import ./floor
import ./geometry { Point, point }
import ./paint/frame { paint_frame }
import ./paint/pen { notice_wipe }
import ./playground
import ./salon
import ./scene { Scene }

live hair_reach = salon.grown.reach()
live viewpoint = Camera.following(playground.child, @hair_reach)

pub view Stage() {
  <canvas
    id="stage"
    class.styling={playground.child.is_settled()}
    role="img"
    aria-label="A child in a playground"
    on.mount={await animate(element)}
    on.pointerdown={if event.button == 0 { press(event.id, place_of(event)) }}
    on.pointermove={salon.drag(event.id, place_of(event))}
    on.pointerup={salon.release(event.id, place_of(event))}
    on.pointercancel={salon.interrupt(event.id)}
  ></canvas>
}

fn press(pointer: Int, at: Point) {
  claim never uses Storage.set

  if playground.child.is_settled() {
    salon.press(pointer, at)
  } else if playground.child.is_standing() and not playground.play_with(at) {
    toasts.show("Too much static to style! Touch the railing first.")
  }
}

fn place_of(event: PointerEvent) -> Point {
  @viewpoint.to_world(point(event.x, event.y), point(event.width, event.height))
}

fn animate(canvas: HTMLCanvasElement) {
  pen = canvas.get_context("2d") else return
  var painted: Scene? = none
  loop {
    wanted = current_scene(fit_to_screen(canvas))
    if notice_wipe(pen) or painted != wanted {
      paint_frame(pen, wanted, salon.grown, floor.clippings)
    }

    painted = wanted
    _ = await Window.next_frame()
  }
}

fn current_scene(size: Point) -> Scene {
  Scene {
    size,
    camera: @viewpoint,
    style: salon.shown,
    stroke: salon.line_under_way,
    outing: playground.child,
    seconds: playground.seconds,
    falling_seconds: floor.seconds,
  }
}

// Gives the canvas a pixel for each of the screen's, up to a limit, and returns its size.
fn fit_to_screen(canvas: HTMLCanvasElement) -> Point {
  density = min(window.device_pixel_ratio, 2.0)
  size =
    (point(F64(canvas.client_width), F64(canvas.client_height)) * density).map(side => side.round())
  if F64(canvas.width) != size.x { canvas.width = size.x }
  if F64(canvas.height) != size.y { canvas.height = size.y }
  size
}
