// Puts one frame of the stage together, from the back to the front.
import browser
import ../camera { Camera }
import ../charge { Forces }
import ../clipping { Clipping }
import ../figure { figure_of, hips, mood_of }
import ../geometry { Point }
import ../hair { Hair }
import ../park { ground }
import ../scene { Scene }
import ./child { paint_child }
import ./marks { paint_marks }
import ./pen { Pen, oval }
import ./scenery { paint_scenery }
import ./sparks { paint_glints, paint_zap }
import ./strands { as_seen, paint_clippings }

pub fn paint_frame(pen: Pen, scene: Scene, hair: Hair, clippings: [Clipping]) {
  pen.save()
  look_through(pen, scene.camera, scene.size)
  paint_scenery(pen)
  paint_rider(pen, scene, hair)
  paint_clippings(pen, clippings)
  if scene.outing.is_settled() { paint_marks(pen, scene, hair) }
  if scene.outing.activity == :sparking { paint_zap(pen, scene.outing.progress()) }
  pen.restore()
}

fn paint_rider(pen: Pen, scene: Scene, hair: Hair) {
  body = figure_of(scene.outing)

  // Flipped hair is blown the other way, so that it still streams behind once it's mirrored.
  wind = if scene.style.is_flipped { -body.wind } else { body.wind }
  forces = Forces { charge: scene.outing.charge(), wind, seconds: scene.seconds }
  paths = hair.pose(forces)
  oval(pen, body.at.x, ground + 4.0, 104.0, 14.0, "rgb(120 80 20 / 0.16)")
  pen.save()
  pen.translate(body.at.x, body.at.y)
  pen.rotate(body.tilt)
  pen.translate(-hips.x, -hips.y)
  paint_child(pen, body, mood_of(scene.outing), scene.style, hair, paths)
  as_seen(pen, scene.style, () => paint_glints(pen, paths, forces))
  pen.restore()
}

pub fn look_through(pen: Pen, camera: Camera, size: Point) {
  pen.translate(size.x / 2.0, size.y / 2.0)
  pen.scale(camera.scale(size), camera.scale(size))
  pen.translate(-camera.center.x, -camera.center.y)
}
