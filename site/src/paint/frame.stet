// Puts one frame of the stage together, from the back to the front.
import browser
import ../camera { Camera }
import ../geometry { Point }
import ../hair { Hair }
import ../scene { Scene }
import ./child { paint_body, paint_head }
import ./marks { paint_marks }
import ./pen { Pen }
import ./strands { paint_hair }

pub fn paint_frame(pen: Pen, scene: Scene, hair: Hair) {
  pen.clear_rect(0, 0, scene.size.x, scene.size.y)
  pen.save()
  look_through(pen, scene.camera, scene.size)
  paint_body(pen, scene.style.skin)
  paint_head(pen, scene.style.skin)
  paint_hair(pen, hair)
  paint_marks(pen, scene, hair)
  pen.restore()
}

pub fn look_through(pen: Pen, camera: Camera, size: Point) {
  pen.translate(size.x / 2.0, size.y / 2.0)
  pen.scale(camera.scale(size), camera.scale(size))
  pen.translate(-camera.center.x, -camera.center.y)
}
