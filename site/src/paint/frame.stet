// Puts one frame of the stage together, from the back to the front.
import browser
import ../camera { Camera }
import ../charge { Forces }
import ../figure { Figure }
import ../geometry { Point }
import ../hair { Hair }
import ../scene { Scene }
import ./child { paint_child }
import ./marks { paint_marks }
import ./pen { Pen }
import ./scenery { paint_scenery }

pub fn paint_frame(pen: Pen, scene: Scene, hair: Hair) {
  pen.save()
  look_through(pen, scene.camera, scene.size)
  paint_scenery(pen)
  paint_child(pen, Figure {}, :smiling, scene.style.skin, hair, hair.pose(Forces {}))
  paint_marks(pen, scene, hair)
  pen.restore()
}

pub fn look_through(pen: Pen, camera: Camera, size: Point) {
  pen.translate(size.x / 2.0, size.y / 2.0)
  pen.scale(camera.scale(size), camera.scale(size))
  pen.translate(-camera.center.x, -camera.center.y)
}
