// The portraits that have been taken, and the dialog that shows one of them.
import browser
import icons { Icon }
import storage
import widgets/dialog
import widgets/toasts
import ./paint/photo { paint_photo, photo_height, photo_width }
import ./paint/pen { notice_wipe }
import ./portrait { Album, Portrait, album_size }
import ./salon

live album = storage.slot("portraits", Album {})
var opened: Portrait? = none

pub fn hang(taken: Portrait) {
  claim never uses salon.save

  @album.change(it => it.add(taken))
  @opened = taken
}

pub view Gallery() {
  <section class="gallery" aria-label="Portraits">
    <h2>"Portraits"</h2>
    if @album.value.portraits.is_empty() {
      <p>"Touch the railing after a slide to get a before-and-after portrait."</p>
    } else {
      <p>"The newest {album_size} stay here. Open one to save it."</p>
    }
    <div class="prints">
      for i, kept in @album.value.portraits key kept {
        <button
          class="plain"
          aria-label="Portrait {i + 1}: {kept.caption()}"
          on.click={@opened = kept}
        >
          <Photo sitting={kept} scale={0.3}/>
        </button>
      }
    </div>
  </section>
  if @opened is some(opened) {
    <PortraitDialog sitting={opened} on.close={@opened = none}/>
  }
}

view PortraitDialog(sitting: Portrait, on.close) {
  <dialog.Dialog class="portrait" aria-label="Your portrait" on.close={on.close()}>
    <Photo id="portrait" sitting={sitting} scale={1.0}/>
    <footer>
      <button class="big" on.click={await save_picture()}>
        <Icon name={icons.download}/>"Save picture"
      </button>
      <button class="big primary" autofocus on.click={on.close()}>"Keep playing"</button>
    </footer>
  </dialog.Dialog>
}

// A canvas is only painted when it appears or the browser has wiped it, so each sitting gets a new
// one.
view Photo(sitting: Portrait, scale: F64, ...canvas) {
  fn develop(surface: HTMLCanvasElement) {
    surface.width = (photo_width * scale).round()
    surface.height = (photo_height * scale).round()
    pen = surface.get_context("2d") else return
    loop {
      if notice_wipe(pen) {
        pen.scale(scale, scale)
        paint_photo(pen, sitting)
      }

      _ = await Window.next_frame()
    }
  }

  <canvas
    key={sitting}
    role="img"
    aria-label="Hair settled before the slide, and standing up after {sitting.caption()}"
    on.mount={await develop(element)}
    ...
  ></canvas>
}

// A canvas can be lost at any moment, even before the page is told, so this goes by the file
// itself.
fn save_picture() {
  claim before Files.download(_) { is_blank returned false }

  surface = document.element("canvas#portrait")
  if await surface.blob("image/png") is some(png) and not await is_blank(png) {
    Files.download(File([png], "hair-after-the-slide.png"))
  } else {
    toasts.show("The picture couldn't be saved.", kind: :error)
  }
}

// Whether a picture is all one color, or can't be read at all.
fn is_blank(png: Blob) -> Bool {
  bitmap = await window.create_image_bitmap(png) catch _ { return true }

  // A canvas that's made for reading isn't on the GPU.
  pen = OffscreenCanvas(16, 16).get_context("2d", will_read_frequently: true) else return true
  pen.draw_image(bitmap, 0, 0, 16, 16)
  pixels = pen.get_image_data(0, 0, 16, 16).data.list()
  pixels.chunks(4).all(pixel => pixel == pixels[..4])
}
