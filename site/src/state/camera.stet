// Saving a picture of the pumpkin, which only reads the game.
import browser
import widgets/toasts
import ../paint/triptych
import ../rules/cutters { Cut }
import ../rules/picture { Caption, can_picture, panels_of }
import ./blind
import ./workshop

// This is a port so that a test can read a picture's words, or have the browser fail to make it.
pub port Camera {
  save(cuts: List<Cut>, caption: Caption) within forever -> saved | failed
}

pub data CanvasCamera {}

pub CanvasCamera is Camera {
  fn save(self, cuts: List<Cut>, caption: Caption) -> Camera.save {
    canvas = triptych.paint(panels_of(cuts), caption) else return :failed
    png = await canvas.blob("image/png") else return :failed
    Files.download(File([png], "carve-for-next-week.png", type: "image/png"))
    :saved
  }
}

pub live can_save = can_picture(workshop.round, workshop.bench.cuts, blind.marked)

pub action save_picture() {
  overlap if running

  (round, cuts) = (workshop.round, workshop.bench.cuts)
  if not can_picture(round, cuts, blind.marked) { return }
  if await Camera.save(cuts, Caption(round, cuts)) is not :saved {
    toasts.show("This browser couldn't make the picture.", kind: :error)
  }
}
