// Saving a picture of the pumpkin, which only reads the game.
import browser
import widgets/toasts
import ../paint/triptych
import ../rules/cutters { Cut }
import ../rules/picture { Caption, can_picture, panels_of }
import ../rules/round { Round }
import ../rules/shelf { Shelf }
import ./blind
import ./workshop
import ./calendar

// This is a port so that a test can read a picture's words, or have the browser fail to make it.
pub port Camera {
  save(cuts: List<Cut>, caption: Caption) within forever -> saved | failed
}

pub data CanvasCamera {}

pub CanvasCamera is Camera {
  fn save(self, cuts: List<Cut>, caption: Caption) -> Camera.save {
    canvas = triptych.paint(panels_of(cuts), caption) else return :failed
    png = await canvas.blob("image/png") else return :failed
    Files.download(File([png], "carve-for-next-week.png", type: "image/png"))
    :saved
  }
}

pub live can_save = can_picture(workshop.round, workshop.bench.cuts, blind.marked)

pub action save_picture() {
  overlap if running

  await take_picture(workshop.round, workshop.bench.cuts, blind.marked)
}

pub fn take_picture(take round: Round, take cuts: List<Cut>, take marked: Shelf) {
  // One press saves at most one picture, of cuts that may be shown, with their own caption.
  claim Camera.save.calls.size <= 1
  claim before Camera.save(shown, caption) {
    shown == cuts and can_picture(round, cuts, marked) and caption == Caption(round, cuts)
  }

  // It stores nothing, and doesn't change the cuts, end a step to undo or go to another day.
  claim never uses Storage
  claim never uses workshop.set_bench
  claim never uses workshop.commit
  claim never uses calendar.go_to

  if not can_picture(round, cuts, marked) { return }
  if await Camera.save(cuts, Caption(round, cuts)) is not :saved {
    toasts.show("This browser couldn't make the picture.", kind: :error)
  }
}
