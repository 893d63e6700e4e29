// The big picture of the pumpkin on its post.
import browser
import ../paint/lantern
import ../paint/scenery { frame }
import ../rules/contest
import ../rules/mesh { last_day }
import ../rules/pumpkin { Pumpkin }
import ../state/calendar

live pumpkin = Pumpkin(contest.rounds[0].champion)

fn paint(canvas: HTMLCanvasElement) {
  pen = frame.fresh_pen(canvas) else return
  age = calendar.shown_day / F64(last_day)
  sag = @pumpkin.sag_at(calendar.shown_day)
  scenery.paint(pen, age)
  lantern.paint(pen, sag, @pumpkin.face_under(sag), age)
}

pub view Stage() {
  task repaint {
    restart on @pumpkin, calendar.shown_day

    await next_draw()
    paint(document.element("canvas#stage"))
  }

  <canvas
    id="stage"
    width={frame.pixels_across()}
    height={frame.pixels_down()}
    role="img"
    aria-label="The pumpkin"
  ></canvas>
}
