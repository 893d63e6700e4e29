// The round's portraits, and how close the carving comes to each.
import browser
import ../paint/likeness { extra_color, frame_for, matched_color, wanted_color }
import ../rules/judge { Percent, Portrait }
import ../rules/mesh { day_name }
import ../rules/pumpkin { Pumpkin }
import ../state/blind
import ../state/calendar
import ../state/workshop

pub view Easel() {
  <div class="portraits">
    for index, portrait in workshop.portraits key portrait.day {
      if blind.phase == :under_way {
        <BlindCard portrait={portrait}/>
      } else {
        <PortraitCard portrait={portrait} carved={workshop.carved} mark={workshop.marks[index]}/>
      }
    }
  </div>
  <ul class="legend">
    <li><span style.background-color={wanted_color}></span>"Portrait"</li>
    <li><span style.background-color={extra_color}></span>"Yours"</li>
    <li><span style.background-color={matched_color}></span>"Both"</li>
  </ul>
}

// Even the shadow behind the portrait sags, so this card is never given the cuts on the bench.
view BlindCard(portrait: Portrait) {
  live entry = blind.marked.on_card.map(index => blind.marked.entries[index])
  live carved = Pumpkin(@entry?.cuts else [])

  <PortraitCard
    portrait={portrait}
    carved={@carved}
    mark={@entry?.mark}
    pumpkin_number={blind.marked.on_card.map(index => index + 1)}
  />
}

pub view PortraitCard(
  portrait: Portrait,
  carved: Pumpkin,
  mark: Percent?,
  pumpkin_number: Int? = none,
) {
  var surface: HTMLCanvasElement? = none

  task repaint {
    restart on @surface, portrait, carved

    canvas = @surface else return
    pen = frame_for(portrait.day).fresh_pen(canvas) else return
    likeness.paint(pen, portrait, carved)
  }

  frame = frame_for(portrait.day)

  <button
    class="portrait plain"
    aria-pressed={calendar.day == portrait.day}
    on.click={calendar.go_to(portrait.day)}
  >
    <canvas
      id="portrait-{portrait.day}"
      width={frame.pixels_across()}
      height={frame.pixels_down()}
      aria-hidden="true"
      on.mount={@surface = element}
    ></canvas>
    <span class="day">{day_name(portrait.day)}</span>
    if pumpkin_number is some(number) { <span class="whose">"Pumpkin {number}"</span> }
    if mark is some(percent) { <span class="mark">"{percent}% alike"</span> }
  </button>
}
