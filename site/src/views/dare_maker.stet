// The link that dares a friend to match a carving of one's own.
import browser
import icons { Icon }
import widgets/toasts
import ../rules/dare
import ../rules/judge { Portrait }
import ../rules/mesh { last_day }
import ../state/workshop
import ./easel { PortraitCard }

action copy_link(link: Text) {
  skip if running

  if await Clipboard.write(link) {
    toasts.show("The link is copied. Send it to a friend.", kind: :success)
  } else {
    toasts.show("This browser wouldn't copy the link, so copy it from the box.", kind: :error)
  }
}

// The portrait that the friend will be given.
pub view Forecast() {
  portrait = Portrait { day: last_day, face: workshop.carved.face_on(last_day) }

  <PortraitCard portrait={portrait} mark={none}/>
}

pub view DareMaker() {
  var home = "{window.location.origin}{window.location.pathname}"
  live link = "{@home}?dare={dare.code_for(workshop.bench.cuts)}"

  if workshop.bench.cuts.is_empty() {
    <p class="brief">"Make a cut, and your link will appear here."</p>
  } else {
    // The page's shortcuts only leave a field its keys if it can be typed in.
    <input
      aria-label="The dare's link"
      readonly
      value={@link}
      on.keydown={event.stop_propagation()}
    />
    <button class="primary" on.click={copy_link(@link)}>
      <Icon name={icons.link}/>"Copy the dare"
    </button>
  }
}
