// The link that dares a friend to match a carving of one's own.
import icons { Icon }
import widgets/toasts
import ../rules/judge { Portrait }
import ../rules/mesh { last_day }
import ../state/address
import ../state/workshop
import ./easel { PortraitCard }

action copy_link(link: Text) {
  skip if running

  if await Clipboard.write(link) {
    toasts.show("The link is copied. Send it to a friend.", kind: :success)
  } else {
    toasts.show("This browser wouldn't copy the link, so copy it from the box.", kind: :error)
  }
}

// The portrait that the friend will be given.
pub view Forecast() {
  portrait = Portrait { day: last_day, face: workshop.carved.face_on(last_day) }

  <PortraitCard portrait={portrait} carved={workshop.carved} mark={none}/>
}

pub view DareMaker() {
  var is_blind = false
  live link = address.dare_link(workshop.bench.cuts, @is_blind)

  <div class="blind">
    <label><input type="checkbox" checked={edit @is_blind}/>"Blind"</label>
    <small class="muted">"Five tries, and no hints"</small>
  </div>
  if workshop.bench.cuts.is_empty() {
    <p class="brief">"Make a cut, and your link will appear here."</p>
  } else {
    // The page's shortcuts only leave a field its keys if it can be typed in.
    <input
      aria-label="The dare's link"
      readonly
      value={@link}
      on.keydown={event.stop_propagation()}
    />
    <button class="primary" on.click={copy_link(@link)}>
      <Icon name={icons.link}/>"Copy the dare"
    </button>
  }
}
