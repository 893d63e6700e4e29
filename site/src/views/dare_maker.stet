// The link that dares a friend to match a carving of one's own.
import icons { Icon }
import ../rules/judge { Portrait }
import ../rules/mesh { last_day }
import ../state/address
import ../state/workshop
import ./copying { CopyBox }
import ./easel { PortraitCard }

// The portrait that the friend will be given.
pub view Forecast() {
  portrait = Portrait { day: last_day, face: workshop.carved.face_on(last_day) }

  <PortraitCard portrait={portrait} carved={workshop.carved} mark={none}/>
}

pub view DareMaker() {
  var is_blind = false
  live link = address.dare_link(workshop.bench.cuts, @is_blind)

  <div class="blind">
    <label><input type="checkbox" checked={edit @is_blind}/>"Blind"</label>
    <small class="muted">"Five tries, and no hints"</small>
  </div>
  if workshop.bench.cuts.is_empty() {
    <p class="brief">"Make a cut, and your link will appear here."</p>
  } else {
    <CopyBox label="The dare's link" text={@link}/>
    <button class="primary" on.click={copying.copy_text(@link, "link")}>
      <Icon name={icons.link}/>"Copy the dare"
    </button>
  }
}
