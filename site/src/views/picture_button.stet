// The button that saves a picture of the pumpkin.
import icons { Icon }
import ../state/camera
import ../state/workshop

pub view PictureButton() {
  is_held_back = not camera.can_save and not workshop.bench.cuts.is_empty()

  <button
    disabled={not camera.can_save}
    title={
      if is_held_back { "In a blind round, a picture waits for the judge's mark." } else { none }
    }
    on.click={camera.save_picture()}
  >
    <Icon name={icons.camera}/>
    "Save a picture"
  </button>
}
