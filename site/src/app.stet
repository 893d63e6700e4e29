// Carve for Next Week: cut a pumpkin now, so that it matches a portrait once it has sagged.
import widgets/toasts
import widgets/tooltips
import ./state/camera { Camera, CanvasCamera }
import ./state/commands
import ./state/judging
import ./state/saved
import ./state/shelves
import ./state/workshop
import ./views/dare_maker { DareMaker, Forecast }
import ./views/easel { Easel }
import ./views/help { Help }
import ./views/picture_button { PictureButton }
import ./views/round_picker { RoundPicker }
import ./views/stage { Stage }
import ./views/timeline { Timeline }
import ./views/tools { Adjustments, CutList }
import ./views/tray { Tray }
import ./views/verdict { JudgesTable }

with Camera = CanvasCamera {}

// Only three functions write to the browser's storage, and only calling the judge can win a ribbon
// or use a pumpkin.
claim never uses Storage.set except [saved.keep_cuts, saved.keep_score, shelves.keep_shelf]
claim never uses saved.keep_score except [judging.call_the_judge]
claim never uses shelves.enter_pumpkin except [judging.call_the_judge]
claim never uses shelves.keep_shelf except [shelves.enter_pumpkin, shelves.put_on_card]

// Cuts are only saved by the function that first takes up what other tabs have carved.
claim never uses saved.keep_cuts except [workshop.save_cuts]

// Pictures are only saved by the function that keeps to a blind round's rules.
claim never uses Camera except [camera.take_picture]

view Page() {
  <div class="page dark" on.keydown={commands.press(event)}>
    <header>
      <hgroup>
        <h1>"Carve for " <em>"Next Week"</em></h1>
        <p class="premise">"The judge comes in ten days, and pumpkins sag."</p>
      </hgroup>
      <RoundPicker/>
      <Help/>
    </header>
    <main>
      <div class="tools"><Tray/><Adjustments/><CutList/></div>
      <section class="porch" aria-label="Your pumpkin">
        <Stage/>
        <div class="ledge"><Timeline/><PictureButton/></div>
      </section>
      <RoundPanel/>
    </main>
    <tooltips.Tooltips/>
    <toasts.ToastList/>
  </div>
}

view RoundPanel() {
  round = workshop.round

  <div class="round">
    <section class="wanted">
      <h2 class="round-name">{round.name}</h2>
      <p class="brief">{round.brief}</p>
      if round.is_free() { <Forecast/> } else { <Easel/> }
    </section>
    <div class="entry" class.tall={round.is_blind() or round.is_free()}>
      if round.is_free() { <DareMaker/> } else { <JudgesTable/> }
    </div>
  </div>
}
