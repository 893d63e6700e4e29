// Carve for Next Week: cut a pumpkin now, so that it matches a portrait once it has sagged.
import widgets/toasts
import widgets/tooltips
import ./state/commands
import ./state/workshop
import ./views/dare_maker { DareMaker }
import ./views/easel { Easel }
import ./views/help { Help }
import ./views/round_picker { RoundPicker }
import ./views/stage { Stage }
import ./views/timeline { Timeline }
import ./views/tools { Adjustments, CutList }
import ./views/tray { Tray }
import ./views/verdict { JudgesTable }

view Page() {
  <div class="page dark" on.keydown={commands.press(event)}>
    <header><h1>"Carve for " <em>"Next Week"</em></h1><RoundPicker/><Help/></header>
    <main>
      <div class="tools"><Tray/><Adjustments/><CutList/></div>
      <section class="porch" aria-label="Your pumpkin"><Stage/><Timeline/></section>
      <section class="round">
        <h2>{workshop.round.name}</h2>
        <p class="brief">{workshop.round.brief}</p>
        if workshop.round.is_free() {
          <DareMaker/>
        } else {
          <Easel/>
          <JudgesTable/>
        }
      </section>
    </main>
    <tooltips.Tooltips/>
    <toasts.ToastList/>
  </div>
}
