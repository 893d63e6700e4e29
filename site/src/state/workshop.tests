import random
import test_tabs { BrowserTab, open_tab }
import ../testing/playing { expect_cuts, expect_openings }
import ../testing/pointer { point_to, press_at }

with test_tabs

// A plain version of the workshop, which keeps whole copies of the cuts to undo and redo.
data Model { cuts: List<Cut> = [], past: List<List<Cut>> = [], future: List<List<Cut>> = [] }

fn Model.change_to(edit self, cuts: [Cut]) {
  if cuts == @cuts { return }
  @past.push(@cuts)
  @future.clear()
  @cuts = cuts
}

type Step =
  | stamp
  | left
  | right
  | up
  | down
  | turn_left
  | turn_right
  | grow
  | shrink
  | mirror
  | remove
  | undo
  | redo
  | start_over

// Takes a step on the page and in the model. `choice` picks the cutter or the cut.
fn take_step(tab: BrowserTab, edit model: Model, step: Step, choice: Int) {
  match step {
    :stamp => if model.cuts.size < 12 {
      cutter = Cutter.all[choice % 9]
      tab.click(cutter.label)
      tab.click("Make cut {model.cuts.size + 1}")
      model.change_to(model.cuts + [Cut { cutter }])
    }
    :undo => {
      tab.press("ctrl+z")
      if model.past.pop() is some(cuts) { model.future.push(replace(edit model.cuts, cuts)) }
    }
    :redo => {
      tab.press("ctrl+shift+z")
      if model.future.pop() is some(cuts) { model.past.push(replace(edit model.cuts, cuts)) }
    }
    :start_over => if not model.cuts.is_empty() {
      tab.click("Start over")
      model.change_to([])
    }
    else => if not model.cuts.is_empty() {
      change_cut(tab, edit model, step, choice % model.cuts.size)
    }
  }
}

// The walks are too short for a cut to reach the edge of the face, or to turn right round.
fn change_cut(tab: BrowserTab, edit model: Model, step: Step, index: Int) {
  cut = model.cuts[index]
  twin = Cut { ..cut, x: -cut.x, turn: -cut.turn }
  has_twin = model.cuts.any(
    it => it == twin or (it.cutter == :circle and it == Cut { ..twin, turn: it.turn })
  )
  (key, replacement, added): (Str, Cut?, Cut?) = match step {
    :left => ("left", Cut { ..cut, x: cut.x - 1 }, none)
    :right => ("right", Cut { ..cut, x: cut.x + 1 }, none)
    :up => ("up", Cut { ..cut, y: cut.y - 1 }, none)
    :down => ("down", Cut { ..cut, y: cut.y + 1 }, none)
    :turn_left => ("q", Cut { ..cut, turn: cut.turn - 1 }, none)
    :turn_right => ("e", Cut { ..cut, turn: cut.turn + 1 }, none)
    :grow => ("w", Cut { ..cut, size: min(cut.size + 1, 9) }, none)
    :shrink => ("s", Cut { ..cut, size: max(cut.size - 1, 1) }, none)
    :mirror => ("m", cut, if has_twin or model.cuts.size == 12 { none } else { twin })
    else => ("delete", none, none)
  }

  tab.click("Cut {index + 1}: {cut.cutter.name}")
  tab.press(key)
  var after = copy model.cuts
  if replacement is some(changed) { after[index] = changed } else { _ = after.remove(index) }
  if added is some(extra) { after.push(extra) }
  model.change_to(after)
}

test "the tools agree with a plain list of cuts, and another tab sees every change at once" {
  set_time_limit(120s)
  var dice = random.new(each(1, 2, 3)), model = Model {}
  (tab, watcher) = (open_tab("/?round=own-patch"), open_tab("/?round=own-patch"))

  // Each walk has every kind of step, and ends by undoing and redoing some.
  var steps: List<Step> = [:stamp, :undo, :undo, :redo] + Step.all.filter(it => it != :start_over)
  dice.shuffle(edit steps)
  ending: List<Step> = [:stamp, :turn_left, :mirror, :start_over, :undo, :undo, :redo, :remove]
  for step in [Step.stamp, :stamp, :stamp] + steps + ending {
    take_step(tab, edit model, step, dice.below(1000))
    expect_cuts(tab, model.cuts)
    expect_cuts(watcher, model.cuts)
    expect tab.is_enabled("Undo") == not model.past.is_empty()
    expect tab.is_enabled("Redo") == not model.future.is_empty()
  }
}

test "going Back in the middle of a drag carries nothing into the other round" {
  tab = open_tab("/?round=forty-winks")
  tab.click("Round 1: Old Faithful")
  press_at(tab, 0, 16)
  expect_openings(tab, 3)
  tab.back()
  point_to(tab, 10, 30)

  // The days' keys do nothing during a drag, so this shows that it's over.
  tab.press("d")
  expect tab.value("Day") == "1"
  tab.pointer_up()
  expect tab.is_visible("Cuts: 0 of 4") and tab.is_disabled("Undo")
  tab.forward()
  expect_openings(tab, 2)
}
