// What the tools' buttons and the keys do. Both go through here, so they can't disagree.
import widgets/shortcuts
import ../rules/mesh { last_day }
import ./calendar
import ./workshop

pub table Command | label: Str       | keys: shortcuts.Keys {
  left            | "Nudge left"     | "left"
  right           | "Nudge right"    | "right"
  up              | "Nudge up"       | "up"
  down            | "Nudge down"     | "down"
  turn_left       | "Turn left"      | "q"
  turn_right      | "Turn right"     | "e"
  grow            | "Larger"         | "w"
  shrink          | "Smaller"        | "s"
  mirror          | "Mirror"         | "m"
  remove          | "Remove"         | "delete"
  let_go          | "Let go"         | "escape"
  day_before      | "The day before" | "a"
  day_after       | "The day after"  | "d"
  undo            | "Undo"           | "mod+z"
  redo            | "Redo"           | "mod+shift+z"
  start_over      | "Start over"     | ""
}

pub const keyed: List<shortcuts.Command<Command>> = Command.all
  .filter(command => not command.keys.is_empty())
  .map(command => shortcuts.Command { id: command, label: command.label, keys: command.keys })

// A Mac's Delete key is Backspace to the browser.
const backspace = shortcuts.Command { id: Command.remove, label: "Remove", keys: "backspace" }

var listener = shortcuts.Listener()

pub fn press(key: KeyEvent) {
  available = (keyed + [backspace]).filter(shortcut => is_available(shortcut.id))
  if @listener.press(key, available) is some(command) { run(command) }
}

// A slider that has the focus needs the arrow keys for itself.
pub fn leave_arrows_alone(key: KeyEvent) {
  if key.key.starts_with("Arrow") { key.stop_propagation() }
}

pub fn is_available(command: Command) -> Bool {
  match command {
    :left | :right | :up | :down | :remove | :let_go => workshop.bench.selected is not none
    :turn_left | :turn_right | :grow | :shrink => true
    :mirror => workshop.bench.can_mirror()
    :day_before | :day_after => not workshop.is_cut_held
    :undo => workshop.can_undo
    :redo => workshop.can_redo
    :start_over => workshop.bench.cuts != workshop.round.first_cuts()
  }
}

pub fn run(command: Command) {
  hand = workshop.bench.hand
  match command {
    :left => workshop.commit_pose(hand.moved_to(hand.x - 1, hand.y))
    :right => workshop.commit_pose(hand.moved_to(hand.x + 1, hand.y))
    :up => workshop.commit_pose(hand.moved_to(hand.x, hand.y - 1))
    :down => workshop.commit_pose(hand.moved_to(hand.x, hand.y + 1))
    :turn_left => workshop.commit_pose_unless_held(hand.turned_to(hand.turn - 1))
    :turn_right => workshop.commit_pose_unless_held(hand.turned_to(hand.turn + 1))
    :grow => workshop.commit_pose_unless_held(hand.sized(hand.size + 1))
    :shrink => workshop.commit_pose_unless_held(hand.sized(hand.size - 1))
    :mirror => workshop.mirror()
    :remove => workshop.remove()
    :let_go => if workshop.is_cut_held { workshop.discard() } else { workshop.let_go() }
    :day_before => calendar.go_to(max(calendar.day - 1, 0))
    :day_after => calendar.go_to(min(calendar.day + 1, last_day))
    :undo => workshop.undo()
    :redo => workshop.redo()
    :start_over => workshop.start_over()
  }
}
