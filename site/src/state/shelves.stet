// The blind rounds' shelves, which the browser keeps and all of its tabs share.
//
// Each has a key of its own, so no save of cuts or of another round can write over it, even from a
// tab with an older version of the page. They aren't in slots, which go on showing a change that
// they couldn't save.
import json
import storage
import ../rules/shelf { Entry, Shelf, keeps_entries }

const prefix = "shelf/"

var by_round = read_all()
live other_tabs = storage.watch(prefix, on.outside_change: read_again())

pub fn shelf_in(id: Str) -> Shelf { @by_round.get(id) else Shelf() }

// Returns false, and changes nothing, if the pumpkin is refused or can't be saved.
pub fn enter_pumpkin(id: Str, entry: Entry) -> Bool {
  // However stale this tab is, it saves every pumpkin that it has just read from storage.
  claim before keep_shelf(key, changed) {
    last read_shelf(key) returned stored and keeps_entries(stored, changed)
  }

  var newest = read_shelf(id)
  newest.enter(entry) and keep_shelf(id, newest)
}

pub fn put_on_card(id: Str, index: Int) {
  claim before keep_shelf(key, changed) {
    last read_shelf(key) returned stored and keeps_entries(stored, changed)
  }

  var newest = read_shelf(id)
  if newest.choose(index) { _ = keep_shelf(id, newest) }
}

pub fn keep_shelf(id: Str, changed: Shelf) -> Bool {
  key = prefix + id
  if Storage.get(:local, key) is some(text) and json.try_decode<Shelf>(text) is none {
    if not Storage.set(:local, "unread/{key}", text) { return false }
  }

  if not Storage.set(:local, key, json.encode(changed)) { return false }
  @by_round[id] = changed
  true
}

fn read_shelf(id: Str) -> Shelf {
  text = Storage.get(:local, prefix + id) else return Shelf()
  json.try_decode<Shelf>(text) else Shelf()
}

fn read_all() -> Map<Text, Shelf> {
  var found = Map<Text, Shelf>()
  for key in Storage.keys(:local) {
    id = key.strip_prefix(prefix) else continue
    found[id] = read_shelf(id)
  }

  found
}

pub fn read_again() { @by_round = read_all() }
