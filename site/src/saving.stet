// The duel that the browser keeps between visits. It's one text, which is written whole and taken
// up only as the page opens, so two tabs never mix their duels.
import json
import ./rules/game as games { Game, Setup, Transcript }

const storage_key = "duel"

// This is true from when the page is left until Back finds that it still has the saved duel.
pub var is_away = false

// This is true once Back has found another duel saved, or this one removed.
pub var is_behind = false

// What the browser held when this page last read or wrote it.
var last_known = saved_text()

fn saved_text() -> Text? { Storage.get(:local, storage_key) }

// The saved duel, or a first visit's if there's none that can be read and keeps the rules.
pub fn opening_game() -> Game { saved_game() else Game(Setup {}, is_first_visit: true) }

fn saved_game() -> Game? {
  Game.replay(try json.try_decode<Transcript>(try @last_known))
}

spec fn has_removed_save() -> Bool {
  any Storage.set(_, key, text) returned _ { key == storage_key and text is none }
}

pub fn save(game: Game) {
  // A page that has been left could save over a later visit's duel.
  proved require not @is_away

  // The browser is given a text that reads back as this game's setup, places and flicks. The saved
  // duel is removed exactly when that's refused.
  claim any Storage.set(_, key, text) returned is_done {
    key == storage_key
      and is_done != has_removed_save()
      and text is some(written)
      and json.spells(written, Transcript {
        setup: game.setup,
        places: game.places,
        flicks: game.flicks,
        flat_count: game.flat_count,
      })
  }

  is_saved = Storage.set(:local, storage_key, json.encode(game.transcript()))

  // An older save would let a reload take flicks back.
  if not is_saved { _ = Storage.set(:local, storage_key, none) }
  @last_known = saved_text()
}

// Back can wake a page that the browser had frozen. If another visit has played on, that page would
// take those flicks back. Its code runs on until the reload arrives, so it stays away.
task catch_up {
  loop {
    await Window.wait_for(["pagehide"])
    @is_away = true
    as_left = saved_text()
    await Window.wait_for(["pageshow"])
    has_changed_since = saved_text() != as_left

    // With no save, this page had the only copy of its duel, and so can't have been behind.
    was_already_behind = as_left is not none and as_left != @last_known
    if has_changed_since or was_already_behind { @is_behind = true }
    if @is_behind { Nav.reload() } else { @is_away = false }
  }
}
