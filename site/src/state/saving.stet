// The one week that's kept in the browser, which every tab shares.
import storage
import ../rules/link
import ../rules/week { Week }
import ./own_week

const key = "week"

// What this tab last read or wrote.
var text: Text? = Storage.get(:local, key)

pub live saved: Week? = if @text is some(written) { link.decode_week(written) } else { none }
pub live is_unreadable = @text is not none and @saved is none

// The week that the player has chosen to replace. It's remembered in case the first try fails.
var given_up: Week? = none

live other_tabs = storage.watch(key, on.outside_change: _ = own_week.catch_up())

// Returns true if what's saved has changed. A tab that was frozen hasn't heard of that.
pub fn read_again() -> Bool {
  latest = Storage.get(:local, key)
  has_changed = latest != @text
  @text = latest
  has_changed
}

pub fn give_up() { @given_up = @saved }

// This leaves `saved` as it was if the browser refuses, or if another tab's replies would be
// undone.
pub fn save(own: Week) {
  claim before Storage.set_if_unchanged(_, _, replaced, _) {
    replaced == @text and if @saved is some(kept) { own.continues(kept) or kept == @given_up }
  }

  if @saved is some(kept) and not own.continues(kept) and kept != @given_up { return }
  newer = link.encode_week(own.nights)
  if Storage.set_if_unchanged(:local, key, @text, newer) {
    @text = newer
    @given_up = none
  }
}
