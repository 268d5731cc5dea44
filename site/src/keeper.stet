// The file in which the league outlasts a crash.
//
// Tabs share the league as a text in `:local`, which they can read and change without waiting. But
// a killed browser may go back to an earlier text, and a file is on disk once it's been stored. So
// each text is numbered, and the file takes its place unless the text is the later of the two.
//
// The area `:unsent` does much the same, but it shares about 5 MB with `:local`. If a crash brought
// back a large league's old text, there'd be no room to put back the new one.
import browser
import json
import ./saved { Saved, revision_of }

pub const key = "league"

// The latest revision in either copy. It's none until they've been compared.
pub var revision: Int? = none

// Whether the latest try to bring the two copies level failed.
pub var is_out_of_step = false

pub action settle() {
  queue if running

  @is_out_of_step = not await bring_level()
}

// Returns whether the file has the latest text.
pub fn is_settled() -> Bool {
  await until not settle.running
  not @is_out_of_step
}

fn bring_level() -> Bool {
  kept: Text? = match await Storage.get_file(key) {
    :found(file) => await Files.read_text(file) else return false
    :missing => none
    :failed(_) => return false
  }

  working = Storage.get(:local, key)
  own = revision_of(working)

  // An older version of the page drops the number as it saves, but sets aside the text that had it.
  shared = max(own, revision_of(Storage.get(:local, "{key}.replaced")))
  @revision = shared
  if working == kept { return true }
  filed = revision_of(kept)
  if kept is some(later) and (working is none or shared < filed) {
    return await restore(later, working)
  }

  text = working else panic("the two differ, so there'd be a file to restore")
  if own > filed { return await keep(key, text) }

  // The text has changed with no new number, so it gets one. If it can't be read, it's left alone.
  var saved = json.try_decode<Saved>(text) else return true
  saved.revision = shared + 1
  numbered = json.encode(saved)

  // A league that fills the store has no room for the number, but can be kept all the same.
  await keep(key, if Storage.set(:local, key, numbered) { numbered } else { text })
}

fn keep(name: Str, text: Str) -> Bool { await Storage.set_file(name, File([text], name)) }

fn restore(kept: Str, working: Text?) -> Bool {
  if not Storage.set(:local, key, kept) {
    @revision = none
    return false
  }

  @revision = revision_of(kept)

  // A text that can't be read may have games that could be got out by hand.
  if working is some(text) and json.try_decode<Saved>(text) is none {
    _ = await keep("{key}.unread", text)
  }

  true
}
