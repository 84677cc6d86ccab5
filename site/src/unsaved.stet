// The notice of a failed save. It takes its own place on a screen, and a day has none to spare.
// Stet's own notice would lie over the keys, so whatever is saved says `shows_notice: false`.
import ./ledger
import ./sound

pub type Place = title | pause | ballad

pub view Unsaved(place: Place) {
  saves = [
    (ledger.is_best_unsaved, "your best"),
    (ledger.is_win_unsaved, "your market win"),
    (sound.is_muting_unsaved, "Mute"),
  ]

  unsaved = saves.filter_map(((has_failed, name)) => if has_failed { some(name) } else { none })

  if unsaved.is_empty() { return }
  <p role="alert" class="unsaved on-{place.name}">
    "This device couldn’t save {unsaved.join(" or ")}."
  </p>
}
