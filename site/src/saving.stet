// The notebook in the browser's storage, and what can go wrong with it. `begin_save`, in
// session.stet, decides when it may be changed.
import storage
import ./news
import ./notebook { Entry, Notebook, SpecimenNumber }

// `on.outside_change` runs when another tab has saved, or when what a crash took comes back.
pub helper saved_notebook(on.outside_change) {
  // The page's first version saved here. It's only read now, and stands in until `slot` is saved.
  live legacy_slot = storage.slot("notebook", Notebook {}, on.outside_change: on.outside_change())

  // In any other area, a browser that's killed can lose the last minute's verdicts.
  live slot = storage.slot(
    "notebook",
    @legacy_slot.value,
    area: :unsent,
    shows_notice: false,
    on.outside_change: on.outside_change(),
  )

  pub live open_specimen: SpecimenNumber = @slot.value.open
  pub live has_failed = @slot.has_failed

  // Stet's own notice would cover the answers, and doesn't come back once it's dismissed.
  pub live warning: Text? = if @has_failed {
    news.unsaved
  } else if @slot.is_unreadable or (@slot.found is none and @legacy_slot.is_unreadable) {
    news.unreadable
  } else {
    none
  }

  // After a crash, the page opens with an older notebook. Stet puts the newest back a moment later.
  pub var is_opening = true

  task finish_opening {
    // Stet doesn't say when it has found nothing to put back, but a read of any file waits until it
    // has looked. test/slow_opening.py checks that.
    _ = await Storage.get_file("notebook")
    @is_opening = false
  }

  // This is a function so that the claims in app.stet can ask whether it was called.
  pub fn has_opened() -> Bool { not @is_opening }

  pub fn entries_for(number: SpecimenNumber) -> List<Entry> {
    @slot.value.entries_for(number).list()
  }

  // Runs `on.outside_change` at once, if there's a save that this tab hasn't yet heard of.
  pub fn read_again() { @slot.read_again() }

  // These are the only writes. Each edits the newest notebook, whichever tab saved it.
  pub fn keep(number: SpecimenNumber, entries: [Entry]) {
    @slot.change(it => it.keep(number, entries))
  }

  pub fn erase(number: SpecimenNumber, agreed: [Entry]) {
    @slot.change(it => it.erase(number, agreed))
  }

  pub fn set_open(number: SpecimenNumber) { @slot.change(it => it.open = number) }
}
