// The dialog for opening another specimen, or starting this one over.
import widgets/dialog
import ../notebook { SpecimenNumber }
import ../session

pub view SpecimenDialog(on.close) {
  var number: SpecimenNumber? = session.specimen_number

  fn open() {
    session.open(@number else return)
    on.close()
  }

  action start_over() {
    skip if running

    erasure = session.begin_start_over() else {
      on.close()
      return
    }

    verdicts = session.review.verdicts.size.with_noun("verdict", "verdicts")
    title = "Erase your {verdicts} on specimen {erasure.specimen}?"
    if await dialog.confirm(
      title,
      detail: "This can’t be undone.",
      accept: "Erase",
      is_destructive: true,
    ) {
      session.finish_start_over(erasure)
      await on.close()
    }
  }

  <dialog.Dialog aria-label="Specimens" on.close={on.close()}>
    <form on.submit={open()}>
      <h2>"Specimens"</h2>
      <label>
        "Specimen number"
        <input inputmode="numeric" autofocus value={edit @number}/>
        <small>
          "Each number from 1 to 9999 grows a different brain, which is the same for everyone. Your verdicts on each are kept in this browser."
        </small>
      </label>
      <footer>
        <button
          type="button"
          class="ghost danger"
          disabled={session.review.verdicts.is_empty()}
          on.click={start_over()}
        >
          "Start over"
        </button>
        <button type="button" on.click={on.close()}>"Cancel"</button>
        <button class="primary" disabled={@number is none}>"Open"</button>
      </footer>
    </form>
  </dialog.Dialog>
}
