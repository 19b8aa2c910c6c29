import icons { Icon }
import widgets/dialog
import widgets/tooltips { Tooltips }
import ./commands { Action, action_for }
import ./holding { HeldPage }
import ./notebook { Notebook }
import ./saving
import ./session
import ./viewer
import ./views/bench { Bench }
import ./views/help { HelpDialog }
import ./views/masthead { Masthead }
import ./views/specimens { SpecimenDialog }
import ./views/wiring { Wiring }
import ./views/worklist { Worklist }

// Starting over can't be undone, so nothing on the page does it without a yes.
claim before Notebook.erase(_, _, _) { dialog.confirm returned true }

// Nothing is written to the browser's storage unless `begin_save` agrees and the page has opened.
claim before Storage.set(_, _, _) {
  saving.saved_notebook.has_opened returned true and session.begin_save returned true
}

claim before Storage.set_if_unchanged(_, _, _, _) {
  saving.saved_notebook.has_opened returned true and session.begin_save returned true
}

type Dialog = help | specimens

var open_dialog: Dialog? = none

fn run(action: Action) {
  match action {
    :answer(answer) => session.decide(answer)
    :undo => session.undo_last()
    :frame(framing) => viewer.frame(framing)
    :back => session.inspect(none)
    :help => @open_dialog = :help
  }
}

view Page() {
  <HeldPage
    class="dark desk"
    aria-busy={session.saved.is_opening}
    on.keydown={if @open_dialog is none and action_for(event) is some(action) { run(action) }}
  >
    <Masthead><Tools/></Masthead>
    <Bench on.another_specimen={@open_dialog = :specimens}/>
    <Wiring/>
    <Worklist/>
    if @open_dialog == :help { <HelpDialog on.close={@open_dialog = none}/> }
    if @open_dialog == :specimens { <SpecimenDialog on.close={@open_dialog = none}/> }
    <dialog.ConfirmDialog/>
    <Tooltips/>
  </HeldPage>
}

view Tools() {
  <Tool
    label="Undo"
    icon={icons.undo_2}
    disabled={session.review.verdicts.is_empty()}
    on.click={session.undo_last()}
  />
  <Tool
    label="Specimen {session.specimen_number}"
    icon={icons.microscope}
    on.click={@open_dialog = :specimens}
  />
  <Tool label="Help" icon={icons.circle_question_mark} on.click={@open_dialog = :help}/>
}

view Tool(label: Str, icon: icons.Drawing, ...button) {
  <button class="ghost" aria-label={label} ...>
    <Icon name={icon}/><span class="wide-only">{label}</span>
  </button>
}
