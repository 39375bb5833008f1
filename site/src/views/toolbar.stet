import browser
import icons { Icon }
import locale
import uploads
import widgets/dialog
import widgets/toasts
import ./parts { tell_of_lost_picks }
import ./presses { RemovingButton }
import ../rules/harness { Harness }
import ../rules/harness_file { Refusal }
import ../rules/opening { Choice, Consent, Question }
import ../state
import ../words { say }

// Chromium silently saves nothing if a file's name, with its endings, is over 255 bytes.
const longest_file_name = 200

// A file that has been read, and is waiting for her answer.
var waiting: (Harness, Question)? = none

pub view Toolbar() {
  <div class="row toolbar">
    <button class="ghost" disabled={not state.can_undo} on.click={state.go_back()}>
      <Icon name={icons.undo_2}/><span>{say(:undo)}</span>
    </button>
    <button class="ghost" disabled={not state.can_redo} on.click={state.go_forward()}>
      <Icon name={icons.redo_2}/><span>{say(:redo)}</span>
    </button>
    <RemovingButton
      class="ghost"
      disabled={state.selected.wires.is_empty()}
      on.remove={state.change_branch(branch => branch.wires.clear())}
    >
      <Icon name={icons.eraser}/><span>{say(:clear_wires)}</span>
    </RemovingButton>
    <uploads.FileButton
      class="ghost"
      accept=".json"
      multiple={false}
      on.files={for file in value { open(file) }}
    >
      <Icon name={icons.folder_open}/><span>{say(:open_file)}</span>
    </uploads.FileButton>
    <button class="ghost" on.click={download()}>
      <Icon name={icons.download}/><span>{say(:save_file)}</span>
    </button>
    <button class="ghost" on.click={Window.print()}>
      <Icon name={icons.printer}/><span>{say(:print)}</span>
    </button>
    <LanguageLink/>
  </div>
}

// Each language is a document of its own. A static host goes by its name, and Stet's own server by
// the query.
view LanguageLink() {
  if locale.language() == "en" {
    <a class="button" href="index.es-MX.html?lang=es-MX" lang="es">"Español"</a>
  } else {
    <a class="button" href="index.html?lang=en" lang="en">"English"</a>
  }
}

pub view OpeningQuestion() {
  (file, question) = @waiting else return

  // With the key, a double click can't answer a second question that takes the first one's place.
  <QuestionDialog
    key={question}
    question={question}
    on.answer={open_or_ask(file, Consent {
      choice: value,
      gives_up_harness: question.about_harness,
    })}
  />
}

view QuestionDialog(question: Question, on.answer: Choice?) {
  title = say(if question.about_lists { :whose_lists } else { :whether_to_replace })

  <dialog.AlertDialog aria-label={title} on.close={@waiting = none}>
    <h2>{title}</h2>
    if question.about_lists { <p>{say(:lists_differ)}</p> }
    if question.about_harness { <p class="alert warning">{say(:not_in_a_file)}</p> }
    <footer>
      if question.about_lists {
        <button class="primary" autofocus on.click={on.answer(:my_lists)}>
          {say(:keep_my_lists)}
        </button>
        <button on.click={on.answer(:files_lists)}>{say(:use_files_lists)}</button>
      } else {
        <button on.click={on.answer(none)}>{say(:replace_harness)}</button>
      }
      <button autofocus={not question.about_lists} on.click={@waiting = none}>
        {say(:cancel)}
      </button>
    </footer>
  </dialog.AlertDialog>
}

action open(file: File) {
  queue if running

  text = await Files.read_text(file) else return refuse(:unreadable)
  opened = harness_file.read(text) catch refusal { return refuse(refusal) }
  open_or_ask(opened, Consent {})
}

fn open_or_ask(file: Harness, consent: Consent) {
  if state.open(file, consent) is some(question) {
    @waiting = (file, question)
    return
  }

  @waiting = none
  message = say(if consent.choice == :my_lists { :lists_kept } else { :file_opened })
  toasts.show(message, kind: :success)
  tell_of_lost_picks(file.picks_lost_in(state.inputs))
}

fn refuse(refusal: Refusal) {
  message = match refusal {
    :unknown(name) => "{say(:file_refused)} {say(:unknown_name(name))}"
    :missing(name) => "{say(:file_refused)} {say(:missing_name(name))}"
    :flawed(:loop_back) => "{say(:file_refused)} {say(:has_loop)}"
    :flawed(:missing_branch) => "{say(:file_refused)} {say(:lacks_branch)}"
    :unlisted_pick => "{say(:file_refused)} {say(:lacks_sleeve)}"
    :flawed(_) | :unreadable => say(:file_refused)
  }

  toasts.show(message, kind: :error)
}

fn download() {
  trunk = state.inputs.trunk()
  name = if trunk.name.is_blank() {
    say(:harness)
  } else {
    trunk.name.first_bytes(longest_file_name)
  }

  Files.download(File([harness_file.write(state.inputs)], "{name}.json"))
  state.mark_as_filed(state.inputs)
}
