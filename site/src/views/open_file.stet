// A file is read or refused, she's asked if opening it would cost her any work, and then it takes
// her harness's place.
import browser
import icons { Icon }
import uploads
import widgets/dialog
import widgets/toasts
import ./picking { tell_of_lost_picks }
import ../rules/harness { Harness }
import ../rules/harness_file { Refusal }
import ../rules/opening { Choice, Consent, Question }
import ../state
import ../words { say }

// A file that has been read, and is waiting for her answer.
var waiting: (Harness, Question)? = none

pub view OpenFileButton() {
  <uploads.FileButton
    class="ghost"
    accept=".json"
    multiple={false}
    on.files={for file in value { read(file) }}
  >
    <Icon name={icons.folder_open}/><span>{say(:open_file)}</span>
  </uploads.FileButton>
}

action read(file: File) {
  queue if running

  text = await Files.read_text(file) else return refuse(:unreadable)
  opened = harness_file.read(text) catch refusal { return refuse(refusal) }
  open_or_ask(opened, none)
}

fn refuse(refusal: Refusal) {
  message = match refusal {
    :unknown(name) => "{say(:file_refused)} {say(:unknown_name(name))}"
    :missing(name) => "{say(:file_refused)} {say(:missing_name(name))}"
    :flawed(:loop_back) => "{say(:file_refused)} {say(:has_loop)}"
    :flawed(:missing_branch) => "{say(:file_refused)} {say(:lacks_branch)}"
    :unlisted_pick => "{say(:file_refused)} {say(:lacks_sleeve)}"
    :flawed(_) | :unreadable => say(:file_refused)
  }

  toasts.show(message, kind: :error)
}

// `consent` is none until she has been asked.
fn open_or_ask(file: Harness, consent: Consent?) {
  (mine, filed) = state.read_latest()
  match opening.open(mine, filed, file, consent) {
    :ask(question) => @waiting = (file, question)
    :opened(opened) => {
      @waiting = none

      // An answer is a step even if it changes nothing, or the Undo that's offered would take back
      // her last edit instead.
      is_undo_step = consent is not none or opened != mine
      state.replace_harness(opened, is_undo_step)
      message = say(if consent?.choice == :my_lists { :lists_kept } else { :file_opened })
      toasts.show(message, kind: :success)
      tell_of_lost_picks(file.picks_lost_in(opened))
    }
  }
}

pub view OpeningQuestion() {
  (file, question) = @waiting else return

  // With the key, a double click can't answer a second question that takes the first one's place.
  <QuestionDialog
    key={question}
    question={question}
    on.answer={open_or_ask(file, Consent {
      choice: value,
      gives_up_harness: question.about_harness,
    })}
  />
}

view QuestionDialog(question: Question, on.answer: Choice?) {
  title = say(if question.about_lists { :whose_lists } else { :whether_to_replace })

  <dialog.AlertDialog aria-label={title} on.close={@waiting = none}>
    <h2>{title}</h2>
    if question.about_lists { <p>{say(:lists_differ)}</p> }
    if question.about_harness { <p class="alert warning">{say(:not_in_a_file)}</p> }
    <footer>
      if question.about_lists {
        <button class="primary" autofocus on.click={on.answer(:my_lists)}>
          {say(:keep_my_lists)}
        </button>
        <button on.click={on.answer(:files_lists)}>{say(:use_files_lists)}</button>
      } else {
        <button on.click={on.answer(none)}>{say(:replace_harness)}</button>
      }
      <button autofocus={not question.about_lists} on.click={@waiting = none}>
        {say(:cancel)}
      </button>
    </footer>
  </dialog.AlertDialog>
}
