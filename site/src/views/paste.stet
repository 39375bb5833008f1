import icons { Icon }
import widgets/dialog
import ./picking { tell_of_lost_picks }
import ./size_list { SizeList }
import ../rules/pasted { Problem }
import ../state
import ../words { say }

pub view PasteButton(list: SizeList) {
  var is_open = false

  <button class="ghost small" on.click={@is_open = true}>
    <Icon name={icons.clipboard_paste}/>{say(list.paste)}
  </button>
  if @is_open { <PasteDialog list={list} on.close={@is_open = false}/> }
}

view PasteDialog(list: SizeList, on.close) {
  var text = ""
  var problem: Problem? = none

  fn submit() {
    replace_list(list, @text) catch found {
      @problem = found
      return
    }

    on.close()
  }

  <dialog.AlertDialog aria-label={say(list.paste)} on.close={on.close()}>
    <form on.submit={submit()}>
      <h2>{say(list.paste)}</h2>
      <p>{say(list.paste_hint)}</p>
      <textarea
        aria-label={say(:pasted_rows)}
        autofocus
        value={edit @text}
        on.input={@problem = none}
      ></textarea>
      match @problem {
        some(:no_rows) => <p class="danger" role="alert">{say(:nothing_pasted)}</p>
        some(:bad_line(line)) => <p class="danger" role="alert">{say(:bad_line(line))}</p>
        none => {}
      }
      <footer>
        <button type="button" on.click={on.close()}>{say(:cancel)}</button>
        <button class="primary">{say(:replace_list)}</button>
      </footer>
    </form>
  </dialog.AlertDialog>
}

fn replace_list(list: SizeList, text: Str) {
  match list {
    :sleeves => tell_of_lost_picks(state.replace_sleeves(pasted.read_sleeves(text)))
    :grommets => {
      grommets = pasted.read_grommets(text)
      state.change_lists(lists => lists.grommets = copy grommets)
    }
  }
}
