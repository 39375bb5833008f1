import browser
import icons { Icon }
import ../rules/harness_file
import ../state
import ../words { say }

// Chromium silently saves nothing if a file's name, with its endings, is over 255 bytes.
const longest_file_name = 200

pub view SaveFileButton() {
  <button class="ghost" on.click={download()}>
    <Icon name={icons.download}/><span>{say(:save_file)}</span>
  </button>
}

fn download() {
  trunk = state.inputs.trunk()
  name = if trunk.name.is_blank() {
    say(:harness)
  } else {
    trunk.name.first_bytes(longest_file_name)
  }

  Files.download(File([harness_file.write(state.inputs)], "{name}.json"))
  state.mark_as_filed(state.inputs)
}
