// The button that copies a daily win's result.
import browser
import icons { Icon }
import widgets/toasts
import ./panel { Panel }
import ./score { Score }

// The clipboard is behind a port so that a test can have it refuse.
pub port Copier {
  write(text: Str) within 10s -> copied | refused
}

pub data BrowserCopier {}

pub BrowserCopier is Copier {
  fn write(self, text: Str) -> Copier.write {
    if await Clipboard.write(text) { :copied } else { :refused }
  }
}

pub view CopyResult(score: Score, ...button) {
  // The lines that the browser wouldn't copy.
  var refused: Text? = none

  action copy_result() {
    skip if running

    lines = score.text(window.location.origin + window.location.pathname)
    if await Copier.write(lines) is :copied {
      toasts.show("Result copied.", kind: :success)
    } else {
      @refused = lines
    }
  }

  <button on.click={copy_result()} ...><Icon name={icons.clipboard}/>"Copy result"</button>
  if @refused is some(lines) {
    <Panel title="Your result" is_narrow={true} on.close={@refused = none}>
      <label>
        "This browser wouldn't copy it. You can copy these lines by hand."
        <textarea
          id="result"
          rows="3"
          readonly
          autofocus
          value={lines}
          on.mount={element.select()}
        ></textarea>
      </label>
    </Panel>
  }
}
