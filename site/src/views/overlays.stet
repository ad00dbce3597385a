import icons { Icon }
import widgets/dialog
import ../session { Overlay }
import ./guide { Guide }
import ./message_log { MessageLog }
import ./rules_draft { RulesDraft }

pub view OverlayDialog(overlay: Overlay) {
  <dialog.Dialog
    class="overlay-{overlay.name}"
    aria-label={overlay.title}
    on.close={session.close_overlay()}
  >
    <header>
      <h2>{overlay.title}</h2>
      <button class="ghost icon" aria-label="Close" on.click={session.close_overlay()}>
        <Icon name={icons.x}/>
      </button>
    </header>
    match overlay {
      :rules => <RulesDraft/>
      :log => <MessageLog/>
      :guide => <Guide/>
    }
  </dialog.Dialog>
}
