import icons { Icon }
import widgets/dialog
import ../state/dialogs

// A dialog with a title and a Close button.
pub view Sheet(title: Str, children: view()) {
  <dialog.Dialog class="sheet-dialog" aria-label={title} on.close={dialogs.close()}>
    <header>
      <h2>{title}</h2>
      <button class="ghost icon" aria-label="Close" on.click={dialogs.close()}>
        <Icon name={icons.x}/>
      </button>
    </header>
    children()
  </dialog.Dialog>
}
