// The page's title, and the buttons that act on the whole sheet.
import icons { Icon }
import ../rules/sheet { Sheet }
import ../state/work
import ./icon_button { IconButton }

pub view TopBar() {
  <header>
    <h1><Icon name={icons.drafting_compass}/><span>"Compass and Straightedge"</span></h1>
    <IconButton label="New sheet" on.click={work.open(Sheet())}>
      <Icon name={icons.file_plus}/>
    </IconButton>
    <IconButton label="Undo" disabled={not work.can_undo} on.click={work.step_back()}>
      <Icon name={icons.undo_2}/>
    </IconButton>
    <IconButton label="Redo" disabled={not work.can_redo} on.click={work.step_forward()}>
      <Icon name={icons.redo_2}/>
    </IconButton>
  </header>
}
