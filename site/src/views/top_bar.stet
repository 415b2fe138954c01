// The page's title, and the buttons that act on the whole sheet.
import icons { Icon }
import ../state/sharing
import ../state/work
import ./gallery { Gallery }
import ./help { Help }
import ./icon_button { IconButton }

pub view TopBar() {
  var shows_gallery = false
  var shows_help = false

  <header>
    <h1>
      <Icon name={icons.drafting_compass}/>
      <span><span class="unbroken">"Compass and"</span>" Straightedge"</span>
    </h1>
    <button type="button" on.click={@shows_gallery = true}>
      <Icon name={icons.book_open}/>"Gallery"
    </button>
    <IconButton label="New sheet" on.click={work.open(none)}>
      <Icon name={icons.file_plus}/>
    </IconButton>
    <IconButton label="Undo" disabled={not work.can_undo} on.click={work.step_back()}>
      <Icon name={icons.undo_2}/>
    </IconButton>
    <IconButton label="Redo" disabled={not work.can_redo} on.click={work.step_forward()}>
      <Icon name={icons.redo_2}/>
    </IconButton>
    <IconButton label="Copy a link" on.click={sharing.copy_link()}>
      <Icon name={icons.link}/>
    </IconButton>
    <IconButton label="Help" on.click={@shows_help = true}>
      <Icon name={icons.circle_question_mark}/>
    </IconButton>
  </header>
  if @shows_help { <Help on.close={@shows_help = false}/> }
  if @shows_gallery { <Gallery on.close={@shows_gallery = false}/> }
}
