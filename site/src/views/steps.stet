// The construction, written out as numbered steps.
import icons { Icon }
import ../rules/construction { Step }
import ../rules/names { longest_name }
import ../rules/recipe { Id }
import ../state/edits
import ../state/hand
import ../state/scene
import ../state/work
import ../words/objects
import ./icon_button { IconButton }
import ./side_button { SideButton }

pub view Steps() {
  <section aria-label="Steps">
    <header><h2>"Steps"</h2></header>
    if work.sheet.construction.steps.is_empty() {
      <p class="muted">
        "Nothing yet. Place two points, and draw a circle about each through the other."
      </p>
    }
    <ol tabindex="-1">
      for id, step in work.sheet.construction.steps key id { <StepRow id={id} step={step}/> }
    </ol>
  </section>
}

view StepRow(id: Id, step: Step) {
  live title = objects.title(scene.construction, id)
  live absence = objects.absence(scene.construction, scene.figure, id)

  <li
    class="step"
    class.undefined={@absence is not none}
    class.concealed={step.is_hidden}
    class.lit={scene.is_lit(id)}
    on.pointerenter={scene.point_out(:step(id))}
    on.pointerleave={scene.point_out(none)}
    on.focusin={scene.point_out(:step(id))}
    on.focusout={scene.point_out(none)}
  >
    <span class="place">"{id + 1}"</span>
    match step.recipe {
      :line(_, _) => <Icon name={icons.slash}/>
      :ray(_, _) => <Icon name={icons.move_up_right}/>
      :segment(_, _) => <Icon name={icons.minus}/>
      :circle(_, _, _) => <Icon name={icons.circle}/>
      :free(_) | :rider(_, _) | :crossing(_, _, _) => <NameField id={id} step={step}/>
    }
    <div>
      <p id="step-{id}">{objects.describe(scene.construction, id)}</p>
      if @absence is some(absence) { <small>{absence}</small> }
      if work.sheet.construction.is_crossing_on_circle(id) {
        <div class="mend"><SideButton crossing={id}/></div>
      }
      if work.document.is_attachable(id) { <div class="mend"><AttachButton point={id}/></div> }
    </div>
    <div class="actions">
      <IconButton
        class="small"
        label={if step.is_hidden { "Show {@title}" } else { "Hide {@title}" }}
        on.click={edits.set_hidden(id, not step.is_hidden)}
      >
        if step.is_hidden { <Icon name={icons.eye_off}/> } else { <Icon name={icons.eye}/> }
      </IconButton>
      <IconButton class="small" label="Delete {@title}" on.click={edits.delete(id)}>
        <Icon name={icons.trash_2}/>
      </IconButton>
    </div>
  </li>
}

view AttachButton(point: Id) {
  <button
    type="button"
    class="small"
    aria-describedby="name-{point}"
    on.click={hand.choose_from_panel(:attach(point))}
  >
    "Attach"
  </button>
}

view NameField(id: Id, step: Step) {
  <input
    id="name-{id}"
    class.free={step.recipe is :free(_)}
    class.rider={step.recipe is :rider(_, _)}
    aria-label="Name of {step.name}"
    data-tip="Rename"
    maxlength={longest_name}
    autocomplete="off"
    spellcheck="false"
    value={step.name}
    on.change={edits.rename(id, value)}
  />
}
