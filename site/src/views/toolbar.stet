// The drawing tools, and the line that says what to do with the chosen one.
import icons { Icon }
import ../rules/tools { Tool }
import ../state/hand
import ../state/review
import ../words/prompts { prompt }
import ./side_button { SideButton }

pub view Toolbar() {
  <div class="toolbar" role="group" aria-label="Tools">
    <ToolButton tool={:move} label="Move" tip="Drag points" keys="M">
      <Icon name={icons.mouse_pointer_2}/>
    </ToolButton>
    <ToolButton tool={:point} label="Point" tip="Place a point, or name a crossing" keys="P">
      <Icon name={icons.locate_fixed}/>
    </ToolButton>
    <ToolButton tool={:line} label="Line" tip="A line through two points" keys="L">
      <Icon name={icons.ruler}/>
    </ToolButton>
    <ToolButton tool={:ray} label="Ray" tip="A ray from one point, through another" keys="R">
      <Icon name={icons.move_up_right}/>
    </ToolButton>
    <ToolButton tool={:segment} label="Segment" tip="A segment between two points" keys="S">
      <Icon name={icons.minus}/>
    </ToolButton>
    <ToolButton
      tool={:circle}
      label="Circle"
      tip="A circle about one point, through another"
      keys="C"
    >
      <Icon name={icons.circle_dot}/>
    </ToolButton>
    <ToolButton tool={:compass} label="Compass" tip="Carry a length to a new center" keys="K">
      <Icon name={icons.drafting_compass}/>
    </ToolButton>
  </div>
}

view ToolButton(tool: Tool, label: Str, tip: Str, keys: Str, children: view()) {
  <button
    type="button"
    class="ghost"
    aria-pressed={hand.tool == tool}
    data-tip={tip}
    data-tip-keys={keys}
    on.click={hand.choose(tool)}
  >
    children()
    {label}
  </button>
}

pub view Prompt() {
  <div class="prompt">
    <p role="status">
      if hand.notice is some(notice) { <strong>"{notice} "</strong> }
      match review.current?.stage {
        none => { {prompt(hand.draft)} }
        some(:shaking) => "Shaking the points that the claim is built on…"
        some(:failure(_)) if review.blamed is some(id) => {
          "It would hold here if {review.construction.steps[id].name} were the other crossing of its two curves."
        }
        some(:failure(_)) => "This is one of the trials. Your own figure hasn't changed."
      }
    </p>
    if review.blamed is some(id) { <SideButton crossing={id}/> }
    if not hand.draft.picks.is_empty() or hand.tool.is_used_once() {
      <button type="button" class="link" on.click={hand.give_up()}>"Cancel"</button>
    }
  </div>
}
