// What the board asks for at each pick, and what it says when a pick is no good.
import ../rules/construction { Step }
import ../rules/tools { Draft, Tool }
import ../rules/wants { Slip }

pub fn prompt(draft: Draft) -> Text {
  wording_of(draft.tool, draft.picks.size, draft.sheet.construction.steps)
}

table wording_of(tool: Tool, picked: Int, steps: [Step]) -> Text {
  :move                                 | _      | _ => "Drag a blue or gold point, or drag the paper to pan."
  :point                                | _      | _ => "Place a point on blank paper, on a curve or at a crossing."
  :line                                 | 0      | _ => "Pick a point for the line to go through."
  :line                                 | _      | _ => "Pick the line's second point."
  :ray                                  | 0      | _ => "Pick the point that the ray starts at."
  :ray                                  | _      | _ => "Pick a point for the ray to run on through."
  :segment                              | 0      | _ => "Pick one end of the segment."
  :segment                              | _      | _ => "Pick its other end."
  :circle                               | 0      | _ => "Pick the circle's center."
  :circle                               | _      | _ => "Pick a point for the circle to go through."
  :compass                              | 0      | _ => "Pick one end of the length to copy."
  :compass                              | 1      | _ => "Pick its other end."
  :compass                              | _      | _ => "Pick the center of a circle with that radius."
  :assert(:equal_lengths)               | 0      | _ => "Pick one end of the first length."
  :assert(:equal_lengths)               | 2      | _ => "Pick one end of the second length."
  :assert(:equal_lengths)               | _      | _ => "Pick its other end."
  :assert(:right_angle | :equal_angles) | 0      | _ => "Pick a point on one arm of the angle."
  :assert(:equal_angles)                | 3      | _ => "Pick a point on one arm of the second angle."
  :assert(:right_angle | :equal_angles) | 1 or 4 | _ => "Pick the angle's corner."
  :assert(:right_angle | :equal_angles) | _      | _ => "Pick a point on its other arm."
  :assert(:parallel | :perpendicular)   | 0      | _ => "Pick the first line."
  :assert(:parallel | :perpendicular)   | _      | _ => "Pick the second line."
  :assert(:collinear)                   | 0      | _ => "Pick the first of three points."
  :assert(:collinear)                   | 1      | _ => "Pick the second point."
  :assert(:collinear)                   | _      | _ => "Pick the third point."
  :assert(:lies_on)                     | 0      | _ => "Pick the point."
  :assert(:lies_on)                     | _      | _ => "Pick the line or circle that it lies on."
  :answer(:point)                       | _      | _ => "Pick the point that's your answer."
  :answer(:line)                        | _      | _ => "Pick the line that's your answer."
  :answer(_)                            | _      | _ => "Pick the circle that's your answer."
  :side(_)                              | 0      | _ => "Pick a point for the dividing line to go through."
  :side(_)                              | 1      | _ => "Pick the dividing line's second point."
  :side(_)                              | _      | _ => "Pick a point that's off that line."
  :attach(point)                        | _      | _ => "Pick a curve or a crossing for {steps[point].name}."
}

pub table explain(slip: Slip) -> Text {
  :nothing_there        => "There's nothing of that kind there."
  :picked_twice         => "You've just picked that one."
  :already_drawn        => "That's already in the figure."
  :not_before(name)     => "Pick a point that comes before {name}."
  :not_told_apart       => "That doesn't tell the two crossings apart."
  :nothing_to_attach_to => "Pick a curve, or a crossing that has no name."
  :built_on(name)       => "That curve is built on {name}, so {name} can't be attached to it."
}
