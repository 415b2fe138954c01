# Compass and Straightedge

A web page for seeing the difference between a figure that looks right and one that's constructed right. It's written in Stet, whose pages are experimental, and it has only been tried in Chromium.

    stet run --watch    # serves it on port 8080, and needs Node 22.15 or later
    stet test           # the page's tests need Chromium
    stet prove
    stet release        # writes the site to site/dist

## What "Solved" means

- **A challenge is met** only by one object whose goals have all survived, and only while they all hold as drawn. Twenty trials are enough to survive. If the goals have survived and one doesn't hold as drawn, the page says "Your answer can't be measured in this position."
- **A badge stands just for an answer of the student's own** that met its challenge, and hasn't since been seen to fail, by a drag or by fresh shakes. It goes as soon as that answer fails, unless a differently built one has earned it too and hasn't failed. Nothing else takes it away: not another, wrong answer, a vanishing, a withdrawn claim, a deletion or a removed sheet. Badges from before this rule stay.
- **Only a failure of what the challenge asks of that answer counts,** and it counts on any sheet of the student's own, whatever order its curves were drawn in or the claim's objects were picked in. A sheet's first free points stand for the givens, in their order under Steps, and the claim may name ray or segment AB in place of line AB.
- **Two answers are built alike** if they're made from the givens by the same steps, whatever their names and positions, the order that their curves were drawn in, or what else is on the sheet. They differ if they differ in a chosen side, or in using a line, a ray or a segment. An answer that has lost its badge can't earn it again. If it survives in a tab that doesn't know where it failed, the page says "This answer survived these trials, but it has been seen to fail."
- **A sheet is borrowed** if it came from Show a solution, or from a link with steps beyond the challenge's givens, and it stays so through edits, reloads and Your sheets. It's checked as usual, but neither earns nor loses a badge. A link leaves a sheet the student's own if it was copied from one of their own in this browser, or holds just what one of those does now. Sheets saved before this rule count as their own.
- **The page can't detect copying.** A solution that's looked at and then rebuilt by hand earns the badge, and a student's own work from another browser doesn't. All who share a browser count as one student.
- **An answer has to work wherever it can be shaken.** A line has no end, so a point on it may be shaken past a corner. Half an angle's arms are rays, so Euclid's way to halve it works there. Sheets and links from before there were rays keep their lines, and their badges stand or fall as they did.

## Using it

- **Build** with Point, Line, Ray, Segment, Circle and Compass, which carries a length to a new center. Pick a crossing and it gets a name, unless a named point is within reach and at most twice as far. Under Steps you can rename, hide or delete things, attach a free point, or choose a crossing's side.
- **Where lines, rays or segments lie along each other,** any pick means one that's inked at that spot, or at the crossing that's picked. If several are, or none is, a crossing takes the earliest of those, and any other pick the latest. Of lines that only come close, the nearer is meant.
- **Drag** a blue point anywhere, or a gold one along its curve. All that's built on it follows.
- **Make a claim,** such as equal lengths or a right angle. It's tried as drawn and in 199 shaken positions. If it fails, the board goes to a failing position, and you can step through the others or keep one. Of the failures that are plain to see, the first to be shown has its points over 25 pixels apart, if any does.
- **The gallery** has eight examples, some of them false, and eight challenges whose answers are checked by the same trials. Their texts use the points' present names, and each challenge's own solution can be built by clicks, without dragging or zooming in.

It works with a mouse, touch or the keyboard, and Help lists the keys. The sheet is saved in the browser, and a link can carry one of up to 500 steps and 30 claims. There's one sheet to a tab, and a new tab starts from the last that changed. The gallery keeps every sheet that has been worked on, until it's removed or all of its steps are deleted. Just dragging or shaking a lesson doesn't count as work. Your sheets marks each borrowed one "Borrowed".

Remove asks first, and changes no other sheet and no badge. Removing the open sheet leaves a blank one. Neither a reload nor a new tab brings a removed sheet back, though another tab that has it open may keep it. After a removal, neither Undo nor Redo reaches any sheet from before it but the one that's still open.

## Rays and segments

Ray AB starts at A and runs on through B, and segment AB ends at both. They serve wherever a line does, except that:

- Nothing is drawn or picked past an end.
- A gold point that's dragged past an end stops there. A shake that would take it past an end turns back, so shakes don't pile up there.
- A crossing is the one that the whole line would have. While that's past an end it vanishes, and doesn't jump to the other. An end itself counts, despite rounding.
- "Lies on" measures to the nearest point of the ray or segment.

## Sides

Each crossing that's on a circle has a "Choose its side" button under Steps, and beside the message when it's blamed for a failure. It's disabled while the crossing is undefined. Pick two named points for a line, which needn't be drawn, and one off it. Nothing moves, and the step now ends "on the same side of AC as B" or "on the other side of AC from B", whichever is true as drawn, in place of any earlier choice.

- From then on it's the one crossing of its curves on that side, and it vanishes while there are none or two. A point on the line, up to rounding, is on neither side.
- It's built on all three points, for shakes, vanishing and deletion.
- A point that isn't earlier in Steps is refused, and so is a choice that would make it vanish as drawn. A refusal or Escape changes nothing.
- A choice is one step of Undo, and is kept in saves and links.
- Claims are then tried again, including in the position kept from an earlier failure. One that no longer fails anywhere may survive, and Undo brings its failure back.

## Attaching a point

A point that was placed by eye can be mended. Each free point but a challenge's givens has an "Attach" button under Steps, which goes back to your figure and asks for a curve, or a crossing that has no name. Picking works as for the Point tool, but the point itself is never in the way.

- The point goes to that spot, and becomes the gold point or the crossing that the Point tool would have made. It keeps its name, and stays hidden if it was.
- All that's built on it follows. Nothing else moves, and no object or claim is lost.
- Blank paper or another named point is refused, and you may pick again. A refusal or Escape changes nothing.
- **A point can't be attached to a curve that's built on it,** or to a crossing of one, since no step may depend on itself. Picking looks through such curves, so where one crosses another curve, the point slides on the other. If there's no other, the page says "That curve is built on D, so D can't be attached to it."
- If a curve was drawn after the point, the point moves down in Steps to just after it, with those steps between them that are built on the point. The rest keep their order.
- Claims that are built on the point are tried afresh, so one that had failed may survive, and may earn a badge. But it stays failed if a position that the tab remembers still breaks it, whichever was drawn first, the point or the curve. Any other failed claim stays failed.
- Attaching is one step of Undo, which brings a failure back, and is kept in saves and links.
- Attaching one of an example's own points ends the example, as deleting it does.

## Its rules

Each rule says which part of it is proved, and which is only tested. Two gaps are shared by all of them:

- Apart from Remove's question, the proofs don't cover the page's controls or what it shows. Picking, drawing, Escape, Undo, saving and most of the wording are only tested.
- Most proofs don't rule out a panic. Those for renumbering the steps after deleting or attaching do.

The proofs are in site/src/rules, site/src/lessons, site/src/words/claims.stet and site/src/app.stet.

### Figures

**No step depends on a later one.**
- Proved: This holds on every sheet, however it was loaded or changed. Moving a point changes no other step, nor what the point is made from.
- Only tested: The tools add the steps that you meant, and take the inked one of lines that lie along each other.

**When a crossing vanishes, exactly what's built on it becomes undefined, and returns when it does.**
- Proved: All that's built on a vanished step is undefined, and nothing else is. An object's place depends only on what it's built on, so a drag moves nothing else, and dragging back restores it. When the page chooses between two crossings, it ties the crossing to nothing that its curves aren't built on.
- Only tested: The geometry itself, which says whether two curves cross, and where. How often they cross is compared with exact arithmetic on a small grid.

**A point on a ray or a segment keeps within its ends, and a crossing with a chosen side keeps to that side, or else they're undefined.**
- Proved: In any position, such a point is there only if it passes the page's check of the ends or the side.
- Only tested: Those checks are right, and the point is there when it should be. Both are compared with exact arithmetic on a small grid. A drag stops at an end, and a shake turns back.

**Choosing a side moves nothing as drawn.**
- Proved: No other step changes, no claim is lost, and a refusal changes nothing. That the crossing stays put is checked on every call, and it's proved that all else then does too.
- Only tested: A choice is refused only for the reasons under Sides.

**Attaching loses no object and no claim, and moves only the point and what's built on it.**
- Proved: Every step keeps its name and stays hidden or shown, and only the point is made in a new way. Whatever isn't built on the point stays just as it was. Each claim says the same of the same objects. A free point can be attached to any curve or crossing that isn't built on it, and to no other, and a refusal changes nothing. Attaching one of a lesson's own points ends the lesson.
- Only tested: The point goes to the spot that you picked, the steps' new order, which points have the button, and that a lesson goes on when your own point is attached.

**Deleting a step deletes just what's built on it.**
- Proved: The other steps keep their order, and are made as before. Only the claims about a deleted object go, and the rest are about the same objects. Deleting one of a lesson's own steps ends the lesson, and deleting another doesn't. That the remaining claims still fit their objects is checked on every call.
- Only tested: The other objects stay where they were.

### Claims

**A claim is tried in many positions, and any failing one is shown.**
- Proved: Each claim gets 200 trials, and the first is the figure as drawn. The rest are shakes, though an earlier failure may replace the last. Each trial places every movable point that the claim is built on, and reports the outcome there. One failure fails the claim. The list of failures leaves none out, and the position that's chosen to show first is one of them.
- Only tested: A shake moves the points at all, how far, and which way. The first failure shown has its points well apart, where one does. Which crossing is blamed.

**A trial holds, fails or counts neither way.**
- Proved: It holds if its measurement is off by at most 1e-8, and fails from 1e-4. It counts neither way in between, or if one of its objects is undefined.
- Only tested: The measuring itself. Every kind of claim is tried on both sides of both limits.

**A claim that passes has survived, and is never called proved.**
- Proved: It survives just when no trial failed and at least 20 held. Its headline is then "Survived N trials", and its note begins "That's evidence, not a proof." The other headlines are "Failed N of 200 trials" and "Undecided". N counts only the trials that held, or only those that failed.

**A claim that has been seen to fail stays failed, unless a chosen side or an attached point mends it.**
- Proved: When the page notes a failure, the claim keeps a position that breaks it, and fails for as long as that position does. No drag, new step, new claim, renaming, hiding or fresh shake changes that. Choosing a side doesn't rescue a claim that its kept position still breaks. Attaching a point rescues no claim that isn't built on it, and clears the kept position of each one that is.
- Only tested: The page notes each failure, saves it, and finds it again after another step is deleted, Undo, a canceled drag, renaming, attaching, choosing a side, or making the claim again. Your sheets can still lose a saved failure, as Known bugs says.
- A reload forgets the failures of claims that are no longer on the sheet, or that a side or an attached point has rescued.

### Challenges and sheets

**A challenge passes only an answer that survives the trials.**
- Proved: Each challenge has goals, which are claims about the answer. It's met only if one object's goals have all survived, and all hold as drawn.
- Only tested: The goals say what the task does, a right answer passes, and one that does only part of the task fails.

**A badge stands just for a student's own answer that met its challenge and hasn't since failed.**
- Proved: A borrowed sheet neither earns nor loses a badge. On any other, an answer earns one just if it meets the sheet's challenge. The badge stands until the page has marked every answer that earned it as failed, and no such mark is ever removed.
- Only tested: Which sheets are borrowed, which answers are built alike, that the page checks after each change, and that old badges still show. So is deciding that an answer has failed, which is tried for every challenge on sheets that are drawn in shuffled orders. An edited link can still make a right answer fail, as Known bugs says.

**Removing a sheet asks first, and changes no other sheet and no badge.**
- Proved: Remove does nothing until a question has been answered yes.
- Only tested: All the rest, including that Undo and Redo then reach and lose no other sheet.

**A link carries up to 500 steps and 30 claims.**
- Proved: A sheet counts as shareable just when it's within both limits and no name has over 12 characters. No link opens as a larger sheet.
- Only tested: A link or a save reads back as the sheet that wrote it.

## Known bugs

- **A second tab can wipe a saved failure.** If a drag breaks a claim in one tab and is undone, and a second tab that had the same sheet open then leaves it, Your sheets keeps the second tab's copy. There the claim has survived.
- **So can one's own earlier link.** If a link was copied before such a failure and is opened after a reload, its copy replaces the failed one in Your sheets.
- **An edited link can take a right answer's badge for good.** If its points are as far out as 1e13, rounding makes true claims fail. The tab remembers that position, and the student's own answer then fails in it too. No way is known to get so far out by hand.

## What the brief left open

- A line runs on forever, and is inked only between its two points, as a ray is. If those coincide, a line, a ray or a segment vanishes as a crossing does.
- Measurements use floating point. A claim holds if it's off by at most 1e-8, and fails from 1e-4, as radians or as a share of the figure's size, which is taken to be at least one unit. In between, the trial is too close to call, and counts neither way. Nor does one with an angle whose arm is under 1e-4 units, or with an object beyond 1e150. With no failure and fewer than 20 trials that held, a claim is "Undecided".
- Of two crossings, a step with no chosen side keeps the one on the same side as the figure moves. The far end of a chord and the last corner of a parallelogram are instead kept away from the point opposite, if their curves are built on it, and their twins nearer to it. A construction that relies on some other choice of side can fail when it's turned over. If one crossing is to blame, the page says which, even if its side was chosen.
- A crossing isn't blamed if, in that position, its other crossing is where a point already is that the claim is about or built on. That's the one rule, and it has limits: such a crossing goes unblamed even when it's really at fault, and a right one can still be blamed if its other crossing would bring two other points together.
- On a ray or a segment, a side chooses among the whole line's crossings. If both are on that side, it vanishes even though one is past an end, so that it never jumps.
- Curves that touch have one crossing. A circle of no radius, up to rounding, has one at its center with any curve through that.
- A choice of side changes only its own crossing, so a twin that has none may land on it when the figure is turned over.
- A point that comes too late is refused by itself, and the earlier picks stay. After "That doesn't tell the two crossings apart.", all three start over. Of several points in one place, one that comes early enough is picked.
- If a side brings more points into a claim, its kept position takes them where they're drawn. Choosing a side in an example doesn't end it.
- A tab remembers the position that each failed claim has kept, which is the first that broke it. After attaching, that's tried both with the point where it has been attached, and with it dragged as near as it can go to where it was. A claim that fails with its point attached stays failed after Undo, even if it has to be made again, since the free point could be put in the same spot.
- Attaching changes no other step's choice between two crossings. A chord's far end that was named while its near end was free isn't kept away from it, so it may need a side.
- A failing position can be partly out of sight until you pan, on a phone that's held sideways or at the smallest zoom.
- Rounding, at an end, at a dividing line or between lines that lie along each other, is 1e-7 units, or more in a figure that's thousands of units across. A gold point that a link or another sheet's failure puts past an end is undefined there.

## The code

In site/src, rules/ has the geometry, constructions and trials, layout/ and words/ say how they're drawn and worded, and lessons/ has the gallery's contents. None of those has a var or a view. Those are in state/ and views/.

The page uses Stet's look, icons, dialog, menus, toasts, tooltips, shortcuts, extra/gestures and extra/undo. These parts were left:

- extra/zoomable is for a picture with edges, and the plane has none.
- extra/panes and tabs: the side panel needs just one width, and its claims and steps should be seen together during a drag.
- extra/data_table, extra/sortable and extra/tree_view: the steps are one list in a fixed order, and a step can have several parents.
