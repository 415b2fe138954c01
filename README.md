# Compass and Straightedge

This is a web page for geometry students. It shows the difference between a figure that looks right and one that's constructed right. You build a figure from points, lines and circles, and make a claim about it, such as that two lengths are equal. The page then shakes the figure into many positions, and shows you any in which your claim fails.

To run it, you need Stet, which is the language that it's written in, and Node 22.15 or later. Run this command in the project's folder, and open http://127.0.0.1:8080.

    stet run --watch

Stet's pages are experimental, and this one has only been tried in Chromium.

## A first figure

1. Press **New sheet**, which is the button just after Gallery.
2. Press **Circle**. Click the middle of the paper, and then a few centimeters to the right of that. This makes points A and B, and the circle about A through B.
3. Click B and then A, to draw the circle about B through A.
4. Press **Point**, and click where the circles cross at the top. That crossing is named C.
5. Click halfway between A and B, as well as you can judge it. This makes D, which is placed by eye.
6. Press **Make a claim**, choose **Equal lengths**, and click A, C, B and C. The figure shakes for a moment, and "AC = BC" then has "Survived 200 trials".
7. Press **Make a claim**, choose **Equal lengths**, and click A, D, B and D. This time the shaking ends in a position where D is plainly nearer to one point, and "AD = BD" has "Failed".
8. Press **Back to my figure**, and drag B farther to the right. C follows, so AC and BC still measure the same. D stays behind, because nothing ties it to A and B.

The **Gallery** has eight examples to drag, some of them false, and eight challenges to construct. The page works with a mouse, touch or the keyboard, and **Help** lists the keys.

## The rules

Each rule is given once. Those under **Proved** hold for every input, and all the others are only tested. The proofs leave two gaps:

- Apart from Remove's question, they don't cover the page's controls or what it shows. Picking, drawing, Escape, Undo, saving and most of the wording are only tested.
- Most of them don't rule out a panic. Those for renumbering the steps after deleting or attaching do.

### Figures

You build with Point, Line, Ray, Segment, Circle and Compass, which carries a length to a new center. Each object is one step, and under Steps you can rename, hide or delete it. A blue point is free, and can be dragged anywhere. A gold one slides along its curve. A crossing gets a name when you pick it, and then follows its curves.

**Proved**

- No step depends on a later one, however its sheet was loaded or changed.
- A drag changes no other step, nor what the point is made from. It moves only what's built on the point, and dragging back restores that.
- When a step vanishes, exactly what's built on it becomes undefined, and returns when it does.
- When the page chooses between two crossings, it ties the crossing to nothing that its curves aren't built on.
- Deleting a step deletes just what's built on it, and the claims about those objects. The other steps keep their order and are made as before, and the other claims are about the same objects. That those claims still fit their objects is checked on every call.

**Only tested**

- The tools add the steps that you meant, and a deletion leaves the other objects where they were.
- Curves cross where geometry says. How often they cross is compared with exact arithmetic on a small grid. Curves that touch have one crossing. A circle of no radius, up to rounding, has one at its center with any curve through that.
- A line runs on forever, but is inked only between its two points, as a ray is. A line, a ray or a segment vanishes while its two points coincide.
- A pick means a crossing that has no name, unless a named point is within reach and at most twice as far.
- Where lines, rays or segments lie along each other, a pick means one that's inked at that spot, or at the crossing that's picked. If several are, or none is, a crossing takes the earliest of those, and any other pick the latest. Of lines that only come close, the nearer is meant.
- Of two crossings, a step with no chosen side keeps the one on the same side as the figure moves. The far end of a chord and the last corner of a parallelogram are instead kept away from the point opposite, if their curves are built on it, and their twins are kept nearer to it.

### Rays and segments

Ray AB starts at A and runs on through B, and segment AB ends at both. They serve wherever a line does, but nothing is drawn or picked past an end.

**Proved**

- In any position, a point on a ray or a segment is there only if it passes the page's check of the ends.

**Only tested**

- That check is right, and the point is there when it should be, as compared with exact arithmetic on a small grid. An end itself counts, despite rounding.
- A gold point that's dragged past an end stops there. A shake turns back instead, so that shakes don't pile up at an end. One that a link or another sheet's failure puts past an end is undefined there.
- A crossing is the one that the whole line would have. While that's past an end it vanishes, and doesn't jump to the other. A side too chooses among the whole line's crossings, even if one is past an end.
- "Lies on" measures to the nearest point of the ray or segment.

### Claims

A claim is tried in many positions, which are its trials. If it fails, the board goes to a failing position, and you can step through the others or keep one.

**Proved**

- Each claim gets 200 trials. The first is the figure as drawn, and the rest are shakes, though an earlier failure may replace the last. Each trial places every movable point that the claim is built on, and reports the outcome there.
- A trial holds if its measurement is off by at most 1e-8, and fails from 1e-4. It counts neither way in between, or if one of its objects is undefined.
- One failing trial fails the claim, whose headline is then "Failed N of 200 trials". With no failure and at least 20 trials that held, it's "Survived N trials", and otherwise "Undecided". N counts only the trials that failed, or only those that held.
- A claim that survives has a note that begins "That's evidence, not a proof."
- The list of failing positions leaves none out, and the one that's chosen to show first is among them.

**Only tested**

- A shake moves the points at all, how far, and which way.
- A measurement is in radians, or is a share of the figure's size, which is taken to be at least one unit. Every kind of claim is tried on both sides of both limits. A trial also counts neither way if an angle's arm is under 1e-4 units, or an object is beyond 1e150.
- Of the failures that are plain to see, the first to be shown has its points over 25 pixels apart, if any does.
- A construction that relies on a certain crossing can fail when it's turned over. If one crossing is to blame, the page says which, even if its side was chosen. It isn't blamed if, in that position, its other crossing is where a point already is that the claim is about or built on.

### A failed claim stays failed

Fresh shakes could miss a rare failure, so a claim keeps the first position that broke it, and the tab remembers that position too. Only choosing a side or attaching a point can mend the claim.

**Proved**

- When the page notes a failure, the claim keeps a position that breaks it, and fails for as long as that position does. No drag, new step, new claim, renaming, hiding or fresh shake changes that.
- Choosing a side doesn't rescue a claim that its kept position still breaks.
- Attaching a point rescues no claim that isn't built on it, and clears the kept position of each one that is.

**Only tested**

- The page notes each failure and saves it, though two of the known bugs can lose a saved one.
- The tab finds a failure again after a deletion, Undo, a canceled drag, renaming, attaching, choosing a side, or making the claim again, so long as that position still breaks the claim.
- A claim that a side or an attached point has mended may survive, and may earn a badge. Undo brings its failure back.
- If a side brings more points into a claim, its kept position takes them where they're drawn.
- After attaching, a remembered position is tried both with the point where it has been attached, and with it dragged as near as it can go to where it was. It makes no difference whether the point or its curve was drawn first.
- A claim that fails with its point attached stays failed after Undo, since the free point could be put in the same spot.

### Choosing a side

A circle can cross a curve twice, and a side says which crossing you mean. Each crossing that's on a circle has a **Choose its side** button under Steps, and beside the message when it's blamed. The button is disabled while the crossing is undefined. Pick two named points for a line, which needn't be drawn, and one off it. The step then ends "on the same side of AC as B" or "on the other side of AC from B", whichever is true as drawn.

**Proved**

- A side takes the place of any earlier choice. No other step changes, no claim is lost, and a refusal changes nothing.
- Nothing moves. That the crossing stays put is checked on every call, and it's proved that all else then does too.
- In any position, the crossing is there only if it passes the page's check of the side.

**Only tested**

- It's the one crossing of its curves on that side, as compared with exact arithmetic on a small grid, and it vanishes while there are none or two. A point on the line, up to rounding, is on neither side.
- It's built on all three points, for shakes, vanishing and deletion.
- A point that isn't earlier in Steps is refused by itself, and the earlier picks stay. Of several points in one place, one that comes early enough is picked.
- A choice that would make the crossing vanish as drawn gets "That doesn't tell the two crossings apart.", and all three picks start over. No choice is refused for any other reason.

### Attaching a point

A point that was placed by eye can be mended. Each free point but a challenge's givens has an **Attach** button under Steps, which goes back to your figure. Pick a curve, or a crossing that has no name, and the point becomes the gold point or the crossing that the Point tool would have made there.

**Proved**

- A free point can be attached to any curve or crossing that isn't built on it, and to no other. A refusal changes nothing.
- Only the point is made in a new way, and whatever isn't built on it stays just as it was.
- No object or claim is lost. Every step keeps its name and stays hidden or shown, and each claim says the same of the same objects.

**Only tested**

- The point goes to the spot that you picked, and all that's built on it follows.
- Blank paper or another named point is refused, and you may pick again.
- Picking looks through the point itself and the curves that are built on it. So where such a curve crosses another, the point slides on the other. If there's no other, the page says "That curve is built on D, so D can't be attached to it."
- If its curve was drawn later, the point moves down in Steps to just after that curve, with those steps between them that are built on the point. The rest keep their order.
- Attaching a point, like choosing a side, is one step of Undo, and Escape gives it up with nothing changed.

### Examples and challenges

Examples and challenges are both lessons. A challenge starts you with some givens. Construct what it asks for, press **Check my answer** and pick your answer. The page then makes the challenge's goals, which are claims about that answer.

**Proved**

- Every challenge has goals. It's met only if one object's goals have all survived, and all hold as drawn.
- Deleting or attaching one of a lesson's own steps ends the lesson, and deleting another step doesn't.

**Only tested**

- The goals say what the task does. A right answer passes, and one that does only part of the task fails. Each challenge's own solution can be built by clicks, without dragging or zooming in.
- If the goals have survived and one doesn't hold as drawn, the page says "Your answer can't be measured in this position."
- An answer has to work wherever it can be shaken, and a point on a line may be shaken past a corner. Half an angle's arms are rays, so Euclid's way to halve it works there.
- A lesson goes on when you attach a point of your own, or choose a side. Its text uses the points' present names.

### Badges

The gallery marks a challenge "Solved" while you have an answer of your own that met it, and hasn't since been seen to fail.

**Proved**

- A borrowed sheet neither earns nor loses a badge. On any other, an answer earns one just if it meets the sheet's challenge.
- A badge stands until the page has marked every answer that earned it as failed, and no such mark is ever removed. So an answer that has lost its badge can't earn it again.

**Only tested**

- The page checks after each change, and marks an answer as soon as a drag or fresh shakes break it. Another, wrong answer, a vanishing, a withdrawn claim and a deletion all leave a badge alone.
- Only a failure of what the challenge asks of that answer counts. It counts on any sheet of your own, whatever order its curves were drawn in or the claim's objects were picked in. A sheet's first free points stand for the givens, in their order under Steps, and the claim may name ray or segment AB in place of line AB. This is tried for every challenge, on sheets that are drawn in shuffled orders.
- Two answers count as one if they're made from the givens by the same steps, whatever their names and positions, the order that their curves were drawn in, or what else is on the sheet. They differ if they differ in a chosen side, or in using a line, a ray or a segment.
- If a marked answer survives in a tab that doesn't know where it failed, the page says "This answer survived these trials, but it has been seen to fail."
- A sheet is borrowed if it came from Show a solution, or from a link with steps beyond the challenge's givens. It stays so through edits, reloads and Your sheets, where it's marked "Borrowed", and its answers are still checked. A link isn't borrowed if it was copied from one of your own sheets in this browser, or holds just what one of those does now.

### Saving, links and removing

Each tab has one sheet, which is saved in the browser, and a new tab starts from the last that changed. **Copy a link** puts the whole sheet in a link.

**Proved**

- A sheet counts as shareable just when it has at most 500 steps and 30 claims, and no name has over 12 characters. No link opens as a larger sheet.
- Remove does nothing until its question has been answered yes.

**Only tested**

- A link or a save reads back as the sheet that wrote it, with its sides and attached points.
- Your sheets, in the gallery, keeps every sheet that has been worked on, until it's removed or all of its steps are deleted. Just dragging or shaking a lesson doesn't count as work.
- Remove changes no other sheet and no badge, and removing the open sheet leaves a blank one. Afterward, neither Undo nor Redo reaches any sheet from before it but the one that's still open.
- Neither a reload nor a new tab brings a removed sheet back, though another tab that has it open may keep it.
- Data from earlier versions of the page is still read. A badge that was saved without its answer can't be lost, a sheet that was saved without a word on borrowing is your own, and Half an angle with lines for its arms is still that challenge.

## Limits

- The page can't detect copying. A solution that's looked at and then rebuilt by hand earns the badge, and your own work from another browser doesn't. All who share a browser count as one student.
- A reload forgets the failures of claims that are no longer on the sheet, or that a side or an attached point has rescued.
- The rule for blame can err both ways. A crossing that it excuses may really be at fault, and a right one can be blamed if its other crossing would bring two other points together.
- A crossing's twin that has no side of its own may land on it when the figure is turned over.
- A chord's far end that was named while its near end was free isn't kept away from it once that's attached, so it may need a side.
- A failing position can be partly out of sight until you pan, on a phone that's held sideways or at the smallest zoom.
- Rounding, at an end, at a dividing line or between lines that lie along each other, is 1e-7 units, or more in a figure that's thousands of units across.

## Known bugs

- **A second tab can wipe a saved failure.** If a drag breaks a claim in one tab and is undone, and a second tab that had the same sheet open then leaves it, Your sheets keeps the second tab's copy. There the claim has survived.
- **So can your own earlier link.** If a link was copied before such a failure and is opened after a reload, its copy replaces the failed one in Your sheets.
- **An edited link can take a right answer's badge for good.** If its points are as far out as 1e13, rounding makes true claims fail. The tab remembers that position, and your own answer then fails in it too. No way is known to get so far out by hand, and the owner has chosen to put no limit on a link's coordinates.

## The code

    stet test       # runs the tests, of which the page's need Chromium
    stet prove      # proves the claims in the code
    stet release    # writes the site to site/dist

The code is in site/src. It calls a student's claim a conjecture, since "claim" is a word of Stet's, and it calls a gold point a rider.

| Folder | What it has |
|-|-|
| rules/ | The geometry, constructions, tools and trials. memory.stet explains how a failure is found again. |
| lessons/ | The gallery's contents, the badges, and the document that's saved, shared and undone. |
| layout/, words/ | How figures and claims are drawn and worded. |
| state/ | The page's vars. Every change to the sheet goes through work.stet. |
| views/ | What the page shows. |

Only the last two folders have vars or views. The proofs are in rules/, lessons/, words/claims.stet and app.stet.

The page's tests are at the top of site/src, and readme.tests follows the first figure above. What several test files share is in helpers.tests, rules/fixtures.tests and lessons/samples.tests.

The page uses Stet's look, icons, dialog, menus, toasts, tooltips, shortcuts, extra/gestures and extra/undo. It leaves these parts out:

- extra/zoomable is for a picture with edges, and the plane has none.
- extra/panes and tabs aren't needed, since the side panel has just one width, and its claims and steps should be seen together during a drag.
- extra/data_table, extra/sortable and extra/tree_view don't fit the steps, which are one list in a fixed order, and can each have several parents.
