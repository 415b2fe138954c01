# Compass and Straightedge

A web page for seeing the difference between a figure that looks right and one that's constructed right. It's written in Stet, whose pages are experimental, and it has only been tried in Chromium.

    stet run --watch    # serves it on port 8080, and needs Node 22.15 or later
    stet test           # the page's tests need Chromium
    stet prove
    stet release        # writes the site to site/dist

## Using it

- **Build** with Point, Line, Circle and Compass, which carries a length to a new center. Pick a crossing and it gets a name. Under Steps you can rename, hide or delete things.
- **Drag** a blue point anywhere, or a gold one along its curve. All that's built on it follows.
- **Make a claim,** such as equal lengths or a right angle. It's tried as drawn and in 199 shaken positions. If it fails, the board goes to a failing position, and you can step through the others or keep one.
- **The gallery** has eight examples, some of them false, and eight challenges whose answers are checked by the same trials.

It works with a mouse, touch or the keyboard, and Help lists the keys. The sheet is saved in the browser, and a link can carry one of up to 500 steps and 30 claims. There's one sheet to a tab. Opening another replaces it, and Undo brings it back until the page is reloaded.

## Its rules

| Rule | Proved | Only tested |
|-|-|-|
| No step depends on a later one. | It holds of every construction, including one that's loaded or has had steps deleted. Moving a point changes no other step, nor what the point is made from. | That the tools add the steps that you meant. |
| When a crossing vanishes, exactly its dependents become undefined, and they return when it does. | In any position, all that's built on a vanished step is undefined, and all that's undefined is built on a vanished step. | Whether a step whose parents are there can be drawn, and where it goes. |
| A claim is tried in many positions, and any failing one is shown. | There are 200 positions to try, starting with the one that's drawn. Each trial reports the outcome in its own position. One failure fails the claim, the list of failures leaves none out, and the one that's chosen to show first is a failure. | Measuring a claim, shaking the points and moving the figure to each position, and putting a failure on the board. |
| A claim that passes has survived, and is never called proved. | It survives only if no trial failed and at least 20 held. A trial in which one of its objects is undefined counts neither way. Its headline is then "Survived N trials", where N is those that held. | The rest of the page's words. |
| A claim that has been seen to fail stays failed. | A claim fails whenever the position that's kept for it breaks it. | Finding and keeping that position. Undo, or a canceled drag, can forget it. |
| Deleting a step deletes just what's built on it. | The other steps stay, in order, and are made from the same objects. That they and their claims still fit together is checked on every call. | Which claims go with it. |

The proofs are in site/src/rules and site/src/words/claims.stet. Most of them speak only of calls that return, so they don't rule out a panic. The handlers, views and saving are only tested.

## What the brief left open

- A line runs on forever, and is inked only between its two points. If those coincide, it vanishes as a crossing does.
- Measurements use floating point. A claim holds if it's off by at most 1e-8, and fails from 1e-4, as radians or as a share of the figure's size. In between, the trial is too close to call, and counts neither way. With no failure and fewer than 20 trials that held, a claim is "Undecided".
- Of two crossings, a step keeps the one on the same side as the figure moves. The far end of a chord and the last corner of a parallelogram are instead kept away from the point opposite. A construction that relies on some other choice of side can fail when it's turned over. If one crossing is to blame, the page says which.

## The code

In site/src, rules/ has the geometry, constructions and trials, layout/ and words/ say how they're drawn and worded, and lessons/ has the gallery's contents. None of those has a var or a view. Those are in state/ and views/.

The page uses Stet's look, icons, dialog, menus, toasts, tooltips, shortcuts, extra/gestures and extra/undo. These parts were left:

- extra/zoomable is for a picture with edges, and the plane has none.
- extra/panes and tabs: the side panel needs just one width, and its claims and steps should be seen together during a drag.
- extra/data_table, extra/sortable and extra/tree_view: the steps are one list in a fixed order, and a step can have several parents.
