# Reviews

## 2027-01-08, of commit 15226c5

Tried in Chromium: attaching to earlier and later curves, with Undo, links, sides and badges; a failed claim through Undo, reloads and two tabs; odd names; canceling Remove; full storage; a touch phone; and a link with 500 steps and 30 claims, which took seconds. Through the rules alone, every example and solution was shaken with 1,500 seeds, and every solution was measured in 14,406 positions, including flat, tiny, huge and far-off ones. No true claim failed there.

Each case starts in a fresh browser. Places are pixels from the middle of the board, with y downward.

### Bugs

**1. A false claim about a different line, on another sheet, takes a right answer's badge for good.**

- Input: Solve Perpendicular with the circles about A and B through C, and the line from C to their other crossing. It's "Solved". Press New sheet, and place A (-100, 0), B (100, 0) and C (0, -120). Draw line AC, then line AB, the same two circles, and the line from C to their other crossing D (0, 120). Claim "line CD ⊥ line AC", picking CD first. It rightly fails.
- Right answer: The badge stays. The challenge asks for a right angle with AB, which has never failed, and README.md says that nothing but the answer's own failure takes a badge. It does stay if line AB is drawn before line AC.
- What it did: The badge went, with no message. After a reload, solving Perpendicular in the same way gave "Survived 200 trials" twice, no badge, and "This answer survived these trials, but it has been seen to fail." That's untrue of the very construction that Show a solution teaches.

**2. Undoing a chosen side rescues a claim that has been seen to fail.**

- Input: On a blank sheet, place A (-100, 0), B (0, 0) and C (0, -200). Draw line AB and the circle about B through A. With Point, pick (100, 0), (150, -150) and (-200, 0), which makes D, E and gold F. "∠FDE = ∠ADE" survives. Choose D's side by picking B, C and A. Drag F to (200, 0), and the claim fails. Undo twice.
- Right answer: It stays failed. F at (200, 0) breaks it with or without the side, and README.md says that a failure outlasts Undo. With no side chosen, it does.
- What it did: "Failed 1 of 200 trials" after the first Undo, and "Survived 200 trials" after the second and after a reload.

**3. Attaching to a curve that was drawn later forgets a failure that attaching didn't mend.**

- Input: On a blank sheet, draw the line from A (-100, 0) through B (0, 0), and the circle about B through A. With Point, pick (100, 0), (150, -150) and (-250, 0), which makes C, D and gold E. Then draw the circle about A through B. "∠ECD = ∠ACD" survives. Drag E to (200, 0) and back, which leaves "Failed 1 of 200 trials". Attach D at (-100, -100).
- Right answer: It stays failed. E at (200, 0) still breaks it, and README.md says that after attaching, a position that the tab remembers still counts if it breaks the claim. It does stay failed if the circle about A is drawn before D is placed.
- What it did: "Survived 200 trials".
- Undo does the same. Draw that figure, and attach D before making the claim. Drag E to (200, 0), so that it fails. Undo three times, and make the claim again: "Survived 200 trials". README.md says that a claim which fails with its point attached stays failed after Undo, and that a failure outlasts making the claim again.

**4. A second tab wipes a saved failure from Your sheets.**

- Input: Draw the figure of bug 2 and make its claim, with no side. Open a second tab, and leave it alone. In the first, drag F to (200, 0) and Undo, which leaves "Failed 1 of 200 trials". Close that tab. In the second, press New sheet, and open the only sheet in Your sheets.
- Right answer: It's still failed. README.md says that failures are saved, and nobody changed the sheet in the second tab.
- What it did: "Survived 200 trials".

### Gaps for the owner to decide

README.md names each of these, and each could mislead a student.

- **A chord can collapse after its near end is attached.** Draw the circle about A (0, 0) through B (0, 150), place C (-130, 0) and D (0, -60), draw line CD, and name its far crossing E. Attach C at (-150, 0), and drag D to (-250, -100). E lands on C. Had C been put on the circle at first, E would still be the far end. So a mended figure doesn't behave like one that was drawn right, and nothing says so when C is attached.
- **A twin can land on a crossing that has a side.** Place A (-50, 0), B (50, 0) and C (0, -200), draw the circles about A and B through each other, and name their upper and lower crossings D and E. Choose D's side by A, B and C, and drag C to (0, 200). D and E are now in one place.
- **Picking a crossing can silently give a gold point.** Draw the circle about A (0, 0) through B (0, 150), and the line through C (-250, 0) and D (-60, 0). Attach D at their crossing (-150, 0). It slides on the circle, with no word that the crossing couldn't be used.
- **A reload forgets a withdrawn claim's failure.** In bug 3, withdraw the failed claim in place of attaching, reload, and make it again: "Survived 200 trials".

## 2027-01-08, a second review, of commit da026d9

Tried in Chromium, where the first review didn't look: building on the examples; picking where lines overlap; the message that blames a crossing; Redo after Remove; old and edited links; the smallest zoom; shortcuts in dialogs and menus; leaving a half-typed name; dark mode; and small and sideways phones. About 1,800 random steps by mouse, touch and keyboard gave no panic, and each of their 27 sheets came back from a reload with the same steps, claims and failures.

Cases start and places are measured as above. The numbers go on from the first review's, whose bugs are still open.

### Bugs

**5. On the first screen, picking one triangle's base gives the other's, so a true claim fails.**

- Input: In Two triangles, as it opens, use Point on the middle of the inked side AB, which makes D. Claim "A, D and B are in a line".
- Right answer: D slides on line AB, and the claim survives. The pick was on AB's ink, inside a different triangle from PQ's. That's what happens if Q has first been dragged down a little.
- What it did: D "Slides on line PQ", and the claim "Failed 199 of 200 trials", with "It looks right as drawn, but it doesn't stay right." Dragging Q, as the example asks, pulls D off its triangle.
- A crossing goes wrong the other way. Draw a line from R down through the middle of side PQ, and name their crossing E. It's "Where line AB meets line RD", and "P, E and Q are in a line" fails.
- "line AB ∥ line PQ" can't be claimed there: picking side AB and then side PQ says "You've just picked that one." In Three sticks, a point that's put on stick PQ "Slides on line RS".

**6. A point that was placed by eye fails, and the page blames a crossing that's right.**

- Input: On a blank sheet, draw the circles about A (-100, 0) and B (100, 0) through each other. With Point, pick their crossings (0, -173) and (0, 173), and then (0, 0), which makes C, D and free E. Claim "C, E and D are in a line". It rightly fails.
- Right answer: No crossing is blamed. README.md says that the page names a crossing that's to blame, and here the only fault is that E is free. Attached to line CD, it survives. This is the very mistake that the page is meant to teach.
- What it did: "It would hold here if D were the other crossing of its two curves.", with "Choose its side", in all 11 failing positions that were looked at. That's so only because D would then be C. After choosing D's side by A, B and C, it still fails 198 trials, and gives the same advice. "EC = ED" gets it too.

**7. After a removal, Redo reaches another sheet, and Undo can then delete that one without asking.**

- Input: On a blank sheet, draw the circles about A (-100, 0) and B (100, 0) through each other. Press New sheet, and draw a line. Open the circles from Your sheets, and Undo, which goes back to the line. In the gallery, remove the line's sheet, "3 steps", and close it. Press Redo, New sheet, Undo and Undo, and reload.
- Right answer: There's nothing to redo, and the circles stay in Your sheets. README.md says that a removal changes no other sheet, that Undo then forgets all but the open one, and that a sheet is kept until it's removed or all of its steps are deleted. Without the removal, the same presses keep both sheets.
- What it did: Redo brought the circles onto the board. The last Undo left a blank board and took them out of Your sheets, which was still empty after the reload.

**8. An edited link makes a student's own right answer fail, and takes its badge.**

- Input: Solve Equilateral triangle with the two circles and their upper crossing. Take that sheet's link, whose fragment is JSON in base64, and change A to x = y = 1e13, and B to x = 1e13 + 2.3, y = 1e13 + 0.7. Open the link, and press Undo, as its message suggests. This takes a link that someone has edited. No way was found to get so far out by hand.
- Right answer: The student's own sheet still survives, and keeps its badge. The triangle is equilateral in every position, and README.md says that a borrowed sheet loses no badge.
- What it did: The link opened as an ordinary-looking borrowed sheet, on which "AC = AB" and "BC = AB" failed about 150 trials each. After Undo, both "Failed 1 of 200 trials" on the student's own sheet, and the badge had gone. After a reload, solving the challenge afresh in the same way failed too. At 1e11, the link's claims were "Undecided", and nothing was harmed.

**9. Opening one's own earlier link wipes a saved failure from Your sheets.** This is like bug 4, but takes only one tab.

- Input: Draw the figure of bug 3 as far as E, make its claim, and copy a link. Drag E to (200, 0) and Undo, which leaves "Failed 1 of 200 trials". Press New sheet, reload, and open the link. Press New sheet, and open the only sheet in Your sheets.
- Right answer: It's still failed, as it is if the link isn't opened. README.md says that a claim which has been seen to fail stays failed.
- What it did: "Survived 200 trials".

### Smaller things, for the owner to decide

In both, a failing position is partly out of sight until the student pans.

- On a touch phone held sideways, 844 by 390, press "Show where it fails" in Two triangles. The bar of failing positions covers R, which "PR = QR" is about.
- Zoom a blank sheet all the way out, place A (-400, 0), B (400, 0) and C (0, -300), and claim "AB = AC". In four of the last five failing positions, all three points are off a board of about 1,000 by 800.
