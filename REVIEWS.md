# Reviews

## 2027-01-08, of commit 15226c5

Tried in Chromium: attaching to earlier and later curves, with Undo, links, sides and badges; a failed claim through Undo, reloads and two tabs; odd names; canceling Remove; full storage; a touch phone; and a link with 500 steps and 30 claims, which took seconds. Through the rules alone, every example and solution was shaken with 1,500 seeds, and every solution was measured in 14,406 positions, including flat, tiny, huge and far-off ones. No true claim failed there.

Each case starts in a fresh browser. Places are pixels from the middle of the board, with y downward.

### Bugs

**1. A false claim about a different line, on another sheet, takes a right answer's badge for good.**

- Input: Solve Perpendicular with the circles about A and B through C, and the line from C to their other crossing. It's "Solved". Press New sheet, and place A (-100, 0), B (100, 0) and C (0, -120). Draw line AC, then line AB, the same two circles, and the line from C to their other crossing D (0, 120). Claim "line CD ⊥ line AC", picking CD first. It rightly fails.
- Right answer: The badge stays. The challenge asks for a right angle with AB, which has never failed, and README.md says that nothing but the answer's own failure takes a badge. It does stay if line AB is drawn before line AC.
- What it did: The badge went, with no message. After a reload, solving Perpendicular in the same way gave "Survived 200 trials" twice, no badge, and "This answer survived these trials, but it has been seen to fail." That's untrue of the very construction that Show a solution teaches.

**2. Undoing a chosen side rescues a claim that has been seen to fail.**

- Input: On a blank sheet, place A (-100, 0), B (0, 0) and C (0, -200). Draw line AB and the circle about B through A. With Point, pick (100, 0), (150, -150) and (-200, 0), which makes D, E and gold F. "∠FDE = ∠ADE" survives. Choose D's side by picking B, C and A. Drag F to (200, 0), and the claim fails. Undo twice.
- Right answer: It stays failed. F at (200, 0) breaks it with or without the side, and README.md says that a failure outlasts Undo. With no side chosen, it does.
- What it did: "Failed 1 of 200 trials" after the first Undo, and "Survived 200 trials" after the second and after a reload.

**3. Attaching to a curve that was drawn later forgets a failure that attaching didn't mend.**

- Input: On a blank sheet, draw the line from A (-100, 0) through B (0, 0), and the circle about B through A. With Point, pick (100, 0), (150, -150) and (-250, 0), which makes C, D and gold E. Then draw the circle about A through B. "∠ECD = ∠ACD" survives. Drag E to (200, 0) and back, which leaves "Failed 1 of 200 trials". Attach D at (-100, -100).
- Right answer: It stays failed. E at (200, 0) still breaks it, and README.md says that after attaching, a position that the tab remembers still counts if it breaks the claim. It does stay failed if the circle about A is drawn before D is placed.
- What it did: "Survived 200 trials".
- Undo does the same. Draw that figure, and attach D before making the claim. Drag E to (200, 0), so that it fails. Undo three times, and make the claim again: "Survived 200 trials". README.md says that a claim which fails with its point attached stays failed after Undo, and that a failure outlasts making the claim again.

**4. A second tab wipes a saved failure from Your sheets.**

- Input: Draw the figure of bug 2 and make its claim, with no side. Open a second tab, and leave it alone. In the first, drag F to (200, 0) and Undo, which leaves "Failed 1 of 200 trials". Close that tab. In the second, press New sheet, and open the only sheet in Your sheets.
- Right answer: It's still failed. README.md says that failures are saved, and nobody changed the sheet in the second tab.
- What it did: "Survived 200 trials".

### Gaps for the owner to decide

README.md names each of these, and each could mislead a student.

- **A chord can collapse after its near end is attached.** Draw the circle about A (0, 0) through B (0, 150), place C (-130, 0) and D (0, -60), draw line CD, and name its far crossing E. Attach C at (-150, 0), and drag D to (-250, -100). E lands on C. Had C been put on the circle at first, E would still be the far end. So a mended figure doesn't behave like one that was drawn right, and nothing says so when C is attached.
- **A twin can land on a crossing that has a side.** Place A (-50, 0), B (50, 0) and C (0, -200), draw the circles about A and B through each other, and name their upper and lower crossings D and E. Choose D's side by A, B and C, and drag C to (0, 200). D and E are now in one place.
- **Picking a crossing can silently give a gold point.** Draw the circle about A (0, 0) through B (0, 150), and the line through C (-250, 0) and D (-60, 0). Attach D at their crossing (-150, 0). It slides on the circle, with no word that the crossing couldn't be used.
- **A reload forgets a withdrawn claim's failure.** In bug 3, withdraw the failed claim in place of attaching, reload, and make it again: "Survived 200 trials".
