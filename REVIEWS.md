# Reviews

The three bugs below have been fixed, and the owner has answered the six questions. README.md says what holds now.

## 2027-01-09, after guessing was added

There's one bug, which needs a browser whose storage has been full. None was found in the votes, the order, the groups or the guesses.

### What was tried

All of it was on the built page, in Chromium. No screen reader was tried.

- 400 random classes with ties, circles and mystery teeth, against a model written from README.md. The order, its marks, all 190 squares, the groups by gaps and by symmetry, and the lines for 2,388 guesses of all five kinds agreed.
- Double clicks, double taps and held keys on the grin and in the form, guesses around Play and Pause, dragging a tooth's place, and the table's sorting and search.
- The longest kind of line at 31 sizes of screen. It never covered a tooth or a button, though on a short screen it can take a scroll to see it.
- Two tabs, Undo, full storage, saves that were cut short, newer or older, and 30 odd names with a reload after each.
- Classes of 35, 300 and 1,000 who had lost every tooth. Grouping by History took 0.1, 1 and 28 seconds, and no real class is that large.

### Bug: a tab can stop saving for good, and then Clear class erases nothing

**Input.** Open the class Ada, Bo and Cy in two tabs.

1. Fill the site's local storage with other keys, as another page at the same address might.
2. In the first tab, add Di. It says "Your changes couldn't be saved on this device." Press Dismiss.
3. Delete those other keys, so that there's room again.
4. In the second tab, add Flo, who is saved.
5. In the first tab, either add Eve, or press Clear class and then Erase. Reload it.

**The right answer.** There's room, so Eve is saved, or the page says that she can't be. README.md says that the page can be open in several tabs, and that Clear class "erases the smiles that its question counted", so Ada, Bo and Cy should be gone. Without step 4, the first tab does recover, and saves both Di and Eve.

**What it did.** The first tab never showed Flo, and saved nothing more. It showed Eve as added, or the class as empty, with no message on the page. The only sign was the browser's question on leaving. After the reload, the class was Ada, Bo, Cy and Flo both times, so Di and Eve were lost, and the erased names were back.

### For the owner to decide

1. **Should every failed save be announced?** Once the notice is dismissed, further smiles that can't be saved look saved, even in a single tab. Only the browser's question on leaving protects them.
2. **Should an open form bring back an erased smile?** Open Ada's form, clear the class or remove her in another tab, and press Save smile. She's saved again with no warning, though a form is refused if she was only changed.
3. **Should Clear class mention a class that couldn't be read?** With a save of three smiles cut short, add one smile and clear the class. The question says "This erases 1 smile", and the only copy of the other three goes too. README.md says that spare copies go, but the page doesn't.
4. **Should a change of name restart the show?** In the class Ada ABC, Bo ABC and Cy BCA, renaming Ada to Zed puts every tooth back, and renaming her to Abe doesn't. No vote changes either way.

An earlier ticket settled three more gaps, which are still there. "SamIsLate" and "not normal" are accepted as names, any child can change any smile, and there's no download.

## 2027-01-09, a second look

There are two small bugs, one in the form and one in the bar of votes. The code hasn't changed since the review above, so its bug and its questions stand.

### What was tried

This looked where that review didn't, on the built page in Chromium. No screen reader or real touch screen was tried.

- 671 random steps in the form, by mouse and touch, against a model. All 24 smiles were saved as entered. Rows were also moved by dragging and by the keyboard.
- Double taps and clicks that open or close a dialog, at five sizes of screen, and a held Enter, repeated Escapes and Japanese typing in the form.
- Going Back to the page after the class had changed, a frozen tab, blocked storage, the site's data cleared under an open page, and six removals in a row.
- Pictures of dark mode, high contrast, a 320-pixel phone and a phone on its side, and which tooth a press reaches across each crown.
- The table's filter and pages while the class changes, and the order of 39 names in six scripts.

### Bug 1: "Not sure when" can move a different tooth, and make no mystery

**Input.** Open a smile with three numbered teeth: top left front, top right front and bottom left front. Tap or click the dots on the first row once, without dragging. Three seconds later, press "Not sure when" on the third row, and save.

**The right answer.** The bottom left front tooth becomes a mystery, as the form and README.md say, and the other two stay 1st and 2nd.

**What it did.** It made no mystery, and moved the top left front tooth from 1st to 3rd. That order was saved, so the child votes for the tooth that they weren't sure of over the one that they lost first. The new numbers do show before saving, but the only sign before the press is a faint shadow on the first row, and the form speaks only of dragging. The first row's own "Not sure when" makes no mystery either, on the first press.

### Bug 2: the bar of votes hides A's number when A has few votes

**Input.** In a window of 1366 by 768, take a class of 24. One child lost the top left front tooth and then the top right front, and 23 lost them the other way round. Step forward once, to "Hmm… A or B?".

**The right answer.** The bar shows 1 and 23, as it shows 23 and 1 when the class is reversed. That one vote is the reason for the hesitation.

**What it did.** It shows only 23, with a blank sliver for A. That's so at 1920 by 1080 too, and 2 to 22 cuts the 2 short. About a third of 100 invented classes had a hesitation this lopsided. The bar under "How does the grin know?" does the same, and shows 0 to 24 as just "24". In dark mode, its 0 to 0 can't be read at all. The votes themselves are right.

### For the owner to decide

1. **Should Undo cover Save smile on a phone?** At 390 by 664, remove Ada, and within ten seconds add Di with one tooth. The message hides most of both buttons, and its Undo is over the middle of Save smile. A tap there brings Ada back and leaves Di unsaved in the open form.
2. **Should Enter on "These came out after my numbered teeth" tick it?** It saves the smile unticked and closes the form. That's usual for a form, but Enter works a tooth and its button, and a saved change can't be undone.
