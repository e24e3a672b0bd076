# Reviews

## 2027-01-09, after guessing was added

There's one bug, which needs a browser whose storage has been full. None was found in the votes, the order, the groups or the guesses.

### What was tried

All of it was on the built page, in Chromium. No screen reader was tried.

- 400 random classes with ties, circles and mystery teeth, against a model written from README.md. The order, its marks, all 190 squares, the groups by gaps and by symmetry, and the lines for 2,388 guesses of all five kinds agreed.
- Double clicks, double taps and held keys on the grin and in the form, guesses around Play and Pause, dragging a tooth's place, and the table's sorting and search.
- The longest kind of line at 31 sizes of screen. It never covered a tooth or a button, though on a short screen it can take a scroll to see it.
- Two tabs, Undo, full storage, saves that were cut short, newer or older, and 30 odd names with a reload after each.
- Classes of 35, 300 and 1,000 who had lost every tooth. Grouping by History took 0.1, 1 and 28 seconds, and no real class is that large.

### Bug: a tab can stop saving for good, and then Clear class erases nothing

**Input.** Open the class Ada, Bo and Cy in two tabs.

1. Fill the site's local storage with other keys, as another page at the same address might.
2. In the first tab, add Di. It says "Your changes couldn't be saved on this device." Press Dismiss.
3. Delete those other keys, so that there's room again.
4. In the second tab, add Flo, who is saved.
5. In the first tab, either add Eve, or press Clear class and then Erase. Reload it.

**The right answer.** There's room, so Eve is saved, or the page says that she can't be. README.md says that the page can be open in several tabs, and that Clear class "erases the smiles that its question counted", so Ada, Bo and Cy should be gone. Without step 4, the first tab does recover, and saves both Di and Eve.

**What it did.** The first tab never showed Flo, and saved nothing more. It showed Eve as added, or the class as empty, with no message on the page. The only sign was the browser's question on leaving. After the reload, the class was Ada, Bo, Cy and Flo both times, so Di and Eve were lost, and the erased names were back.

### For the owner to decide

1. **Should every failed save be announced?** Once the notice is dismissed, further smiles that can't be saved look saved, even in a single tab. Only the browser's question on leaving protects them.
2. **Should an open form bring back an erased smile?** Open Ada's form, clear the class or remove her in another tab, and press Save smile. She's saved again with no warning, though a form is refused if she was only changed.
3. **Should Clear class mention a class that couldn't be read?** With a save of three smiles cut short, add one smile and clear the class. The question says "This erases 1 smile", and the only copy of the other three goes too. README.md says that spare copies go, but the page doesn't.
4. **Should a change of name restart the show?** In the class Ada ABC, Bo ABC and Cy BCA, renaming Ada to Zed puts every tooth back, and renaming her to Abe doesn't. No vote changes either way.

An earlier ticket settled three more gaps, which are still there. "SamIsLate" and "not normal" are accepted as names, any child can change any smile, and there's no download.
