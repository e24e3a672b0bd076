# The Whole Class Smiles

This is a web page for a class data lesson. Children click the baby teeth that they've lost, in the order that they remember. The page combines their lists into one likely order, and a giant grin wobbles and drops its teeth in that order, hesitating where the class disagrees. Each child's own small smile is shown beside it.

## Running a lesson

The page is written in Stet, whose pages are experimental, and it needs Node 22.15 or later. Run this command, and open http://127.0.0.1:8080.

    stet run --watch

The page opens on an invented class, which you can play at once. To try a class of your own:

1. Press **Add my smile**, and type Ada. Click the top left front tooth, then the top right front, and then the bottom left front. Press **Save smile**.
2. Add Bo, with the same teeth in the same order.
3. Add Cy, who lost the top right front tooth, then the bottom left front, and then the top left front.
4. Press **Play**. The grin hesitates between two teeth, since Cy disagrees with the others, and then its teeth fall one by one. **Show all** skips to the end.

The tray under the grin then gives the order, with each tooth's closest vote.

    1st      top left front     2 to 1
    2nd      top right front    3 to 0
    3rd      bottom left front  3 to 0
    17 more  no evidence        uncertain

You can also step through the show, or press a tooth in the grin to guess that it falls next. **Group by** regroups the small smiles, and **How does the grin know?** has the votes on all 190 pairs of teeth, and shows who cast them.

A teacher should be in the room, since any child can type a name, and change or remove any smile.

## What is proved, and what is only tested

    stet prove           # proves the claims
    stet test            # runs the tests, some of them in Chromium
    stet test --scripts  # also checks the pixels of names and votes, and presses moving teeth

### Proved

These hold for every class. They're about the code that works out each answer, and say nothing of a call that panics. [The rules](#the-rules) explain their terms.

- **Votes.** Each child votes just as the rules say, so nobody votes twice on a pair, or on an order that they didn't give. The chart and the table are given each pair once, with its own votes, in the square that those two teeth label. Its result begins with "Uncertain" just when it should.
- **The order.** It has just the teeth that someone has lost, once each, and only goes against a vote where the rules allow. Finding it always ends, and never panics.
- **The show.** Each tooth has the rival, the score and the uncertain mark that the rules give it, and each gap has its tooth's place and mark. So wherever the order goes against a vote, both teeth are marked, and a tooth that isn't marked beats every later one. Each step knows whether anyone may have lost a later tooth first.
- **Guesses.** A guess drops just the next tooth, which is the one that the caption is about. Apart from while the show plays, it's refused just when the rules say. Its line is the right one, with the class's real votes.
- **Groups.** Each child is in exactly one group, no group is empty, and everyone in a group has what it stands for.
- **Smiles and names.** A smile keeps no trace of the order in which its mystery teeth were clicked, and its box is only ticked while it has both kinds. No name gets around the name check, and a class never holds two that count as the same.
- **Changes to the class.** Saving, removing and clearing keep every smile that the person wasn't looking at, and any that another tab has changed since. Only adding a smile can bring back one that has gone. Merging a tab's unsaved changes never undoes another tab's, and drops only those that clash.

Three more are proved if Stet's experimental model of a page is right. Clear class erases only after a yes in a dialog. Nothing writes to the browser's storage except saving a smile, removing one and clearing the class. A guess calls none of the five functions that do those things, or switch or invent a class.

The compiler checks that **the smiles are sent nowhere,** since package.stet lets no code make a request, load an address or link to one. That doesn't cover the style sheets.

### Only tested

Every other rule is only tested, as is all that joins the proved ones to the screen: what each press does, what's drawn, each tooth's name and place in the mouth, and most of the wording.

- **Which tooth falls next** when several may is compared with a plain model, including in classes that are full of circles or mystery teeth. Classes without mystery teeth are compared with a model of the rule from before there were any.
- **The rest of the show** is tested: which rival wobbles among equals, how long the grin hesitates, and which reason a caption gives. So is that two teeth are on a circle when a guess's line says so, and that a guess changes no class in any other way.
- **The figures on the screen** are read back from classes that were worked by hand, and every square of the chart and row of the table is compared with a separate count.
- **Saving isn't proved,** and nor is saying that a change wasn't kept, or that only Undo and Add my smile add a smile. Two tabs, whose storage fills and empties at random, are compared with a plain model of what each shows, stores and says.
- **What the name check catches** is tried on examples, as is which names count as the same.
- **That no smile is labeled late or abnormal** is tested by site/wording.tests. It looks for eighteen unkind words in the code and styles, in the captions of two hundred classes, and on the screen. It can't notice a judgment that's made in other words.
- **The form and the guesses** are tried by mouse, touch and keyboard, and at a phone's size. Each kind of control in the form is pressed with and without a lifted row. Messages are tried at four sizes of screen, and a guess's line at six.
- **The pixels of names and bars of votes** are read by scripts in test/, the bars in both light and dark. They only try the fonts that are installed, and a new place that shows a name has to be added to test/names_in_place.mjs.

The animations were only looked at, though a script checks that a wobbling tooth can be pressed, and that a falling one doesn't take its neighbor's press. The page has only been tried in Chromium, and never with a screen reader or by a child.

## The rules

### Smiles

A gap is any baby tooth that's been lost, even if a new one has grown there. Mouths are drawn as they look in a mirror. No smile is ever labeled late or abnormal: the page never asks for an age, or scores a smile against the shared order.

Add my smile puts a child in *Our class*, and clicking a small smile opens it to be changed or removed. A removal can be undone for ten seconds, and a change can't be undone. Invented smiles can't be removed, and a change to one lasts until the page is reloaded or another class is invented. Each invented class has three to six children with mystery teeth, some ticked and some not.

**Not sure when** makes a lost tooth a *mystery tooth*, whose gap shows "?" and which has no number. If it's numbered again, it goes last. A child with both kinds can tick the box "These came out after my numbered teeth", which is cleared and hidden whenever either kind runs out. Both choices are saved, and count as changes to the smile. Space ticks the box, and Enter on it saves the smile, as in most forms.

To move a numbered tooth, drag its row, or tap its dots and then its new place, or press Space on its dots and use the arrow keys. Pressing a button, a tooth or the box meanwhile puts the row back, and does just what that control says. So a saved smile has only the order that its child gave.

A double click, a double tap or a held key counts as one press on any tooth, its button or the box. In the giant grin, two taps within half a second are a double tap even if they're on different teeth, since a finger easily lands on a neighbor.

### Names

A name is checked whenever it's typed or loaded. It's refused if it looks blank, has over twenty letters, or reads as having one of six English words, such as "late" or "abnormal". Hyphens and apostrophes are accepted. Extra spaces and invisible characters are dropped, apart from the joiners that some scripts and emoji need. Two names count as the same if they differ only in those, in capitals, or in wide or fancy forms of a letter, and then the second is refused.

The check has limits. "Late Sam" is refused, but "SamIsLate", "l4te" and "not normal" are accepted. It doesn't see through digits, accents, spaced-out letters, or look-alike letters from another alphabet, so those can also make one name into two. So can a different apostrophe or hyphen, or the capital of a Turkish i. Nothing can stop a child from entering under two names.

A name draws only in its own place, and what spills is cut off, though a real name has to show whole. In the form's title and in messages, a letter shows at most five marks, so that they can't cross the sentence's other lines. The name is still saved with them all.

### Votes

For each pair of teeth, a child has one vote, for the tooth that they lost first. A lost tooth comes before one that's still in place. Two teeth in place give no vote, and nor do two mystery teeth. Nor do a numbered tooth and a mystery one, unless the box is ticked, when the numbered one comes first.

A tooth *beats* another if it has more of their votes, and that win is *unopposed* if the other has none. A pair is uncertain when its votes are tied or there are none. A tooth is on a *circle* when it beats a tooth that beats another, and so on back to itself. A tie isn't a link.

A bar of votes always shows both numbers whole, and each side's length is its share.

### The order

The order has each tooth that anyone has lost, and the others never fall. Of the teeth that are waiting, the one that loses the fewest pairs falls next. If several are level, it's the one with the largest lead in votes, and then the first in reading order.

A tooth waits for one that beats it, though, unless every waiting tooth is beaten by another, and a circle among them runs through those two. If the win is unopposed, that circle has to be made only of unopposed wins, which can't happen without mystery teeth.

### The show

The grin hesitates just when some child votes for a later tooth over the one that's next. Its *rival* is a later tooth with the largest share of the votes against it. The two are lettered A and B, and each small smile shows its vote. Missing votes bring no "A or B?", and no caption says that nobody lost a tooth first when someone may have, and forgotten.

A tooth's place is marked uncertain, in its gap and in the tray, just when it ties with another tooth, is on a circle, or has no votes either way with another tooth that falls. Teeth that have already fallen count too. The caption gives the reason, and stays up longer. If a tooth both ties and is on a circle, its caption gives the circle when a later tooth beats it, and otherwise the tie. If it does neither, the caption says that nobody remembers which went first.

The tray scores each unmarked tooth by its closest vote, which is the one against its rival. If it has no rival, that's against whichever tooth in the grin it gets the fewest votes over. A twentieth tooth has no such vote, and is called the "last one".

A change of name may restart the show, though no vote changes.

### Guesses

Any tooth that's still in the grin can be guessed, by mouse, touch or keyboard, while the show isn't playing and a tooth has yet to fall. The next tooth in the order falls, and the show stays paused. Guesses aren't saved or counted, and change no smile, vote or order.

If the guessed tooth fell, a line by the caption says "You guessed it!" Otherwise it names the tooth that fell, then the guessed one, and then the class's votes on those two.

| The tooth that fell | The line, after "Good try!" |
|-|-|
| wins the pair | The … comes before the …, 2 to 1. |
| ties | The … ties with the …, 1 to 1, so it's uncertain. |
| has no votes either way | The … and the … have no votes, 0 to 0, so it's uncertain. |
| loses the pair | The … loses to the …, 1 to 2, in a circle of votes, so it's uncertain. |

The line is in the caption's live region. It covers no tooth or button, and moves none but the tray on a phone. Another guess replaces it, and it goes when the class changes, even if only a name does, or when the show next moves either way. So it stays for a moment after Play is pressed, until the next wobble.

### Groups

The smiles run from A to Z, with accented letters beside plain ones. They can be grouped by their number of gaps, their symmetry or their history, and a mystery tooth is a gap like any other. A smile is symmetric just when both sides have the same gaps, and otherwise it goes by which side has more, if either does.

History matches smiles that have the same first teeth in the same order, and a smile that matches no other is one of a kind. If a child's own votes don't settle the teeth being matched, in order, they go in a last group, "A bit of a mystery".

### Saving, and several tabs

Our class is saved in this browser. There's no download, so that's its only copy, and a browser that's killed can lose its last minute of saves. The browser asks before leaving a form that has changes, or a class that it couldn't save.

The page can be open in several tabs, though one of two saves that they make within a few milliseconds can be lost. If one tab changes or erases a smile, a form that was already open in another can't save it or remove it. It stays open, and says why.

If the browser won't store a change, the lesson still runs on the screen, and a message says so each time. That stays until it's dismissed or nothing is left unsaved. Once there's room, the tab's next change stores its unsaved ones too. Meanwhile it shows and keeps what other tabs save. If one of those saves clashes with an unsaved change, over one smile or one name, the stored one wins, and a message names the smile that lost. Changes that cancel out, such as a removal and its Undo, leave nothing unsaved.

An erased smile leaves no copy in the browser. **Clear class** asks first, and then erases the smiles that its question counted, and any spare copy of an earlier save that the browser has kept. It says so if it couldn't, or if it kept a smile that another tab changed after the count.

If a save can't be read, the page says so, and the next smile starts a new class. The old text stays under `whole-class-smiles.unread`, where only a programmer can get it. Clear class erases that too, though its question doesn't count those smiles.

No message covers the form. It gets shorter to leave room for them, and stays so until it's closed, so that its buttons stay put when one goes. Under a dialog, messages take at most a third of the window, and scroll if they need more.

### Earlier versions

A class that was saved before mystery teeth opens with every tooth numbered. If the first version of the page saved a name that's now refused, the smile is kept under a numbered name, such as "Mary Ann 2" or "Smile 2". A teacher should remove one of them if both are the same child.

Earlier versions can't read a newer save. One from before mystery teeth that's still open in a tab shows them as in place, and drops them if it saves, so reload it.

## The code

The code is in site/src, and `stet release` writes the site to site/dist. A file's styles and tests are in the .css and .tests files of the same name.

| Part | Files |
|-|-|
| The rules | teeth, history, names, classroom, merging, votes, circles, order, steps, pairs, groups, show, guesses |
| Their longer proofs | circle_proofs, order_proofs |
| Other plain functions | captions, shapes, invented, old_saves |
| The state | lesson, player |
| Saving | saving, device, warnings |
| The views | app, masthead, stage, grin, tug, tray, gallery, mouth, editor, picker, evidence, chart, pair_table, ballot |
| Presses and animation | presses, glide |
| The form's workarounds | lifted_rows, message_room |

A change to Our class goes from its button through lesson.stet to `change` in saving.stet. That stores it through device.stet, and warnings.stet has what's said if that fails. A group's labels all come from one short list in groups.stet.

The tests name teeth by the letters in helpers.tests, and the page tests share page_helpers.tests. The example above is a test in app.tests.

The page uses Stet's look, icons, dialogs, toasts, tabs, sortable list and data table. The chart of pairs isn't a data table, since it's a triangular drawing, and the Table tab beside it has the same votes in one. extra/undo is left out, since a second click undoes a tooth and a toast undoes a removal. The mystery teeth aren't a second sortable list, since they have no order. The menus of teeth are plain `<select>`s, since their options need no markup.
