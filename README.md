# The Whole Class Smiles

A web page for a class data lesson. Children click the baby teeth that they've lost, in the order that they remember. The page combines their lists into one likely order, and a giant grin wobbles and drops its teeth in that order, hesitating where the class disagrees.

It's written in Stet, whose pages are experimental. It has only been tried in Chromium.

    stet run --watch    # serves it at http://127.0.0.1:8080, and needs Node 22.15 or later
    stet test           # runs the tests, some of them in Chromium
    stet test --scripts # also checks the pixels of names and votes, and presses moving teeth
    stet prove          # proves the claims
    stet release        # writes the site to site/dist

## Using it

- **Play** the invented class, or step through it. At a hesitation, two teeth are lettered A and B, and each small smile shows its vote. A bar of votes always shows both numbers, and each side's length is its share.
- **Press a tooth** in the giant grin to guess that it falls next, by mouse, touch or keyboard. That works on any tooth that's still there, while the show isn't playing and a tooth has yet to fall. The next tooth in the order falls, the show stays paused, and a line by the caption answers. Guesses aren't saved or counted.
- **Add my smile** puts a child in *Our class*, which is saved in this browser and sent nowhere. Click a small smile to change or remove it. Invented smiles can be changed too, until the page is reloaded or another class is invented.
- **Not sure when** makes a lost tooth a *mystery tooth*, whose gap shows "?" and which has no number. If it's numbered again, it goes last. A child with both kinds can tick "These came out after my numbered teeth", which is cleared and hidden whenever either kind runs out. Both choices are saved, and count as changes to the smile.
- **To move a numbered tooth,** drag its row, or tap its dots and then its new place, or press Space on its dots and use the arrow keys. Pressing a button, a tooth or the box meanwhile puts the row back, and does just what that control says.
- **Group by** regroups the small smiles by their gaps, their symmetry or their history. A mystery tooth is a gap like any other, but History only matches a smile if that child's own votes settle the teeth being matched, in order. The rest go in a last group, "A bit of a mystery".
- **How does the grin know?** has the votes on all 190 pairs of teeth, and shows who cast them.
- **Clear class** erases the smiles that its question counted, and any spare copy of an earlier save that the browser has kept. It says so if it couldn't, or if it kept a smile that another tab changed after the count.

The page can be open in several tabs. If one of them changes or erases a smile, a form that was already open in another can't save it or remove it. It stays open, and says why. The browser asks before leaving a form that has changes, or a class that the device couldn't save.

If the browser won't store a change, the lesson still runs on the screen, and a message says so each time. That stays until it's dismissed or nothing is left unsaved. Once there's room, the tab's next change stores its unsaved ones too. Meanwhile it shows and keeps what other tabs save. If one of those saves clashes with an unsaved change, over one smile or one name, the stored one wins, and a message names the smile that lost. Changes that cancel out, such as a removal and its Undo, leave nothing unsaved.

No message covers the form, which gets shorter to leave room for them, and stays so until it's closed. Under a dialog they take at most a third of the window, and scroll if they need more.

Mouths are drawn as they look in a mirror. A gap is any baby tooth that's been lost, even if a new one has grown there. A double click, a double tap or a held key counts as one press on a tooth, its button or the box.

A name's extra spaces and invisible characters are dropped, apart from the joiners that some scripts and emoji need. Two names count as the same if they differ only in those, in capitals, or in wide or fancy forms of a letter. If the first version of this page saved a name that's now refused, the smile is kept under a numbered name, such as "Mary Ann 2" or "Smile 2". A teacher should remove one of them if both are the same child.

A name draws only in its own place, and what spills is cut off. In the form's title and in messages, a letter shows at most five marks, so that they can't cross the sentence's other lines. The name is still saved with them all.

## Limits

- **A teacher should be in the room.** Any child can type a name, and change or remove any smile. A removal can be undone for ten seconds, and a change can't be undone.
- **The name check knows six words.** "Late Sam" is refused, but "SamIsLate", "l4te" and "not normal" are accepted. Two kinds of apostrophe make two names.
- **Enter on the mystery teeth's box saves the smile,** as it does in most forms. Space ticks it.
- **A change of name may restart the show,** though no vote changes.
- **Clear class's question counts only the smiles that can be read.** The spare copy of a save that couldn't be read is erased too.
- **There's no download.** The class's only copy is in this browser, which can lose its last minute of saves if it's killed.
- **Earlier versions of the page can't read a newer save.** One that's still open in a tab from before mystery teeth shows them as in place, and drops them if it saves, so reload it. Classes saved earlier open with every tooth numbered. If a save can't be read, the page says so and the next smile starts a new class. The old text stays under `whole-class-smiles.unread` until the class is cleared, where only a programmer can get it.

## How the order is found

For each pair of teeth, a child votes for the one that they lost first, and a lost tooth comes before one that's still in place. Two mystery teeth give no vote. Neither do a numbered tooth and a mystery one, unless the box is ticked, when the numbered one comes first.

Of the teeth that are left, the one that loses the fewest pairs falls next, though a tooth always waits for one that beats it unless the two are on a circle of votes. A win is *unopposed* when the other tooth has no votes, and a tooth waits for such a winner unless a circle made only of unopposed wins among the waiting teeth runs through them both. If several are level, it's the one with the largest lead in votes, and then the first in reading order. Teeth that nobody has lost never fall.

A tooth's place is marked uncertain, in its gap and in the tray, just when it ties with another tooth, is on a circle of votes, or has no votes either way with another tooth that falls. It's on a circle when it beats a tooth that beats another, and so on back to itself, whichever of them have already fallen. A tie isn't a link. The caption gives the reason, and stays up longer. If a tooth both ties and is on a circle, its caption gives the circle when a later tooth beats it, and otherwise the tie. If it does neither, the caption says that nobody remembers which went first. Missing votes bring no "A or B?", and no caption says that nobody lost a tooth first when someone may have, and forgotten.

The tray scores each other tooth by its closest vote against one that's still in the grin. If those are all unopposed, that's the one with the fewest votes. A twentieth tooth has no such vote, and is called the "last one".

## How a guess is answered

A guess drops exactly one tooth, and changes no smile, vote or order. If the guessed tooth fell, the line is "You guessed it!" Otherwise it names the tooth that fell, then the guessed one, then the class's votes on those two. A pair with tied or missing votes is always marked uncertain, so the line only says "comes before" when the votes do.

| The tooth that fell | The line, after "Good try!" |
|-|-|
| wins the pair | The … comes before the …, 2 to 1. |
| ties | The … ties with the …, 1 to 1, so it's uncertain. |
| has no votes either way | The … and the … have no votes, 0 to 0, so it's uncertain. |
| loses the pair | The … loses to the …, 1 to 2, in a circle of votes, so it's uncertain. |

The line goes when the show next moves, either way, or the class changes, even if only a name does. So it stays for a moment after Play is pressed, until the next wobble. Another guess replaces it.

A double click, a double tap or a held key is one guess. Two taps within half a second are a double tap even if they're on different teeth, since a finger easily lands on a neighbor.

## The rules, and how they're kept

### Proved, for every class

These proofs are about the rules that work out each answer, and say nothing of a call that panics. **What joins those rules to the screen is only tested:** that each press asks the right rule about the right thing, how the answer is drawn, each tooth's name and place in the mouth, and most of the wording.

**Votes**

- **One vote each.** A child adds at most one vote to any pair, for the tooth that they remember losing first. A class never holds two smiles whose names count as the same. Which names those are is only tested, and nothing can stop a child from entering under two names.
- **Two teeth still in place give no evidence.**
- **No child votes on an order that they didn't give.** Two mystery teeth get no vote, and nor do a numbered tooth and a mystery one unless the box is ticked. A smile keeps no trace of the order in which its mystery teeth were clicked, and its box is only ticked while it has both kinds.
- **A pair's result begins with "Uncertain"** just when its votes are tied or there are none.
- **The chart and the table** are given each pair of teeth once, with that pair's own votes, in the square that those two teeth label.

**The show**

- **The order** has each tooth that anyone has lost, once, and no others. Finding it always ends, and never panics.
- **The order follows the votes.** A tooth only falls ahead of one that beats it when every waiting tooth is beaten by another, and a circle of votes among the waiting teeth runs through those two. To go against an unopposed win, that circle has to be made only of unopposed wins, which can't happen without mystery teeth.
- **A tooth has a rival** to wobble with just when some child votes for a later tooth over it. The rival is a later tooth with the largest share of the votes against it.
- **A tooth's place is marked uncertain** just when it ties with another tooth, is on a circle of votes, or has no votes either way with another tooth that falls. So wherever the order goes against a vote, both teeth are marked, and a tooth that isn't marked beats every later one. Which reason its caption gives is only tested.
- **Each gap in the grin** has its tooth's place in the order, and that place's mark.
- **Each score in the tray** is the tooth's real vote against its rival. If it has no rival, it's against whichever tooth in the grin it gets the fewest votes over. The tray says "uncertain" instead for a marked tooth, and "last one" only if no tooth is left.

**Guesses**

- **A guess drops exactly one tooth,** which is the next in the order and the one that the caption is about. It's refused just when it's on a gap or no tooth is left to fall. That it's also refused while the show plays is only tested.
- **A guess's line** is "You guessed it!" just when the guessed tooth is the one that fell. Any other line has the class's real votes on those two teeth, and says "uncertain" unless the tooth that fell wins. That the two are on a circle when it says so is only tested.

**Smiles**

- **Regrouping** puts each child in exactly one group, and no group is empty. Everyone in a group has what it stands for: that number of gaps, more gaps on that side, or the same first teeth in the same order. A smile is symmetric just when both sides have the same gaps. By History, it's a mystery just when its own votes don't settle the teeth being matched, and one of a kind when they do and nobody else's match.
- **Saving, removing and clearing leave other smiles alone.** Each is told which smiles the person was looking at. It keeps all the others, and any that another tab has changed since.
- **An erased smile stays erased.** Changing or removing a smile is refused once it has gone from the class, so only adding one can put it there. That only Undo and Add my smile do that is only tested.
- **Unsaved changes never undo another tab's.** When the two are merged, whatever the other tab added, changed or erased stays so. Every other smile is as this tab has it, unless a different stored smile still has its name.

Keeping the class in the browser isn't proved, and nor is saying that a change wasn't kept. A save can fail or be unreadable, and one of two saves that tabs make within a few milliseconds can be lost.

### Proved, if Stet's experimental model of a page is right

- **Clear class erases only after a yes in a dialog.**
- **Nothing writes to the browser's storage** except saving a smile, removing one and clearing the class.
- **A guess calls none of the five functions** that save a smile, remove one, or clear, switch or invent a class. That nothing else changes a class is only tested.

### Checked by the compiler

**The smiles are sent nowhere.** package.stet lets no code make a request, load an address or link to one. That doesn't cover the style sheets.

### Checked at run time

**A name is checked whenever it's typed or loaded.** It's refused if it looks blank, is too long, or reads as having a word such as "late" or "abnormal". It's proved that no name gets around the check, and what the check catches is only tested. It knows six English words. It doesn't see through digits, accents, spaced-out letters, or look-alike letters from another alphabet, so those can also make one name into two. So can a different apostrophe or hyphen, or the capital of a Turkish i.

### Only tested

**No smile is labeled late or abnormal.** The page never asks for an age, or scores a smile against the shared order, and its labels come from one short list in groups.stet. site/wording.tests looks for eighteen unkind words, such as "slow" and "forgetful", in the code and styles, in the captions of two hundred classes, and on the screen for the invented class, a circle of votes, mystery teeth and every kind of group. It can't notice a judgment that's made in other words.

**No name draws over another child's smile, or over the page's words and buttons.** test/names_in_place.mjs reads the pixels of glitchy names and of real ones with stacked marks, among the small smiles, among the voters, in the form and in the messages. A real name has to show whole. It only tries the fonts that are installed, and a new place that shows a name has to be added to it.

These are only tested too:

- Which tooth falls next when the rules above allow several. The order is compared with a plain model, including in classes that are full of circles or mystery teeth. Classes without mystery teeth are compared with a model of the rule from before there were any.
- Which rival wobbles among equals, and how long the grin hesitates.
- That no caption says that nobody lost a tooth first when someone may have. It's proved that each step knows whether anyone may have.
- That "A bit of a mystery" comes last, and that each invented class has three to six children with mystery teeth, some ticked and some not.
- That a saved smile has only the order that its child gave. Each kind of control in the form is pressed by mouse and by touch, with and without a lifted row.
- That a press on the grin makes one guess, when the line goes, and that it's in the caption's live region. No screen reader has been tried.
- That both bars of votes show both numbers whole, in light and dark, and the right lengths. test/votes_in_sight.mjs reads their pixels.
- That no message covers the form, at four sizes of screen, and that its buttons stay put when one goes.
- That the line covers no tooth or button, and moves none but the tray on a phone, at six sizes of screen.
- Saving, and opening a class that an earlier version saved. Two tabs, whose storage fills and empties at random, are compared with a plain model of what each shows, stores and says.
- That an erased smile leaves no copy in the browser, and that the browser asks before unsaved work is left.
- That names with a hyphen or an apostrophe are accepted, and the words of Clear class's question.
- That the smiles run from A to Z, with accented letters beside plain ones.
- The wording of captions and groups' labels, and all that the page draws. Page tests read the figures back from classes that were worked by hand, and compare every square of the chart and every row of the table with a count of their own.

The animations were only looked at, though test/moving_teeth.mjs checks that a wobbling tooth can be pressed and that a falling one doesn't take its neighbor's press. The form and the guesses are tested by mouse, touch and keyboard, and at a phone's size, but no child has tried them.

## The code

It's in site/src, where a view's styles are in the .css file of the same name.

| | |
|-|-|
| The rules | teeth, history, names, classroom, merging, votes, circles, order, steps, pairs, groups, show, guesses |
| Their longer proofs | circle_proofs, order_proofs |
| Other plain functions | captions, shapes, invented, old_saves, presses |
| The state | lesson, saving, player |
| The views | app, masthead, stage, grin, tug, tray, gallery, glide, mouth, editor, picker, evidence, chart, pair_table, ballot |

It uses Stet's look, icons, dialogs, toasts, tabs, sortable list and data table. The chart of pairs isn't a data table, since it's a triangular drawing, and the Table tab beside it has the same votes in one. extra/undo is left out, since a second click undoes a tooth and a toast undoes a removal. The mystery teeth aren't a second sortable list, since they have no order. The menus of teeth are plain `<select>`s, since their options need no markup.
