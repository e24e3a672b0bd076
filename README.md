# The Whole Class Smiles

A web page for a class data lesson. Children click the baby teeth that they've lost, in the order that they remember. The page combines their lists into one likely order, and a giant grin wobbles and drops its teeth in that order, hesitating where the class disagrees.

It's written in Stet, whose pages are experimental. It has only been tried in Chromium.

    stet run --watch    # serves it at http://127.0.0.1:8080, and needs Node 22.15 or later
    stet test           # runs the tests, some of them in Chromium
    stet prove          # proves the claims
    stet release        # writes the site to site/dist

## Using it

- **Play** the invented class, or step through it and let the children guess. At a hesitation, two teeth are lettered A and B, and each small smile shows its vote.
- **Add my smile** puts a child in *Our class*, which is saved in this browser and sent nowhere. Click a small smile to change or remove it. Invented smiles can be changed too, until the page is reloaded.
- **Group by** regroups the small smiles by their gaps, their symmetry or their history.
- **How does the grin know?** has the votes on all 190 pairs of teeth, and shows who cast them.

Mouths are drawn as they look in a mirror. A gap is any baby tooth that's been lost, even if a new one has grown there.

## How the order is found

For each pair of teeth, a child votes for the one that they lost first, and a lost tooth comes before one that's still in place. Of the teeth that are left, the one that loses the fewest pairs falls next, though a tooth always waits for one that beats it unless the two are on a circle of votes. If several are level, it's the one with the largest lead in votes, and then the first in reading order. Teeth that nobody has lost never fall.

## The rules, and how they're kept

These are proved, for every class:

- **One vote each.** A child adds at most one vote to any pair, for the tooth that they remember losing first. A class never holds two smiles with the same name. (That it ignores capitals in comparing them is only tested.) Nothing can stop a child from entering under two names.
- **Two teeth still in place give no evidence.**
- **A pair counts as uncertain** just when its votes are tied or there are none. A tooth that's in a tie has its step of the show marked uncertain, however far apart the two fall.
- **The order follows the votes.** It has each tooth that anyone has lost, once, and no others. A tooth only falls ahead of one that beats it when a circle of votes runs through them both, and no tooth that's left is unbeaten. Even then, it never goes against a pair on which all the voters agree.
- **A step counts as disputed** just when some child lost one of the later teeth first.
- **Regrouping** puts each child in exactly one group, and a smile counts as symmetric just when every gap's twin is a gap too.

**No smile is labeled late or abnormal.** This is mostly kept by design, and tested. The page never asks for an age, or scores a smile against the shared order. Its labels come from one short list, in groups.stet. A name is checked whenever it's typed or loaded, and refused if it has a word such as "late" or "abnormal". That check knows only six English words.

These are only tested: which tooth wins among equals, which rival wobbles, how long the grin hesitates, the other groups' labels, saving, and all that the page draws and says, including its marks for uncertain pairs. The order is compared with a plain model, and page tests read the figures back from a class that was worked by hand. The animations were only looked at.

## The code

It's in site/src, where a view's styles are in the .css file of the same name.

| | |
|-|-|
| The rules | teeth, history, names, classroom, votes, circles, order, steps, pairs, groups, show |
| Other plain functions | captions, shapes, invented |
| The state | lesson, player |
| The views | app, masthead, stage, grin, tug, tray, gallery, glide, mouth, editor, picker, evidence, chart, pair_table, ballot |

It uses Stet's look, icons, dialogs, toasts, tabs, sortable list and data table. The chart of pairs isn't a data table, since it's a triangular drawing, and the Table tab beside it has the same votes in one. extra/undo is left out, since a second click undoes a tooth and a toast undoes a removal. The menus of teeth are plain `<select>`s, since their options need no markup.
