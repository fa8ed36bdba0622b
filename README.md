# Room in the Photograph

A short story game in a web page. Mum turns seventy on Sunday, and on each of the six mornings
before it a stranger appears in the family portrait. To welcome one, give them parts that your real
siblings played in the album's twelve anecdotes. The stories, their snapshots and everyone's
characters are rewritten as you go.

Some parts are burdens, so you can free Danny from being the one who broke the window. But whoever
takes it has to live with it, and Danny fades a little. The last chapter is a reunion of whoever
remains, with six endings.

Press **Give to…** beside a part, in the album or on a character's card. Then welcome the stranger
or turn them away. You can think again until you go to bed. The browser keeps your place.

    stet run --watch    # serves it at http://127.0.0.1:8080
    stet test           # needs Node 22.15 or later, and Chromium for a few tests
    stet prove
    stet release        # writes the site to site/dist

It's written in Stet, whose pages are experimental. It has only been tried in Chromium.

## The rules

These are proved for every sequence of moves, including while a stranger is trying parts on.

- **Every part belongs to exactly one person, who was alive and of a suitable age that year.**
  Nobody has two parts in one anecdote.
- The morning's stranger can take a part exactly when a real sibling holds it, it suits them, and
  they aren't in that anecdote already. Parts never pass between real siblings.
- A stranger has no parts before their day. Once answered, they have none, or at least as many as
  they asked for, and those don't change while the answer stands. Turning one away returns just
  their parts.
- **A person's manner follows from the parts they now hold.** It's the kind of part that they have
  most of, and a burden wins a tie. The parts that they're described by are their own.
- **Nobody vanishes while holding a part.** Anyone with a part is at least 28% solid and is on the
  reunion's guest list, and nobody else is on it. A sibling with fewer parts is always fainter.

The proofs are about the functions in site/src/rules, and take its tables of years and ages as given.
These things are only tested:

- That the page draws and says what those functions return: the photograph, snapshots, cards,
  diary and reunion.
- That each telling names the right person and leaves no blank.
- Which ending you get, and that all six can be reached.
- That a saved week comes back as it was. A save is replayed through the rules, so one that's been
  edited by hand can't break them.

How the pictures look has only been checked by eye.

## Choices where the brief was silent

- You hold no parts, since you always held the camera. Mum and Dad hold none either.
- The strangers ask for 3, 4, 5, 6, 7 and 8 of the 36 parts, so welcoming all six costs a sibling.
- A tie between two burdens, or two lighter kinds, goes to the first in the list in "How it works".
- Someone counts as alive in the year of their birth and of their death. Iris died in 1989 and can
  have no later part, but if you welcome her she comes to the reunion anyway.

## The code

In site/src, rules/ has the rules and their claims, words/ has the writing, art/ draws the SVG, and
views/ has the HTML. game.stet holds the state. rules/plays.tests has a way to each ending, if you
want it spoiled.

The page uses Stet's look, tabs, dialogs, tooltips and icons. It leaves out these parts:

- extra/undo, since an answer is meant to be final once you've slept, and until then each move has
  its own button to take it back.
- extra/sortable, since parts have no order to choose, and each can go to only one person a day.
- extra/data_table, since a card's parts are a short list with nothing to sort or filter.
- extra/zoomable, since the pictures have no detail to zoom in on.
- widgets/toasts, since what a gift does has to stay in view until you answer.
