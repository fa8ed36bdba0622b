# Room in the Photograph

A short story game in a web page. Mum turns seventy on Sunday, and on each of the six mornings
before it a stranger appears in the family portrait. To welcome one, give them parts that your real
siblings played in the album's twelve anecdotes. The stories, their snapshots and everyone's
characters are rewritten as you go.

Some parts are burdens, so you can free Danny from being the one who broke the window. But whoever
takes it has to live with it, and Danny fades a little. The last chapter is a reunion of whoever
remains, with six endings.

Press **Give to…** beside a part, in the album or on a character's card. Then welcome the stranger
or turn them away. You can think again until you go to bed, so you can read both nights before you
choose. The browser keeps your place, and the page tells you if that can't be saved or read.

The last figure of Felix's year is smudged. Every week begins with 1963, and on Monday morning you
can press **Read it as 1968**, and back again, until you answer. The year that you read is the year
that he was born, so it decides which parts suit him, his age in every story and picture, and his
seat at the reunion. Once you've slept on Monday, it stays for the rest of the week.

Each night you may make one call, to a stranger whom you welcomed on an earlier day. Press **Ask for
it back** beside one of their parts, and choose what they get in exchange. The part returns to its
real sibling, even one who had vanished. You can take the call back until you go to bed. From Monday
to Friday, the diary also says who is coming tomorrow, and how many stories have room for them.

    stet run --watch    # serves it at http://127.0.0.1:8080
    stet test           # needs Node 22.15 or later, and Chromium for a few tests
    stet prove
    stet release        # writes the site to site/dist

It's written in Stet, whose pages are experimental. It has only been tried in Chromium.

## The rules

These are proved for every sequence of moves, including while a stranger is trying parts on.

- **Every part belongs to exactly one person, who was alive and of a suitable age that year.**
  Nobody has two parts in one anecdote. Each part's ages fit its story, so the driver is at least
  17, the baby is at most 2, and a grown-up gives the speech.
- **Felix has one year of birth at a time,** which is 1963 when a week begins. Every rule here goes
  by it, and nobody else's year depends on it. It changes only by reading it on Monday morning,
  which always works. He then keeps just those of his parts that still suit him, the rest go back
  to their siblings, and no other part moves. Neither year leaves him too little room.
- **Once you've slept on Monday, his year stays as it is until a new week begins.**
- The morning's stranger can take a part exactly when a real sibling holds it, it suits them, and
  they aren't in that anecdote already. Otherwise the reason that's found is true. They can give it
  back that morning. Parts never pass between real siblings.
- A stranger has no parts before their day. Once answered, they have none, or at least as many as
  they asked for. Turning one away returns just their parts.
- **Someone you've welcomed never has fewer parts than they asked for,** for as long as that answer
  stands, whatever calls you make.
- A call is made exactly when it's night, there's been no call yet, the part is held by a stranger
  from an earlier day, and the exchange is allowed. That's a part which a sibling holds, which suits
  the stranger, and which is in no story where they'd still have a part. It can be nothing only if
  they have more parts than they asked for. The choices that are found are just those, with nothing
  first and then the album's order. Vera is never rung, since hers is the last night.
- **A stranger is found to have too little room exactly when no choice of parts that morning could
  welcome them.** The number of stories that's found is then the most parts that they could have,
  and it stays the same all morning.
- **The room that's foretold at bedtime is the room that the morning finds:** the most parts that
  tomorrow's stranger can be given. There's a forecast on just the nights from Monday to Friday.
- **Taking back a call leaves the night just as it was. Thinking again leaves the morning just as it
  was,** whichever the answer, and whether or not you've made a call. A stranger who has been turned
  away holds no part, and their offer is kept only for that night.
- **Once you sleep on it, it's for good.** Short of starting over, that day never comes round again,
  and its answer stands. **Its stranger's parts change only by a call to them, which moves just the
  parts that you chose, once a night at most.** Thinking again only leads from an evening to its own
  morning. Sleep skips no day, and does nothing until you've answered.
- **A person's manner follows from the parts they now hold.** It's the kind of part that they have
  most of, and a burden wins a tie. Their undertone is the next strongest kind. The parts that
  they're described by are their own.
- **Nobody vanishes while holding a part.** Anyone with a part is at least 28% solid, is on the
  reunion's guest list once, and has a seat in the plan of the table. Nobody else is a guest, and
  the empty chairs are just those of the siblings with no parts. A sibling with fewer parts is
  always fainter.
- You get the one ending that describes the family: who has come, who is lost and who is burdened.
  An ending is found only by reaching it, stays found, and counts once.
- A week that's saved, written as JSON and replayed is the same week, with its call and Felix's
  year. So a move on the saved week is the move that the rules make. Replaying a save that's been
  edited by hand never crashes, and gives a week that keeps the rules about who holds what.
- A move is played only if the saved week is the one that it was meant for.
- The page only saves from its three functions for a move, starting over and living the week again.
  None of them makes a blank save of its own, and it only starts over after you've confirmed that.
  Living the week again does nothing before the reunion. The claims about the page rest on Stet's
  experimental model of pages.

### Where the proofs stop

All but the last are about the functions in site/src/rules, and no proof says what a view draws. They
take the table of birth and death years, each anecdote's year and each part's kind as given. The ages
that fit a story are a judgment, which `is_believable` sets down loosely. They trust the browser to
keep the text that it's given, and if two tabs save at the same instant, one move may be lost. An
ending stays found only while the save can be read.

These things are only tested:

- That the photograph, snapshots, cards and reunion show the right people, as solid as they should
  be and with the right expression. They're read back and compared with a plain model, for every
  number of parts that a sibling can have, and for a fixed set of random weeks.
- That the whole page agrees on Felix's year: his note, his card, the tellings, his height in the
  photograph and snapshots, and his seat. That the year's button keeps the focus, and stays in view
  in four sizes of window.
- That with 1963 every move does what it did before the year was smudged. Eight runs of 300 random
  moves are compared with what the older rules made of them.
- That each button makes the move that it names, on the week that's showing. So a press in an
  out-of-date tab only brings it up to date, and the second half of a double click does nothing.
- That you're told of a save that can't be read, and that the browser keeps a copy of its text.
- That the bar tells of too little room just when it's found, in the right words, and that four
  sizes of phone show all of that sentence and both answers. In a very short window, the bar is at
  the foot of the page instead.
- That a save from before offers, calls or Felix's year were kept still opens, with its endings, and
  that a call which is edited to break a rule is dropped whole.
- That the night's buttons and choices show just the calls that were found, and the diary the room
  that was found. That a call works by keyboard, and in four sizes of window.
- That a choice says so just when it's a sibling's last part, and that the choices line up on a desk.
- That a call's news is true, and that the news of the night's welcome stays as it was.
- That the bars never cover the album's focused button, in seven shapes of window.
- That choosing a year puts the focus on its story, so that Tab goes on from there, and that the
  story's top is clear of the tabs in seven widths of window.
- Exactly who can hold each part, and at what age.
- The order of the seats, and that nobody has two.
- That each telling names the right person and leaves no blank, and that the diary, the sketches and
  each guest's conduct follow from the parts.
- That all six endings can be reached.

How the pictures look, and whether the writing suits each ending, have only been checked by eye.

## Choices where the brief was silent

- You hold no parts, since you always held the camera. Mum and Dad hold none either.
- The strangers ask for 3, 4, 5, 6, 7 and 8 of the 36 parts, so welcoming all six costs a sibling.
- A tie between two burdens, or two lighter kinds, goes to the first in the list in "How it works".
- Someone counts as alive in the year of their birth and of their death. Iris died in 1989 and can
  have no later part, but if you welcome her she comes to the reunion anyway.
- Earlier gifts may leave too little room to welcome a stranger. A story has room if they're trying
  on one of its parts, or could be given one. When fewer stories have room than they ask for parts,
  the bar says so all morning, in place of its count and its hint. Parts can still be tried on.
- Thinking again reopens the morning with the parts that the stranger had when you answered, even
  if you turned them away with too few. While a refusal stands they hold nothing, and going to bed
  or starting over forgets the offer. A refusal that was saved without its offer reopens with no
  parts, and an offer that's edited by hand keeps the same rules as any gift.
- Only tonight's call is saved as a call, and if it's edited to break a rule, it's dropped whole.
  Going to bed folds it into the list of who holds what, where an edit is treated as any gift's is.
- The diary says that a call is possible only if some part can be asked for. Once the call is made,
  no part has a button or says that it can't be spared.
- The choices close if another tab changes the week. They open with the focus on Cancel, and making
  a call takes the focus to its entry in the diary. Opening them isn't a move, so a tab that's out
  of date shows its old choices, and catches up when one is chosen.
- A choice is marked as a sibling's last when it's the only part that they hold now, even if the
  part that you're asking for would go to them.
- If Felix is trying on a part that doesn't suit the year that you turn to, it goes back to its
  sibling, since nobody may hold a part at the wrong age. The diary says that it will. He
  keeps the rest, and reading the first year again doesn't give him back what he lost.
- A save with no year opens with 1963, and so does one that's edited to have 1968 before Monday. If
  the year is edited later in the week, the gifts that no longer suit Felix are dropped.
- A save with any value that can't be read is set aside whole, endings and all. A field whose name
  the page doesn't know is skipped without a word, since a later version may have added it.

## The code

In site/src, rules/ has the rules and their claims, words/ has the writing, art/ draws the SVG, and
views/ has the HTML. game.stet holds the state, and model.tests says what the page should show of a
person or a call. rules/plays.tests has a way to each ending, if you want it spoiled.

The page uses Stet's look, tabs, dialogs, tooltips and icons. It leaves out these parts:

- extra/undo, since an answer is meant to be final once you've slept, and until then a gift, an
  answer and a call each have their own button to take them back.
- extra/sortable, since parts have no order to choose, and each has only one place to go at a time.
- extra/data_table, since a card's parts and a call's choices are short lists with nothing to sort
  or filter.
- widgets/menus, since a call's choices need a sentence above them and a Cancel button, which a
  dialog has room for on a phone.
- extra/zoomable, since the pictures have no detail to zoom in on.
- widgets/toasts, since what a gift does has to stay in view until you answer.
