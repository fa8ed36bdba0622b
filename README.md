# Room in the Photograph

A short story game in a web page. Mum turns seventy on Sunday, and on each of the six mornings
before it a stranger appears in the family portrait. To welcome one, give them parts that your real
siblings played in the album's twelve anecdotes. The stories, their snapshots and everyone's
characters are rewritten as you go.

Some parts are burdens, so you can free Danny from being the one who broke the window. But whoever
takes it has to live with it, and Danny fades a little. The last chapter is a reunion of whoever
remains, with six endings.

Press **Give to…** beside a part, in the album or on a character's card. Then welcome the stranger
or turn them away. You can think again until you go to bed, so you can read both nights before you
choose. The browser keeps your place, and the page tells you if that can't be saved or read.

The last figure of Felix's year is smudged. Every week begins with 1963, and on Monday morning you
can press **Read it as 1968**, and back again, until you answer. The year that you read is the year
that he was born, so it decides which parts suit him, his age in every story and picture, and his
seat at the reunion. Once you've slept on Monday, it stays for the rest of the week.

Each night you may make one call, to a stranger whom you welcomed on an earlier day. Press **Ask for
it back** beside one of their parts, and choose what they get in exchange. The part returns to its
real sibling, even one who had vanished. You can take the call back until you go to bed. From Monday
to Friday, the diary also says who is coming tomorrow, and how many stories have room for them.

    stet run --watch    # serves it at http://127.0.0.1:8080
    stet test           # needs Node 22.15 or later, and Chromium for a few tests
    stet test --scripts # also runs test/, which needs Python 3.10 or later, and Chromium
    stet prove
    stet release        # writes the site to site/dist

It's written in Stet, whose pages are experimental. It has only been tried in Chromium.

## The rules

These are proved for every sequence of moves, including while a stranger is trying parts on. A move
is giving or returning a part, reading Felix's year, answering, thinking again, making or taking
back a call, or going to bed. Starting over and living the week again begin a new week.

**Parts**

- **Every part belongs to exactly one person, who was alive and of a suitable age that year.**
  Nobody has two parts in one anecdote. Each part's ages fit its story, so the driver is at least
  17, the baby is at most 2, and a grown-up gives the speech.
- The morning's stranger can take a part exactly when a real sibling holds it, it suits them, and
  they aren't in that anecdote already. If they can't, the reason is a true one. They can give it
  back that morning. Parts never pass between real siblings.
- A stranger has no parts before their day. Turning one away returns just their parts.
- **Someone you've welcomed never has fewer parts than they asked for,** for as long as that answer
  stands, whatever calls you make.
- **A stranger has too little room exactly when no choice of parts that morning could welcome
  them.** Their room is the most parts that they could have, one to a story. If it's too little, it
  stays the same all morning.
- **The room that's foretold at bedtime is the room that the morning finds.** There's a forecast on
  just the nights from Monday to Friday.

**Felix's year**

- **Felix has one year of birth at a time,** which is 1963 when a week begins. Every rule here goes
  by it, and nobody else's year depends on it. With either year, there's room to welcome him.
- You can change it on Monday morning, and at no other time. Any of his parts that no longer suit
  him then go back to their siblings, and no other part moves.
- **Once you've slept on Monday, his year stays as it is until a new week begins.**

**Calls, and changing your mind**

- Each night you can make one call, for a part that a stranger from an earlier day holds. So Vera is
  never rung, since hers is the last night.
- In exchange you can give any part that a sibling holds, if it suits the stranger and wouldn't be
  their second in one story. You can give nothing only if they have more parts than they asked for.
  The choices are just those, with nothing first and then the album's order.
- **Taking back a call leaves the night just as it was. Thinking again leaves the morning just as it
  was,** whichever the answer, and whether or not you've made a call. Once you've turned a stranger
  away they hold no part, and what you offered them is remembered only for that night.
- **Once you sleep on it, it's for good.** That day never comes round again that week, and its
  answer stands. **Its stranger's parts change only by a call to them, which moves just the parts
  that you chose.** Going to bed skips no day, and does nothing until you've answered.

**Characters and the reunion**

- **A person's manner follows from the parts they now hold.** It's the kind of part that they have
  most of, and a burden wins a tie. Their undertone is the next strongest kind. The parts that
  they're described by are their own.
- **Nobody vanishes while holding a part.** Anyone with a part is at least 28% solid, is on the
  reunion's guest list once, and has a seat in the plan of the table. Nobody else is a guest, and
  the empty chairs are just those of the siblings with no parts. A sibling with fewer parts is
  always fainter.
- You get the one ending that describes the family: who has come, who is lost and who is burdened.
  An ending is found only by reaching it, stays found, and counts once.

**The save**

- A saved week reads back as the same week, with its call and Felix's year. Any save that can be
  read, even one that's been edited by hand, gives a week that keeps the rules about who holds what.
- A move is ignored if another tab has changed the week that it was meant for. Starting over and
  living the week again aren't moves, so they can erase a week that this tab hasn't shown yet.
- Starting over and living the week again both keep your endings. Living the week again does nothing
  before the reunion.
- The page saves only for a move or a new week, and starts over only after you've confirmed that.

### Where the proofs stop

The last rule rests on Stet's experimental model of pages. The others are about the functions in
site/src/rules, and no proof says what the page draws or how it words things.

The proofs take the story's facts as given: the years of births, deaths and anecdotes, who really
played each part, its kind, which kinds are burdens, and how many parts each stranger asks for. The
ages that fit a story are a judgment, which `is_believable` sets down loosely.

They trust the browser to keep the save. If two tabs save at the same instant, one move may be lost,
and an ending stays found only while the save can be read.

These things are only tested:

- That the photograph, snapshots, cards and reunion show the right people, as solid as they should
  be and with the right expression. They're read back and compared with a plain model, for every
  number of parts that a sibling can have, and for a fixed set of random weeks.
- That the whole page agrees on Felix's year: his note, his card, the tellings, his height in the
  photograph and snapshots, and his seat. That the year's button keeps the focus, and stays in view
  in four sizes of window.
- That the year's button stays under the mouse when it's pressed, in ten widths of window and at the
  foot of the page, even when parts go back. So does a gift's button in the album, where it's beside
  its telling. In a narrow window it's below the telling, and moves with it.
- That with 1963 every move does what it did before the year was smudged. Eight runs of 300 random
  moves are compared with what the older rules made of them.
- That each move's button makes the move that it names, on the week that's showing. So in an
  out-of-date tab it only brings the tab up to date, and the second half of a double click does
  nothing.
- That you're told of a save that can't be read, and that the browser keeps a copy of its text.
- That the bar tells of too little room just when that's so, in the right words, and that four
  sizes of phone show all of that sentence and both answers. In a very short window, the bar is at
  the foot of the page instead.
- That a save from before offers, calls or Felix's year were kept still opens, with its endings, and
  that a call which is edited to break a rule is dropped whole.
- That the night's buttons and choices show just the calls that are allowed, and the diary the right
  forecast. That a call works by keyboard, and in four sizes of window.
- That a choice says so just when it's a sibling's last part, and that the choices line up on a desk.
- That a call's news is true, and that the news of the night's welcome stays as it was.
- That the bars never cover the album's focused button, in seven shapes of window.
- That a font size from 12 to 32 works as the usual one does in a window that's in proportion. Nine
  screens are tried in seven windows with five sizes. Every button can be scrolled clear, nothing
  runs off the side, and the bars cover no more of the window.
- That every morning opens on the top of the photograph, in eight shapes of window, whether you went
  to bed, thought again or played in another tab.
- That with forced colours, light or dark, the row of years has a dot for a part that the stranger
  could take, a square for one that's been given away and a dash for any other. That filled slots
  look filled, and that the instructions name no colour that has gone.
- That choosing a year puts the focus on its story, so that Tab goes on from there, and that the
  story's top is clear of the tabs in seven widths of window.
- Exactly who can hold each part, and at what age.
- The order of the seats, and that nobody has two.
- That each telling names the right person and leaves no blank, and that the diary, the sketches and
  each guest's conduct follow from the parts.
- That no telling harks back to an earlier story or leaves its holder's things with someone else, that
  a stranger's scenes agree on how and when they came, and that the last chapter doesn't say where
  anyone sits. These tests look for likely words, so a clash in other words would get past them.
- That all six endings can be reached.

How the pictures look, and whether the writing suits each ending, have only been checked by eye.

## Choices where the brief was silent

- You hold no parts, since you always held the camera. Mum and Dad hold none either.
- The strangers ask for 3, 4, 5, 6, 7 and 8 of the 36 parts, so welcoming all six costs a sibling.
- A tie between two burdens, or two lighter kinds, goes to the first in the list in "How it works".
- Someone counts as alive in the year of their birth and of their death. Iris died in 1989 and can
  have no later part, but if you welcome her she comes to the reunion anyway.
- Earlier gifts may leave too little room to welcome a stranger. A story has room if they're trying
  on one of its parts, or could be given one. When fewer stories have room than they ask for parts,
  the bar says so all morning, in place of its count and its hint. Parts can still be tried on.
- Thinking again reopens the morning with the parts that the stranger had when you answered, even
  if you turned them away with too few. While a refusal stands they hold nothing, and going to bed
  or starting over forgets the offer. A refusal that was saved without its offer reopens with no
  parts, and an offer that's edited by hand keeps the same rules as any gift.
- Only tonight's call is saved as a call, and if it's edited to break a rule, it's dropped whole.
  Going to bed folds it into the list of who holds what, where an edit is treated as any gift's is.
- Thinking again opens the morning on the photograph, as going to bed does. Any other tab that has
  the game open scrolls there too, and keeps its focus. A reload keeps your place on the page.
- The diary says that a call is possible only if some part can be asked for. Once the call is made,
  no part has a button or says that it can't be spared.
- The choices close if another tab changes the week. They open with the focus on Cancel, and making
  a call takes the focus to its entry in the diary. Opening them isn't a move, so a tab that's out
  of date shows its old choices, and catches up when one is chosen.
- A choice is marked as a sibling's last when it's the only part that they hold now, even if the
  part that you're asking for would go to them.
- If Felix is trying on a part that doesn't suit the year that you turn to, it goes back to its
  sibling, since nobody may hold a part at the wrong age. The diary says that it will. He
  keeps the rest, and reading the first year again doesn't give him back what he lost.
- A save with no year opens with 1963, and so does one that's edited to have 1968 before Monday. If
  the year is edited later in the week, the gifts that no longer suit Felix are dropped.
- A save with any value that can't be read is set aside whole, endings and all. A field whose name
  the page doesn't know is skipped without a word, since a later version may have added it.

## The code

In site/src, rules/ has the rules and their claims, words/ has the writing, art/ draws the SVG, and
views/ has the HTML. game.stet holds the state, and model.tests says what the page should show of a
person or a call. rules/plays.tests has a way to each ending, if you want it spoiled. The scripts in
test/ drive Chromium themselves, to try browser settings that Stet's test tabs don't have.

The page uses Stet's look, tabs, dialogs, tooltips and icons. It leaves out these parts:

- extra/undo, since an answer is meant to be final once you've slept, and until then a gift, an
  answer and a call each have their own button to take them back.
- extra/sortable, since parts have no order to choose, and each has only one place to go at a time.
- extra/data_table, since a card's parts and a call's choices are short lists with nothing to sort
  or filter.
- widgets/menus, since a call's choices need a sentence above them and a Cancel button, which a
  dialog has room for on a phone.
- extra/zoomable, since the pictures have no detail to zoom in on.
- widgets/toasts, since what a gift does has to stay in view until you answer.
