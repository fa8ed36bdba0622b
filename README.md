# Room in the Photograph

This is a short story game in a web page, about the parts that a family hands out and what they make
of people. Mum turns seventy on Sunday, and on each of the six mornings before it a stranger appears
in the family portrait. To welcome one, you give them parts that your four real siblings played in
the album's twelve stories, and the stories and everyone's characters are rewritten.

Some parts are burdens, so you can free Danny from being the one who broke the window. But whoever
takes it has to live with it, and Danny fades a little. The last chapter is a reunion of whoever
remains, and it has six endings.

## A first Monday

You need Stet, and Node 22.15 or later. Run this in the project's folder:

    stet run --watch

1. Open http://127.0.0.1:8080, and press **Go to bed**. It's Monday morning, Felix is in the
   photograph, and the bar at the foot of the window says "Felix needs 3 parts".
2. In the album, press **Give to Felix** beside the one who broke the window (1971), the one who
   drove (1980) and the one who cooked (1992). The bar now says "Felix has 3 parts", and gives this
   news:

   > Ruth becomes the daredevil, with 7 parts left.
   > Danny is still the black sheep, with 8 parts left.
   > Felix becomes the responsible one.

3. Press **Welcome Felix**, and the diary says "There has always been Felix". You can then press
   **Think again**, or **Go to bed** and meet Nell.

The browser keeps your place, so if you've played before, press **Start over** first.

## The rules

These always hold, even while a stranger is only trying parts on, apart from the known limits that
are listed further down. The ones in bold matter most.

### Parts

- **Every part belongs to exactly one person, who was alive and of a suitable age that year.**
  Nobody has two parts in one story. Each part's ages fit its story, so the driver is at least 17
  and the baby is at most 2.
- Someone counts as alive in the years of their birth and their death. Iris died in 1989 and can
  have no later part, but if you welcome her she comes to the reunion anyway.
- You hold no parts, since you always held the camera. Mum and Dad hold none either.
- The morning's stranger can take a part exactly when a real sibling holds it, it suits them, and
  they aren't in that story already. Otherwise you're given a true reason. They can give it back
  that morning, and parts never pass between real siblings.

### Strangers and room

- The strangers ask for 3, 4, 5, 6, 7 and 8 of the 36 parts, so welcoming all six costs a sibling.
  They have no parts before their day, and turning one away returns just their parts.
- **Someone you've welcomed never has fewer parts than they asked for,** for as long as that answer
  stands, whatever calls you make.
- A story has room for a stranger who is trying on one of its parts, or could be given one. **They
  have too little room exactly when no choice of parts that morning could welcome them.** The bar
  then says so all morning, in place of its count and its hint, but parts can still be tried on.
- From Monday night to Friday night, the diary says who is coming and how many stories have room.
  **The room that's foretold at bedtime is the room that the morning finds.**

### Felix's year

- The last figure of Felix's year is smudged, but **he has one year of birth at a time.** It decides
  which parts suit him, his age in every story and picture, and his seat. Nobody else's year depends
  on it, and either year leaves room to welcome him.
- Every week begins with 1963. On Monday morning, and at no other time, you can read it as 1968 and
  back again. Any of his parts that no longer suit him then go back to their siblings, as the diary
  warns, and no other part moves.
- **Once you've slept on Monday, his year stays as it is until a new week begins.**

### Calls

- Each night you can make one call, by pressing "Ask for it back" beside a part that a stranger
  from an earlier day holds. So Vera, who comes last, is never rung. The part returns to its real
  sibling, even one who had vanished.
- In exchange you can give any part that a sibling holds, if it suits the stranger and wouldn't be
  their second in one story. You can give nothing only if they have more parts than they asked for.
- The choices are just those, with nothing first and then the album's order. A choice is marked when
  it's the only part that its sibling now holds.
- The diary offers a call only if some part can be asked for. Once you've made it, no part has a
  button or says that it can't be spared.

### Changing your mind

- **Taking back a call leaves the night just as it was. Thinking again leaves the morning just as it
  was,** whichever the answer, and whether or not you've made a call. So a stranger whom you turned
  away holds nothing that night, but gets your offer back if you think again, however small it was.
- **Once you sleep on it, it's for good.** That day never comes round again that week, its answer
  stands, and a refused offer is forgotten. **Its stranger's parts then change only by a call to
  them, which moves just the parts that you chose.**
- Going to bed skips no day, and you can't until you've answered.

### Characters and the reunion

- **A person's manner follows from the parts that they now hold.** It's the kind of part that they
  have most of, and their undertone is the next strongest. A burden wins a tie, and any other tie
  goes to the first kind in "How it works". The parts that describe a person are their own.
- **Nobody vanishes while holding a part.** Anyone with a part is at least 28% solid, is a guest at
  the reunion once, and has a seat. Nobody else is a guest, and the empty chairs are just those of
  the siblings with no parts. A sibling with fewer parts is always fainter.
- You get the one ending that describes who has come, who is lost and who is burdened. An ending is
  found only by reaching it, counts once, and stays found in later weeks.
- You can start over once you've confirmed it, and live the week again only from the reunion. Each
  begins a new week, and keeps nothing but your endings.

### The save, and other tabs

- The page saves only for a move or a new week, and a saved week reads back as the same week. It
  tells you if it can't save.
- Any save that can be read keeps the rules, even if it was edited by hand. A gift or an offered
  part that breaks one is dropped, and tonight's call is dropped whole. Earlier calls are saved as
  gifts.
- A save with no year opens with 1963, and so does any save from before Monday. A refusal that was
  saved without its offer reopens with no parts.
- A field that the page doesn't know is skipped without a word, since a later version may have added
  it. A save with a value that can't be read is set aside whole, and you're told.
- Every tab shows the same week. If one has fallen behind, a move there only brings it up to date.
  It may first show a call's old choices, which otherwise close when another tab changes the week.

### The window

- Every morning opens on the top of the photograph, even after thinking again. Any other tab scrolls
  there too, and keeps its focus. A reload keeps your place on the page.
- Choosing a year takes the focus to its story. A call's choices open with the focus on Cancel, and
  making the call takes the focus to its entry in the diary.
- The second half of a double click makes no move. The year's button, and a gift's button in the
  album, stay under the mouse when they're pressed.
- The tabs and the answer bar never cover the album's focused button, and in a very small window
  they scroll with the page. A larger font is laid out as a smaller window is.
- With forced colours, the row of years has a dot for a part that the stranger could take, a square
  for one that's been given away, and a dash for any other.

## What is proved, and what is only tested

The proofs cover every sequence of moves. They're about the functions in site/src/rules, so what the
page draws and says, and which move each button makes, are only tested.

- **Parts.** It's proved who may hold and take a part, and that the reason for refusing one is true.
  The list of who fits each part, and the names and ages in the tellings and snapshots, are tested.
- **Strangers and room.** It's proved that a stranger keeps as many parts as they asked for, that
  too little room is final, and that the forecast comes true. The bar, the news and the forecast's
  words are tested.
- **Felix's year.** It's proved when the year can change, and which parts go back. That the whole
  page agrees on his year is tested.
- **Calls.** It's proved which calls are allowed, in what order they come, and what each one moves.
  The buttons, the mark on a last part and the call's news are tested.
- **Changing your mind.** All of these rules are proved.
- **Characters and the reunion.** It's proved what each person's manner is, how they fade, who has a
  seat and which ending you get. The pictures, the cards and the reunion are compared with a plain
  model. It's also only tested that the seats are in order, that nobody has two, and that all six
  endings can be reached.
- **The save.** It's proved that a week reads back, that any readable save keeps the rules about who
  holds what, that an out-of-date move is ignored, and that a new week keeps your endings. So is
  when the page saves and that it asks before starting over, though that rests on Stet's
  experimental model of pages. Old saves, damaged saves and the notices are tested.
- **The window.** All of this is only tested, in a range of windows and font sizes.
- **The writing.** Tests look for blanks, and for words that would make two passages clash. How the
  pictures look, and whether the words suit each ending, have only been checked by eye.

The proofs trust the browser to keep the save. They also take the story's facts as given, such as
its years, who really played each part and which kinds are burdens. The ages that fit a story are a
judgment, which `is_believable` sets down loosely.

## Known limits

- The game has only been tried in Chromium, and Stet's pages are experimental.
- Reading Felix's other year doesn't say which parts went back, and reading the first year again
  doesn't return them.
- Quick clicks on the year's button count as one long double click, so they change the year once.
- On a touch screen, the answer bar can grow over the year's button when parts go back.
- In a narrow window, a gift's button is below its telling, and moves when that's retold.
- On a card, the rows close up after a gift, so clicking again can give a second part.
- A choice can say "her last" when that sibling would get the part that you're asking for, and so
  wouldn't vanish.
- In dark forced colours, the chosen tab is hard to read.
- On a phone, the notice that nothing can be saved covers both answers until you dismiss it.
- Starting over or living the week again in an out-of-date tab can erase a week that it never
  showed. If two tabs save at the same instant, one move may be lost.
- A damaged save loses your endings, with no notice if only a field's name is damaged. The browser
  keeps the old text, but the page can't bring it back.
- If the site is rolled back to before Felix's year was smudged, a Felix of 1968 may be turned away
  for good, without a word.
- Two passages could still clash, in words that the tests don't look for.

## Working on it

    stet test           # needs Chromium for some tests
    stet test --scripts # also runs test/, which needs Python 3.10 or later
    stet prove
    stet release        # writes the site to site/dist

In site/src, rules/ has the rules and their claims, words/ has the writing, art/ draws the SVG, and
views/ has the HTML. A button calls presses.stet, which changes the state in game.stet and then has
steering.stet move the focus and the scroll. Each view has its own style sheet. In site/, bars.css
leaves room for the pinned bars, and monday.css holds the year's button still.

A file's tests are beside it, and site/src/tests has a file for each subject that spans several
views. They share the steps in steps.tests, the plain model in model.tests and the weeks in
rules/plays.tests, which has a way to each ending if you want it spoiled. The scripts in test/ drive
Chromium themselves, to try font sizes and forced colours.

The page uses Stet's look, tabs, dialogs, tooltips and icons. It leaves out these parts:

- extra/undo isn't used, since an answer is final once you've slept, and until then a gift, an
  answer and a call each have their own button to take them back.
- extra/sortable isn't used, since parts have no order to choose, and only one place to go.
- extra/data_table isn't used, since the lists are short, with nothing to sort or filter.
- widgets/menus isn't used, since a call's choices need a sentence and a Cancel button, which a
  dialog has room for on a phone.
- extra/zoomable isn't used, since the pictures have no detail to zoom in on.
- widgets/toasts isn't used, since what a gift does has to stay in view until you answer.
