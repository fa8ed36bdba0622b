# Reviews

## 2027-01-09, after "The smudged year" (3156ca2)

**No bug found.** There are some things for the owner to decide, below.

### What I tried

All of it was on the built page, in Chromium.

- 116 random weeks, with 568 calls and 175 changes of Felix's year, and with gifts, answers and
  calls taken back. After each move I compared the page with a model written apart from the code:
  holders, ages, buttons, choices and "her last", news, room, manners, seats and endings. It always
  agreed, after a reload and in a second tab too. Those weeks reached two endings, and I opened the
  other four from saves.
- The year's button by mouse and touch, and by keyboard in 24 sizes of window, with and without
  parts on trial. Giving from the cards by keyboard. The choices on a desk, and on a phone in dark
  mode.
- Two tabs pressing at once, an out-of-date tab, a tab still running the previous release, a
  rollback, and full storage.
- Saves that were empty, misspelled, deeply nested or 60,000 gifts long, and one with a call to Vera.

### For the owner to decide

1. **Looking at the other year costs Felix parts.** Give him the one who broke the window, left the
   gate open and drove. Read it as 1968, and then as 1963. "Felix has 3 parts" has become "Felix
   needs 2 more", and nothing says which two went. README.md and the diary both warn of it, but the
   ticket's "Press again, and the morning is as it began" doesn't hold with such parts on trial.
2. **A second click on the year's button often does nothing,** though the ticket says "as often as I
   like". The keyboard always worked.
   - At 1280 by 800, click the middle of "Read it as 1968", wait a second, and click again without
     moving the mouse. The diary is a line shorter, so the button has moved up 24 pixels. The click
     misses it, the year stays 1968, and the button loses the focus. This depends on the width and
     the font: it also moves at 1280 by 720, 1100 by 700 and 540 by 720, and not at 1440 by 900.
   - Where it stays put, quick clicks count as one long double click. Six of them, 0.3 s apart,
     changed the year once.
3. **Start over in an out-of-date tab erases a week that the tab never showed.** With the tab frozen
   on Monday and the save on Friday, it asks as usual, still showing Monday, and then Friday's week
   is gone. Live the week again does the same to a newer reunion, without asking. The endings are
   kept. README.md said that any such press only brings the tab up to date, which is true of moves.
4. **"Her last" can warn of a loss that won't happen.** Welcome Gus with all of Ruth's parts but the
   one who took the boat, and on Thursday night ask for the one who drove. The boat ends "from Ruth,
   her last", but choosing it leaves Ruth with 1 part. README.md gives this as a choice.
5. **A rollback can turn the Felix of 1968 away for good, without a word.** Welcome him as in the
   ticket's case 3, sleep, and load the previous release (e57388b). He is struck out, and after one
   move there he stays so in this release. A tab that merely still had the old release open did no
   harm.
6. **A damaged save loses the endings.** With `"reading":"as_1969"`, the page says so and starts
   afresh. With `endings` misspelled, they go with no notice. The browser keeps the old text both
   times, but the page has no way to bring it back.
7. **Of two gifts made in two tabs at the same instant, only one is kept** (30 tries of 30). The
   tabs then agree. README.md names this gap, and one person is unlikely to meet it.

## 2027-01-09, a second look, where the first didn't go (9ce20e6)

**One bug, in the layout.** I found no broken rule and no lost save.

### What I tried

All of it was on the built page, in Chromium. I didn't repeat the random weeks.

- Every part with every stranger who could hold it, in both of Felix's years. I read all 146
  tellings and looked at 144 of their snapshots. I also looked at a crowded photograph and a full
  table, and read reunions that were chosen to make their scenes clash.
- Font sizes of 20, 24 and 32 in the browser's settings, forced colours, and the bar with five
  people in its news, in ten sizes of window that include phones on their sides.
- Enter held down on six buttons, double clicks on the two at the top, quick taps, and each of
  Monday's gifts from the cards by mouse.
- A slow script, Back after another tab had moved on, and a save cleared from another tab. Storage
  that was blocked, and storage that filled, emptied and filled again. An unsaved week survived a
  frozen tab and Back.

### Bug

1. **With a large font, the answer bar covers the game.** In Chromium's settings, set the font size
   to 32, which is twice the usual, and leave the zoom at 100%. In a window 1024 by 700, start a new
   week and press Go to bed.
   - **It should** show the photograph, the diary and the album, so that Felix can be given parts.
     README.md says that the bars never cover the album's focused button, though it tests that only
     in seven shapes of window. The page works in 512 by 350 with the usual font, which is the same
     room for text of that size.
   - **It shows** only the bar, which is 700 pixels tall, with about a word of its hint to a line.
     No scrolling uncovers any of the 23 "Give to Felix" buttons, or the year's button. "Welcome
     Felix" runs off the right edge, and all that a mouse can do is turn him away.
   - At 1280 by 720, give Felix the one who wasn't picked, lit the fuse, signed the forms and wore
     the tea cosy. The bar grows to 540 pixels, and leaves 27 for the album under its tabs. Tab
     then visits 17 of the album's buttons, and each is wholly behind the bar.
   - It's milder at size 24. With the same four gifts at 960 by 900, the bar is 432 pixels tall, and
     the year's button can't be scrolled clear of it. At size 20 every button could be reached.

### For the owner to decide

1. **Some of the writing is at odds with itself.** README.md says that it's only checked by eye.
   - Welcome only Felix, as the one who wasn't picked, found the comet and shaved Dad. On Sunday he
     "waited to be shown where to sit, and was still waiting at the cheese. And yet he sat by Dad's
     old chair".
   - Make him the one who bowled, found the comet and walked out. The album says that Mum has his
     coat and harmonica in a drawer, and he comes with both. Gus does the same with his watch.
   - Give Felix the one who lit the fuse. Danny still walks out in 1992 because "Dad said one thing
     too many about the shed", though the album no longer blames him for it.
   - Welcome Felix as the one who broke the window, cooked and signed the forms. Welcome Otto as the
     baby, and the one who was carried home, was left behind, ran for help, wasn't woken, walked out
     and kept a spoonful. The last words put the burden "down at the end of the table", where the
     picture has Ruth and Kit, who are both free of it.
2. **On the cards, clicking again gives a second part, where the album takes the first back.** On
   Monday, give Felix the one who drove from Ruth's card. A second later, click again without moving
   the mouse. The rows have closed up, so he has the one who cooked as well. "Back to Ruth" is on
   his own card, about two screens down.
3. **On a phone, the notice that nothing can be saved covers both answers.** Block site data, and go
   to bed at 375 by 667. A tap on "Turn him away" does nothing until the notice is dismissed.
4. **In a wide, short window, a morning can open with the photograph's faces out of view.** At 932
   by 430, make a call on Tuesday night and go to bed. The diary tells of Gus, but the photograph
   shows only its lowest third until you scroll that column back.
5. **Forced colours hide the dots in the row of years,** which "How it works" tells you to go by.
   The parts' own buttons and reasons still show.
