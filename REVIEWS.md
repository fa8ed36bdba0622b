# Reviews

## 2027-01-09, after "The smudged year" (3156ca2)

**No bug found.** There are some things for the owner to decide, below.

### What I tried

All of it was on the built page, in Chromium.

- 116 random weeks, with 568 calls and 175 changes of Felix's year, and with gifts, answers and
  calls taken back. After each move I compared the page with a model written apart from the code:
  holders, ages, buttons, choices and "her last", news, room, manners, seats and endings. It always
  agreed, after a reload and in a second tab too. Those weeks reached two endings, and I opened the
  other four from saves.
- The year's button by mouse and touch, and by keyboard in 24 sizes of window, with and without
  parts on trial. Giving from the cards by keyboard. The choices on a desk, and on a phone in dark
  mode.
- Two tabs pressing at once, an out-of-date tab, a tab still running the previous release, a
  rollback, and full storage.
- Saves that were empty, misspelled, deeply nested or 60,000 gifts long, and one with a call to Vera.

### For the owner to decide

1. **Looking at the other year costs Felix parts.** Give him the one who broke the window, left the
   gate open and drove. Read it as 1968, and then as 1963. "Felix has 3 parts" has become "Felix
   needs 2 more", and nothing says which two went. README.md and the diary both warn of it, but the
   ticket's "Press again, and the morning is as it began" doesn't hold with such parts on trial.
2. **A second click on the year's button often does nothing,** though the ticket says "as often as I
   like". The keyboard always worked.
   - At 1280 by 800, click the middle of "Read it as 1968", wait a second, and click again without
     moving the mouse. The diary is a line shorter, so the button has moved up 24 pixels. The click
     misses it, the year stays 1968, and the button loses the focus. This depends on the width and
     the font: it also moves at 1280 by 720, 1100 by 700 and 540 by 720, and not at 1440 by 900.
   - Where it stays put, quick clicks count as one long double click. Six of them, 0.3 s apart,
     changed the year once.
3. **Start over in an out-of-date tab erases a week that the tab never showed.** With the tab frozen
   on Monday and the save on Friday, it asks as usual, still showing Monday, and then Friday's week
   is gone. Live the week again does the same to a newer reunion, without asking. The endings are
   kept. README.md said that any such press only brings the tab up to date, which is true of moves.
4. **"Her last" can warn of a loss that won't happen.** Welcome Gus with all of Ruth's parts but the
   one who took the boat, and on Thursday night ask for the one who drove. The boat ends "from Ruth,
   her last", but choosing it leaves Ruth with 1 part. README.md gives this as a choice.
5. **A rollback can turn the Felix of 1968 away for good, without a word.** Welcome him as in the
   ticket's case 3, sleep, and load the previous release (e57388b). He is struck out, and after one
   move there he stays so in this release. A tab that merely still had the old release open did no
   harm.
6. **A damaged save loses the endings.** With `"reading":"as_1969"`, the page says so and starts
   afresh. With `endings` misspelled, they go with no notice. The browser keeps the old text both
   times, but the page has no way to bring it back.
7. **Of two gifts made in two tabs at the same instant, only one is kept** (30 tries of 30). The
   tabs then agree. README.md names this gap, and one person is unlikely to meet it.
