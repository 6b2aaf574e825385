# Reviews

## 8 January 2027, at e40feac

I drove the built page in Chromium, with its clock set. Unless it says otherwise, each case starts
at 18:00 on 1 March 2027 at Kōchi, with the usual settings and an empty notebook.

### Bugs

**1. After a change of settings in mid-morning, "mark what was suggested" marks the wrong patch for
a turn that hadn't begun, even a recheck's.**

- **Input:** leave the page open. At 04:27, change "Sun below horizon" from 15 to 14, and then choose
  16h +20° to recheck. The order says "04:30 16h +20° Recheck", also after a reload. At 05:40, log
  04:30 to 04:40 on 2 March at magnitude 12, press "mark what was suggested", and save.
- **Right answer:** 16h +20° is marked. The page showed it for those ten minutes, from before they
  began. The ticket says that a recheck is like any stop for this button, and README.md says that the
  button marks each turn that the session touches.
- **What it did:** it marked only 18h 0°, with no warning. Once that's saved, 18h 0° is "Unseen for
  1 day", and the patch that was swept has "No deep sweep yet".
- **It needs no recheck:** with 3 patches of 30 minutes, change at 04:27 to 9 of 10 minutes. The order
  says "04:35 19h +20°", but 04:35 to 04:45 marks only 19h +10°.

**2. After logging a session while looking ahead, that button marks a patch from the order as it was
before the session.**

- **Input:** press "Morning after". Log 19h +30° from 04:00 to 05:00 on 1 March at magnitude 12, and
  leave the page. Open it at 03:55 on 2 March, and keep it open. The first stop is "03:55 18h +20°",
  and 19h +30° is nowhere in the order. At 05:40, log 03:55 to 05:25, and press "mark what was
  suggested".
- **Right answer:** the nine patches that the page showed all through the session. README.md says
  that the button "marks what you were told to sweep".
- **What it did:** it marked 19h +30° in place of 18h +20°, with no warning. The other eight were right.

### For the owner to decide

README.md allows each of these. I saw each, and it could hurt.

- **A change of settings can move a recheck into the past, with no warning.** Choose 16h +20°, which
  gets 03:55. At 03:50, ask for 12 patches. The recheck is now at 03:25, and choosing it again is
  refused as "already begun". Clearing it first gets 03:55 back. Should it keep to the turns to come?
- **Replacing a recheck in mid-morning undoes a trade that's half done.** Choose 19h +10°, which sends
  19h +30° to 04:45. At 04:30, choose 16h +20°. You're sent to 19h +10° again at 04:45, and never to
  19h +30°, which is now listed at 03:55. Choosing 19h +30° at 04:30 instead is refused, though its
  turn on the page is still to come.
- **Turns that were over before they were shown count as suggested.** At 05:20, ask for 24 patches.
  "Mark what was suggested" for 03:00 to 03:55 then marks six that you weren't told of at the time.
- **A restore doesn't say that it left out the backup's settings.** If you've once pressed "Save
  settings" in a new browser, even with nothing changed, your obstacles aren't restored.
- **A stray click in a second tab costs the kept form.** Fill in a form in one tab. In another that
  was open already, click a patch and press "Discard". The first form is no longer kept, and doesn't
  say so. The browser still asks before a reload, but the form doesn't come back.
- **The repeated hour adds time without a warning.** In Paris, a session from the second 02:30 to
  05:00 on 31 October 2027 counts as 3 h 30 min, and not 2 h 30 min. Japan isn't affected.

### Tried, with no bug found

- **The order:** 1,038 stops, with 168 choices of a recheck, on 12 mornings with each of seven settings,
  from 35°S to 78°N and with up to 36 obstacles. By a separate calculation, each was up, clear and
  dark at its start, middle and end. No patch came twice.
- **The emerging lists:** every morning of a year, with four settings. Each patch was announced for
  14 mornings and then new for 14, under one date.
- **A recheck:** by keys, mouse and finger, at seven window sizes, in two tabs, over the sample, too
  late, and across a reload and dawn. Pointing at the chart found the right patch at each size.
- **Backups:** 15,000 overlapping sessions were restored in 2 seconds, totaled to the minute, and
  backed up again unchanged. Also a file twice, cut short, or with a byte order mark, and taking a
  backup's version and then getting the first one back.
- **Forms:** odd magnitudes in three languages, odd settings and zones, both poles, one form in two
  tabs, full storage, several Undos, and double clicks on Save, Delete and "Take the backup's".

I had no real phone and no other browser, and didn't check the stars or the Moon.

## 8 January 2027, a second review, at d0087e9

The code is the same, so both bugs above still stand. I looked where that review didn't, again in
Chromium with its clock set, and from the same start.

### Bug

**3. After a refused choice, a recheck can drop out of the order without the page saying so.**

- **Input:** choose 17h −20° to recheck, which gets 03:55. Choose 12h −70°, which is refused, so
  17h −20° stays. Then change "Horizon height" from 5 to 35.
- **Right answer:** "No turn is left for 17h −20°", as the page says if the refused choice is left
  out. README.md says of a recheck: "If it no longer fits, the page says so."
- **What it did:** 17h −20° left the order, but the only warning was the old one, "No turn is left
  for 12h −70°". Under it, "17h −20°, near Sabik" was still shown as chosen. It was the same at 03:55,
  and the right warning came only with a reload. So the second look could be missed.
- **An obstacle does it too:** choose 16h +20° and then 12h −70°, and add one from 90° to 200°, 80° high.

### For the owner to decide

Neither SPEC.md nor README.md rules these out. I saw each, and it could hurt.

- **Typing a town's name doesn't move the site.** Type "Sapporo", which the list then offers, and
  press Enter. The site is saved as "Sapporo", with Kōchi's latitude and longitude. The order runs to
  05:25, when the Sun at Sapporo is only 9° down. In "Patch to recheck", Enter does pick the match.
- **A session can be saved a day early, with no warning.** At 03:40 on 2 March, before the first turn,
  mark a patch and type 02:00 to 03:30. The date that's filled in is 1 March. Also, a form that a
  stray click opened in the evening comes back after the next dawn with the old date and times.
- **Suggested marks don't follow the times.** At 05:40, press "mark what was suggested", which is
  above the times, and then change "To" to 04:25. All nine stay marked, for a deep sweep of three turns.
- **A click beside the settings dialog throws away all that was typed,** such as a list of obstacles.
  So does Escape. Neither asks first.
- **Hours of daylight count as searching.** 04:00 to 17:00, a slip of PM for AM, gives "13 h 00 min.
  This counts as a deep sweep", with no warning.
- **A smudge's own declination can pick a far-off patch.** "16h +5" and Enter rechecks 16h +50°, and
  not 16h 0°, which holds +5°. "16h 30m +25" and the full-width "１６ｈ ＋２０" find nothing.

### Tried, with no bug found

- **The Moon, dawn and where to point:** every morning of 2027, at Kōchi and Adelaide, against a
  separate calculation. The phase was within 1%, the Sun's depth at dawn within 0.25°, and one stop's
  direction each morning within its rounding. "Up" or "down" was always right.
- **Forty mornings in a row,** each logged by "mark what was suggested", with rechecks, haze and
  reloads. The marks, ages, hours and share of sky all agreed with my own count.
- **The pictures:** 9,926 points of the chart's shading, under 30 random skylines from 60°S to 60°N.
  No stop was drawn behind a hill or an obstacle in the view from the site.
- **Losing the browser:** killing it just after ticking haze or saving, a frozen tab, and coming Back
  to a page after another tab's changes. Also blocked storage, and storage cleared under an open page.
- **The logbook and the form:** search, sorting, deleting the last page's only row, years from 1 to
  275760, Japanese input, dragging off the chart, and marking by finger on a turned chart.
- **Size:** with 12,000 sessions of 60 patches (18 MB), a restore took 3 seconds, opening the page 1,
  and a save 0.4. With 36 obstacles and 24 turns, the next morning took 0.2.

I had no real phone and no other browser. I read through the stars, but had no catalog to check them by.
