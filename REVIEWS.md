# Reviews

## 9 January 2027, at afb365a

One small bug. No wrong figure, lost game or panic was seen.

### What was tried

All of it was on the built page, in Chromium.

- 25 random leagues of up to 90 games, with targets from 1 to 361, unfinished games and plays in which
  both could peg out. The teams' table, and the players' games, points and hands, matched a separate
  model. All four orders held across the pages, and each league read back from its download.
- 2,400 random clicks, keys and choices, on the sample and on odd little leagues.
- Dots and dates at every level, and long names on a phone.
- Files cut short or doubled, odd names and dates, and a file of 4,500 games, which opens in 3 seconds.
- A double click on *Delete game*, two tabs correcting one game, a file too large for the store, Undo
  of a replaced league, a cleared localStorage and a killed browser.

### Bug: a click on a date can open another night

- **Input.** Open the sample in a window 375 pixels wide, at *League*. Under the trace, click the
  "Dec" of "10 Dec".
- **Right answer.** The night of 10 Dec 2024. README.md and the page both say to click a night's date to
  see its matches.
- **What it did.** It opened 7 Oct 2025, in the next season. Of 37 clicks, a pixel apart across that
  date, 6 opened 10 Dec and the rest opened five other nights. The other four dates also open other
  nights. It happens at 1,000 pixels too, where a click near the end of "29 Oct" opens 5 Nov. A click
  on the very middle of a date was always right.

### For the owner to decide

Each of these was seen. README.md gives the first five as decisions or as its open question.

1. **A winning hand counts only for what was needed.** A 24 when 7 were needed is a hand of 7, so it
   lowers the average and can lose the prize for the best hand.
2. **A loser's last play can go missing from Points.** In a game to 31, enter 2, 3, 4, 20, 6 and then
   5, 4, with the home side dealing first. The loser has 6 points and not 10, unless the optional box
   says that the dealer pegged first. A file that leaves `pegged_first` blank gets no notice of this. If
   both could peg out, none of the loser's last play counts, whatever the answer.
3. **A short cup hides the league's tables.** With Winter games on 3 November and 5 January, and one Cup
   game on 10 November, the page opens on the Cup's tables.
4. **Undo can lose a whole league without asking.** Open a file, press Undo, and make any change, even a
   renaming to the same name. Redo no longer brings that league back.
5. **Two tabs that correct one game leave it counted twice,** in both tables, until one is deleted. The
   second tab is told.
6. **A misspelled optional column is ignored without a word.** With `Match_games` for `match_games`, a
   match that's 1–0 of 5 is given as won, for 2 points. `Home_player` drops the players.
7. **A file with two names under `league` opens as one league,** without a word, and games with the same
   season, date and sides join one match.
