# Reviews

## 9 January 2027, at afb365a

One small bug. No wrong figure, lost game or panic was seen.

### What was tried

All of it was on the built page, in Chromium.

- 25 random leagues of up to 90 games, with targets from 1 to 361, unfinished games and plays in which
  both could peg out. The teams' table, and the players' games, points and hands, matched a separate
  model. All four orders held across the pages, and each league read back from its download.
- 2,400 random clicks, keys and choices, on the sample and on odd little leagues.
- Dots and dates at every level, and long names on a phone.
- Files cut short or doubled, odd names and dates, and a file of 4,500 games, which opens in 3 seconds.
- A double click on *Delete game*, two tabs correcting one game, a file too large for the store, Undo
  of a replaced league, a cleared localStorage and a killed browser.

### Bug: a click on a date can open another night

- **Input.** Open the sample in a window 375 pixels wide, at *League*. Under the trace, click the
  "Dec" of "10 Dec".
- **Right answer.** The night of 10 Dec 2024. README.md and the page both say to click a night's date to
  see its matches.
- **What it did.** It opened 7 Oct 2025, in the next season. Of 37 clicks, a pixel apart across that
  date, 6 opened 10 Dec and the rest opened five other nights. The other four dates also open other
  nights. It happens at 1,000 pixels too, where a click near the end of "29 Oct" opens 5 Nov. A click
  on the very middle of a date was always right.

### For the owner to decide

Each of these was seen. README.md gives the first five as decisions or as its open question.

1. **A winning hand counts only for what was needed.** A 24 when 7 were needed is a hand of 7, so it
   lowers the average and can lose the prize for the best hand.
2. **A loser's last play can go missing from Points.** In a game to 31, enter 2, 3, 4, 20, 6 and then
   5, 4, with the home side dealing first. The loser has 6 points and not 10, unless the optional box
   says that the dealer pegged first. A file that leaves `pegged_first` blank gets no notice of this. If
   both could peg out, none of the loser's last play counts, whatever the answer.
3. **A short cup hides the league's tables.** With Winter games on 3 November and 5 January, and one Cup
   game on 10 November, the page opens on the Cup's tables.
4. **Undo can lose a whole league without asking.** Open a file, press Undo, and make any change, even a
   renaming to the same name. Redo no longer brings that league back.
5. **Two tabs that correct one game leave it counted twice,** in both tables, until one is deleted. The
   second tab is told.
6. **A misspelled optional column is ignored without a word.** With `Match_games` for `match_games`, a
   match that's 1–0 of 5 is given as won, for 2 points. `Home_player` drops the players.
7. **A file with two names under `league` opens as one league,** without a word, and games with the same
   season, date and sides join one match.

## 9 January 2027, a second look, at e4db0bd

Two small bugs, both on the sheet. No wrong figure, lost game or panic was seen. The code hasn't changed
since the review above, so its bug is still open.

### What was tried

All of it was on the built page, in Chromium, and mostly where the review above didn't look.

- The chances, in 14 random leagues with mixed targets, unfinished games and matches of up to 15 games
  entered in among each other. 168 cursor totals and 87 matches agreed with a separate model to the
  tenth, for the home sides and for a followed team.
- The sheet, a key at a time: fast typing on a slow processor, short screens, bad dates, Escape again and
  again, names that begin alike, and changing the dealer after saying who pegged out first.
- Touch at 375 pixels: pinching from the league to a deal and back, taps, swipes and dragging a cursor.
- A second, slow tab left open while the first saves, undoes and redoes, with up to 2,500 games. The Back
  button after another tab's change, blocked storage, and Undo's limit of 30.
- The search and filter of *Every game*, and a table's later page as its season changes.
- Files as spreadsheets save them, and one of 4,000 games and 200 teams, which opens in 7 seconds.

### Bug 1: a short year brings a false warning that work may not be saved

- **Input.** In the sample, choose *Edit scores*. Type a date with its year as 26, and click *Save and
  enter next*. Then type the date in full, and save.
- **Right answer.** The sheet asks for the date and keeps what was typed, as it does for *Save game*.
  Once the game is saved, nothing says that it may not be.
- **What it did.** It asked for the date, but emptied the box, day and month too. A banner said "This
  page has changed, and your text may not have been saved. You had typed: “0026-10-27”". At 1,366 by 700
  pixels, that covered *Cancel* and *Save and enter next*. It was still there after the page had called
  the game saved, and stayed until it was dismissed. *Cancel* and then *Keep typing* also empties the box
  and brings the banner.

### Bug 2: Enter doesn't move on from the boxes at the top of the sheet

- **Input.** Choose *Start your own league*, and then *Enter a game*. Type Fleece, Crown, Ann and Bob,
  with Enter after each.
- **Right answer.** Each name is in its own box. README.md gives just those steps, and then says "Enter
  moves to the next box".
- **What it did.** *Home side* has "FleeceCrownAnnBob", and the other three are empty. Enter doesn't move
  on from *Date*, *Season* or *Target* either. It does in the boxes for points.

### For the owner to decide

Each of these was seen.

1. **A game that's missed, and entered later, changes who gets the credit.** It goes last in its match,
   and can't be moved. With the ticket's games H, A and H, their home players have match swings of +22.4,
   −24.8 and +45.1. Enter A last, and the same players have +22.4, 0.0 and +20.3.
2. **One wrong year can hide the current tables.** With last season begun on 4 Nov 2025, date one of this
   season's games 3 Nov 2025. Without a word, the seasons change places, and the page opens on last
   season's tables. The sheet also takes the years 1026 and 2062, and a file takes 0026.
3. **Following a team usually leaves the season in view.** In the sample, choose the first night and then
   *Season*. Follow Black Bull or Woolpack, and 2024–25 stays. Follow any of the other four, who all
   played in it, and the view goes to *League* and both tables to 2026–27.
4. **A search of *Every game* for a date, as it's shown, finds other nights.** In the sample, "20 Oct
   2026" finds 48 games, where "2026-10-20" finds that night's 12. "game 2 of 4", which is in the same
   column, finds none.
5. **A double click on a deal's × removes two deals,** and the sheet has no undo. *Cancel* gets a saved
   game's deals back, but a new game's have to be typed again.
6. **A pasted name with an invisible character is another team or player.** In a file, "Fleece" with and
   without U+200E after it has two lines in the table that look the same. So has "Ann" with U+200B.
