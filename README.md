# Where the Match Turned

This page settles a cribbage league's weekly argument about who threw away a game. The secretary
enters each deal's points, and the page draws the winning chances as one long trace. Readers zoom
from the seasons to a single deal, to see where a game swung, and whether the play, a hand or the
crib did it. The page keeps the league's tables too, and has no server.

## Starting it

Run `stet run --watch`, and open http://127.0.0.1:8080. The page opens on a made-up league. To put
it on the web, run `stet release`, which writes the site to site/dist. Stet's pages are
experimental, and this one has been tried only in Chromium.

## Entering a game, and reading where it turned

1. Choose *Start your own league*, give it a name, and choose *Start*.
2. Choose *Enter a game*. Type Fleece and Crown as the sides, and Ann and Bob as their players.
3. Leave Fleece as the first dealer, and change *Target* to 31.
4. Type these points for deal 1, and choose *Save game*.

| Non-dealer's play | Dealer's play | Non-dealer's hand | Dealer's hand | Crib |
|-|-|-|-|-|
| 2 | 3 | 4 | 20 | 8 |

Fleece win 31–6, and the page opens that game. The line is Fleece's chance of winning, which goes
from 53.7% to 100.0%. A **swing** is a change in that chance, and the dot marks where the game
turned. *How it went* says:

> Ann was down to 52.3%, at 3–2 in deal 1. It turned on Ann’s hand of 20 in deal 1, a swing of 34.9
> to Ann. The loser’s costliest count was Bob’s hand of 4 in deal 1, which lost them 10.6.

*Between the cursors* totals Fleece's swings as −1.4 from the play, +45.5 from the hands and +2.2
from the crib, which is +46.3 in all. Drag the cursors **A** and **B** to total any other stretch.

Once there are more games, click the trace to open a match, then a game, and then a deal. The top is
a home win, or a win for the team that you *Follow*. *Edit scores* corrects or deletes a game.

The league is kept only in that browser, so download it from *League file*, as a backup and for
readers to open.

## What's proved, and what's only tested

These rules are **proved** for every game and league, in the files named.

*Counting and chances*

- Each deal is counted as the play, the non-dealer's hand, the dealer's hand and then the dealer's
  crib, and the deal alternates (game.stet).
- A game ends the instant someone reaches the target, and not before. No score passes it, and
  there's at most one winner. Points past the target change no score, nor any chance if the odds are
  the same (race.stet, story.stet).
- The scoring records hold exactly the counts that left their game short of its own target
  (records.stet).
- A finished game is 100% for its winner and 0% for its loser. No other position is, and the two
  sides' chances always add up to 100% (story.stet).
- A finished game's swings add up exactly to the change from the opening chance to 100%, and the
  loser loses just as much. The winner's points total the target, and the loser's less
  (account.stet).
- Between any two cursors, the total swing is the change of chance within each game, added up, and
  the total of points is how far the pegs moved. Each swing and each point goes to its own kind, and
  each swing to the player who made it. The fresh start of a game is never a swing (trace.stet).
- A won game or match turned on the count that did most for its winner, and was "won from" the
  winner's least chance. A tie goes to the earliest (story.stet, match_story.stet).
- A ranking of comebacks has each finished game that it was asked about once, with that game's own
  least chance, and the least first (trace.stet).

*Matches and tables*

- A match is the games with one season, date, home side and away side, in the order of entry. Each
  game is in one match, and only a sixteenth begins another (fixture.stet).
- A match has its season's number of games, or as many as are entered if that's more (trace.stet).
  It's won just if a side has more than half, drawn just if all have finished level, and otherwise
  open (match_story.stet).
- A match is 100% for a side from the count that wins it, and never before. No later game moves it.
  Its swings add up exactly to its whole change in chance, by game and by kind (match_story.stet).
- The teams' table has one line for each team in the season, with just its own wins, draws, losses
  and games for and against. Each finished game, and each match that's won or drawn, counts once for
  each side. It's in order of points and then game difference (standings.stet).
- The players' table has one line for each player that the season's games name, greatest match swing
  first. A player has just the points and hands that their side pegged in their games
  (standings.stet), and a side's hands never come to more than its score (race.stet).
- The average hand is right to the nearest tenth, with a half rounded up, and the best hand is the
  highest. A player has both unless they've had no hand (standings.stet).

*The league*

- The trace tells each game once. Following a team keeps just that team's games, with its side as
  the top (trace.stet).
- Each season's games are together and by date, however late they were entered. Seasons come as they
  began, and one night's matches in the order of their first games (league.stet).
- A correction replaces one game, and is added as a new game only if the original has gone. A delete
  takes out one game. Of identical games, it's the one that was chosen, or the last if another tab
  has left too few. Every other game stays, in its order (league.stet).
- The games in a match are accepted just if they're blank or from 1 to 15 (fixture.stet). Setting
  them changes no other season's, and nor does entering or deleting a game (league.stet). Setting
  them, or renaming the league, changes no game (saved.stet).
- Each change gets a higher revision number than the latest that the page knows of. If it knows of
  none, the number stays as it was (saved.stet).

*Entering and replacing*

- A single game is entered or corrected only from a sheet that was accepted (app.stet).
- An accepted sheet becomes a game with just the scores, date, target and first dealer that were
  typed, and with each name in its own place. A box takes every number that can be scored, and no
  other. No blank hides points, unless the game was already won (sheet.stet).
- If each side's play in one deal would take it to the target, a sheet is accepted only with an
  answer to who pegged out first, and the side that it names is the winner (race.stet, sheet.stet).
- If a file's headings are accepted, no two are one column, and each that isn't blank is either one
  of the page's columns or listed as ignored (league_file.stet).
- A league is replaced only after a yes, or if the page finds no games to lose. Undo, Redo and
  recovery from a crash don't ask (app.stet, league_menu.stet).
- Before entering, deleting, renaming or setting the games in a match, the page checks whether the
  saved league can be read. Before a download, it looks for the newest league (app.stet).

The proofs stop short of the screen and of the browser's storage. They hold whatever the estimate of
a chance is, so they don't show that it's a good one. They say nothing of a call that panics, and
those in app.stet rest on Stet's experimental model of a page.

These are **checked as it runs**. A saved league has real dates, counts from 0 to 60, targets from 1
to 361 and matches of 1 to 15 games, or it's reported as unreadable, though the sheet's other checks
aren't run on it again. The odds reach as far as a game's target, and a count that's asked for is
within its game.

The rest is **only tested**, including these:

- The chances, for games and for matches that aren't yet won, are compared with plain models, with a
  separate program and with games played out at random. Nothing checks them against real cribbage
  beyond the first dealer's slight edge.
- Tests cover a team's *Played* and *Points*, which side a player was on, their games and total
  match swing, and every other ordering of the tables.
- Page tests read back what's drawn and said, and where *Follow* or a click leaves the view. They
  check that the rules are handed the right games, season and cursors, and the right answer to who
  pegged out.
- Tests show that a good sheet is accepted, which names and headings are one, which spelling is
  kept, and that generated leagues read back from CSV.
- Saving, Undo, what the page finds in the store and which league a yes was for are tested with two
  tabs, a full store and a damaged league. The scripts in test/ kill a real Chromium, move an older
  page's league and have the browser refuse its files.

## What was decided

### Counting and chances

- **Only what was pegged counts,** since points past the target "never enter anyone's totals"
  (SPEC.md). A winning hand of 24 when 8 were needed is a hand of 8 in every total, in the average
  and for the best hand, and it's left out of the records. A hand after the finish isn't one that
  the player had.
- **The chances** are worked out exactly for a model in which each count to come is drawn from the
  league's records for that part of the deal, and a dealer always pegs at least one. All teams are
  alike, and the records cover every season, so a new game can shift old chances a little. Ten
  deals' worth of usual six-card scoring, in round figures, steadies a new league.
- **Chances are whole tenths of a percent,** so the figures shown add up exactly. A game that's
  unfinished, or a match that isn't won, stays from 0.1% to 99.9%.
- **The match chance** takes a draw as half a win, and games as independent and in order. Earlier
  ones stand at their last chance, the current one at its chance then, later ones at their opening
  chance, and any that isn't entered at 50%. It's worked out exactly from the tenths shown, and a
  half is rounded towards the home side. A match swing is a change in it.

### Reading the trace

- **To move,** drag. To zoom, pinch or use Ctrl + scroll. With the trace in focus, the arrows, `+`,
  `-` and `0` do the same. To see a night's matches, choose it under *Night*, or click or tap
  anywhere on its date.
- **The level decides what's drawn.** *Match* draws the match chance, and *Game* and *Deal* the
  game's. *League* and *Season* draw each game if the trace has up to 40, and otherwise each match.
  Where matches are too narrow for lines, each night is a pile of tiles, with the top side's wins
  above the middle, and a click opens that night.
- **A line** goes through the dot where it turned, however far off it is. The dates all have their
  year if there's room for that, and otherwise none has.
- **A game is titled** like "game 2 of 5". If it's the whole of its match it has no number, and a
  click goes straight to it.
- **The cursors** total game swings at every level, by kind and by team. They keep to the edges of
  the view until one is moved, and then stay put through any zoom. The arrows move one by a count,
  and Page Up and Page Down by a game.
- **A change of *Follow*,** to a team or to the whole league, leaves *League* as *League*. It keeps
  a match, game or deal if the team played in that game. Otherwise, and always at *Season*, it shows
  the whole of the tables' season, or *League* if the team missed it. If it can keep either the game
  or the tables' season, but not both, it keeps the season.
- **The list of comebacks** has one season's while just that one is in view, at any level, and
  otherwise every season's.
- **Players are named** in *How it went*, at *Match* and in their table. Everything else goes by
  teams.

### The tables

- **Both tables cover the latest season in view,** whoever is followed. That's the last one on the
  trace, even if it only shows because a game has been dragged or zoomed.
- **A win is 2 points and a draw 1.** An open match adds only its finished games, and games after a
  match is won still count as games. Level teams and players go by name.
- **A player's points** are their play, hands and cribs in that season. A crib isn't a hand. A hand
  of 0 is one, and a blank isn't. A player who has had no hand shows "–" for the average and the
  best. Unfinished games count as far as they go, for match swings too, and a side with no player
  adds to nobody.
- **A click on a heading** orders the players by match swing, points, average hand or best hand,
  always greatest first and across all the pages. Those who show the same figure stay in order of
  match swing, and "–" comes last. The order outlasts a change of season, but isn't saved.
- **Where the table is narrow,** a player's name and team go on a line above their six figures.

### Entering games

- **Enter moves to the next box,** from *Home side* to *Target* and on along the deals, and doesn't
  save. At the top of the sheet it selects what the next box holds, and takes a suggested name only
  if the arrows have moved to it. Shift + Tab also stops at the × that removes a deal.
- **For a match's next game,** *Save and enter next* opens an empty sheet with the same sides, date,
  season and target.
- **A side has one hand in a deal,** as in singles, so scores that five cards can't make are
  refused: 19, 25 to 27, and over 29. A play is at most 60, and a target is from 1 to 361. A game
  may be saved unfinished, and may name a player for either side.
- **The play is entered as two totals,** with his heels in the dealer's, and the non-dealer's is
  counted first. When a game ends in a play in which both pegged, an optional box says that the
  dealer was first.
- **If both sides could peg out,** the sheet asks who did, and names no winner until it's told. A
  tick in that box isn't an answer, and an answer lapses if the dealer is changed. *Edit scores*
  shows a saved game's winner as its answer.
- **A year is typed in four figures,** so 26 isn't taken for 2026. The sheet asks for the date, and
  keeps what was typed until it's mended.
- **The games in a match** are set under *League file*, for any season that has a game. Its
  spellings share the number, which is remembered, though not downloaded, if the season's games are
  all deleted.

### Names

- **Names that differ only in case, spacing or the style of a mark** are one team, season or player,
  in the spelling that the league had first. Any run of spaces, tabs or no-break spaces is one
  space. The apostrophes ' ‘ ’ are alike, and so are the dashes - – —. But "RedLion" isn't "Red
  Lion", and "Kings Arms" isn't "King's Arms".
- **A player belongs to one team,** so Fleece's Dave isn't Crown's.
- **To join a team that's already split,** download the league and open that file. A file's game
  between two such spellings, as in King's Arms v King’s Arms, keeps both, so that an old backup
  still opens. The sheet refuses that game until one side is renamed.

### CSV files

- **A file has a row for each deal,** and a download shows the layout. One bad row refuses the whole
  file, and the page says where it is. Dates with slashes are read day first, so 03/11/2026 is 3
  November.
- **`home_player`, `away_player` and `match_games`** may be missing or blank, and need be given only
  once in a game's or a season's rows. A bad number refuses the file, as do two numbers for one
  season or two players for one side of a game.
- **`pegged_first`** says who pegged out first. If both could have and it's blank, as in an old
  backup, the non-dealer wins. A notice counts those games and names the first five, until it's
  dismissed.
- **Headings** that differ only in case, in spacing, or in spaces for underscores are one column,
  and a file that has any column twice is refused. Other columns are ignored, and once the file has
  opened, a notice names each that has a heading until it's dismissed. A download's headings are in
  lower case, with underscores.

### Keeping the league safe

- **Undo** goes back up to 30 changes, until the page is closed or another tab changes the league.
  It doesn't ask, even before it takes back a whole league, and Redo brings that back only until the
  next change.
- **A yes to replacing a league** is for that league as it was. If another tab changes it meanwhile,
  the page asks again. A saved league that can't be read is also written over only after a yes.
- **A change that can't be saved** stays on the page, which warns of it, asks before it's left, and
  tries again with the next change. If another tab saves meanwhile, that tab's league stands, and
  this one's can only be downloaded.
- **If two tabs correct the same game,** both versions are kept, and the second tab is told. The
  game counts twice until one is deleted.

## Known limits

- Chromium has room for about 5,000 games to 121, or a few hundred fewer if they name players.
- Two tabs that save within a few milliseconds may lose one of the changes.
- A tab that still has an older page open drops the players and the games in a match if it saves, so
  reload any such tab.
- In the boxes for points, Shift + Enter saves the game.
- In those boxes, Enter doesn't select what the next box holds, so a 7 typed onto a 1 makes 17.
- A double click on a deal's × can remove two deals, and the sheet has no undo.
- Leaving a changed *Target* can add a blank deal, so a click straight on *Save game* may miss.
- When the non-dealer pegs out, the loser's last play is left out of their points unless the
  optional box is ticked, and a file's blank `pegged_first` brings no notice of that. If both could
  peg out, none of it counts.
- A game that's entered late goes last in its match and can't be moved, which changes the players'
  match swings.
- A cup that began midway through a season is later than it, so the page opens on the cup's tables.
- The sheet takes any year from 1000 to 9999, and a file even takes 0026. One wrong year can make
  two seasons change places without a word, so that the page opens on the older one's tables.
- A file with two names under `league` opens as one league, under the first, without a word. Games
  with the same season, date and sides then join one match.
- A pasted name with an invisible character, such as U+200E or U+200B, is another team or player
  that looks the same.
- In *Every game*, a search for "20 Oct 2026" also finds other nights, so search for "2026-10-20". A
  search for "game 2 of 4" finds nothing.

## How the league is stored

- **The league is kept in a file** in the browser's IndexedDB, and a game is called saved or deleted
  only once that's on disk. Tabs share a working copy in localStorage, whose 5 MB is the limit on
  games.
- **The file replaces a working copy that's behind it,** going by their revision numbers. After a
  crash, that takes a moment as the page opens, and any change or download waits for it.
- **A league that an older page saved** moves to the file as the page opens. If the file can't be
  read or stored, the page says so, and carries on with the working copy. Should the file then turn
  out to have later games, it wins. It also wins over a game that's entered in an older page after
  the move, but only in a league of over about 2,500 games.
- **A text that can't be read** is kept as `league.unread` when it's written over, though the page
  doesn't offer it. The same is done with a damaged working copy, unasked, if the file has a later
  league.

## The code

`stet prove` proves the claims, and `stet test` runs the tests, which need Chromium. `stet test
--scripts` also runs the scripts in test/, which need Python. Everything else is in site/src.

| Part | Files |
|-|-|
| Rules for games | game, race, records, odds, story, account, trace, league |
| Rules for matches | fixture, prospects, match_story, standings |
| Entering games | sheet, names (which spelling is kept), league_file (CSV), sample |
| Where the reader is | frame, sight, nights, bookmark (the rule for *Follow*) |
| Geometry and words | scale (what the trace draws), plot, room, words, report |
| State | saved, books and keeper (the league), reading (the view), cursors |
| Views | app, and the rest |
| What the tests share | examples.tests (games), pages.tests (steps on the page), paths.tests (SVG paths) |

Keep the spec functions and the plain models (model.tests, match_model.tests and each `by_hand`)
apart from the code that they check.

The page uses Stet's look, data_table, gestures, undo, uploads, icons, zoomable's buttons, and the
dialog, toasts, tabs, menus, tooltips and combobox widgets. It leaves these parts:

- **zoomable's frame** magnifies a picture both ways. The trace zooms only along time, and is
  redrawn with more detail.
- **range_slider** keeps both thumbs on one fixed scale. The cursors stand on an axis that zooms,
  and may be out of view.
- **data_table's grid** opens one cell at a time, and keeps only valid edits. The scoresheet is a
  form, so that a phone shows its number pad and the score follows each key.
- **data_table's cards** would give each player eight lines on a phone, with no columns to compare.
- **shortcuts** is for keys that work across a page, and these belong to whatever has the focus.
