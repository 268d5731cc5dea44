# Where the Match Turned

A cribbage league's seasons as one long trace of winning chances. Zoom from the seasons to a single
deal, and see where each match and each game swung, and whether the play, a hand or the crib did it.
It keeps the league's tables too. It's one web page with no server, and opens on a made-up league.

It's written in Stet, whose pages are experimental. It has been tried only in Chromium.

    stet run --watch    # serves it at http://127.0.0.1:8080
    stet test           # the page tests need Chromium
    stet test --scripts # also kills a real Chromium, and needs Python
    stet prove
    stet release        # writes the site to site/dist

## Using it

**Readers** click the trace to open a match, then a game, and then a deal. Drag to move, and pinch or
Ctrl + scroll to zoom. With the trace in focus, the arrows, `+`, `-` and `0` do the same. The top is
a home win, or a win for the team that you *Follow*. To find a night and its matches, choose it under
*Night*, or click or tap anywhere on its date on the trace.

At *Match*, *Game* or *Deal*, a change of *Follow* keeps the view if the team played in that game.
Otherwise, and always at *Season*, it shows the whole of the season that the tables were covering, and
goes to *League* only if the team didn't play in that season. Going back to the whole league works the
same way, and *League* stays *League*. So below *League*, following a team never changes the tables'
season, if the team played in it.

*Match* draws the match chance, and *Game* and *Deal* the game's. *League* and *Season* draw each game
if the trace has up to 40, and otherwise each match. Where matches are too narrow for lines, each night
is a pile of tiles, with the top side's wins above the middle, and a click opens that night. However
far off a line is, it goes through the dot where it turned. The dates under the trace all have their
year if there's room for that, and otherwise none has.

Drag the cursors **A** and **B** to total the swings between any two moments, by kind and by team.
They keep to the edges of the view until one is moved, and then stay put through any zoom. The arrows
move a cursor by a count, and Page Up and Page Down by a game.

**The secretary** chooses *Start your own league*, and then *Enter a game*. Enter moves to the next box,
from *Home side* through to *Target* and on along the deals, and doesn't save. It takes a suggested name
only if the arrows have moved to it. At the top of the sheet it selects what the next box holds, as Tab
does. Shift + Tab also stops at the × that removes a deal. *Save and enter next* opens an empty sheet
with the same sides, date, season and target. *Games in a match* is under *League file*. *Edit scores*
corrects or deletes a game, and *Undo* goes back up to 30 changes, until the page is closed or another
tab changes the league. The league is kept only in that browser, so use *League file* to download it as
CSV, both as a backup and for readers to open. Chromium has room for about 5,000 games to 121, or a few
hundred fewer if they name players.

## Matches, players and the tables

- **A match** is the games with one season, date, home side and away side, and a sixteenth begins
  another. Its games stand together on the trace, as they were entered, and are titled like "game 2 of
  5". A night's matches come in the order of their first games.
- **Games in a match** is set for each season, from 1 to 15, or left blank. A match has that many
  games, or as many as are entered if that's more. A side wins it by winning more than half. It's drawn
  if they all finish and the sides are level, and is otherwise open. Games after the win still count as
  games.
- **The match chance** is a side's chance of winning the match, with a draw as half a win. Games are
  independent, and taken in order. Earlier ones stand at their last chance, the current one at its
  chance then, later ones at their opening chance, and any that isn't entered at 50%. It's worked out
  exactly from the tenths shown, and a half is rounded towards the home side. Until the match is won,
  it stays from 0.1% to 99.9%.
- **A match swing** is a change in the match chance. A won match turned on the count that did most for
  its winner, and was won from the winner's least chance. The cursors total game swings at every level.
- **A game may name a player** for either side. A player belongs to one team, so Fleece's Dave isn't
  Crown's, and within a team spellings join as teams' do.
- **The two tables** cover the latest season in view, whoever is followed. A win is 2 points and a draw
  1, and an open match adds only its finished games. Teams go by points, then game difference, then
  name. Players open in order of their total match swing, greatest first.
- **A player's points** are the total of their play, hands and cribs in that season. Their **average
  hand** is the total of their hands over how many they had, to one decimal place with a half rounded
  up, and their **best hand** is the highest of those. A crib isn't a hand. A hand of 0 is one, and a
  blank isn't. A player who has had no hand shows "–" for both. Unfinished games count as far as they
  go, and a side with no player named adds to nobody.
- **Only what was pegged counts** in those three figures. A hand that came after the finish isn't one
  that the player had, and a winning hand of 24 when 8 were needed is a hand of 8.
- **To order the players** by match swing, points, average hand or best hand, click that heading. It's
  always greatest first, across all the pages. Players who show the same figure keep their order by
  match swing, and "–" comes last.
- **A CSV file** may have the columns `home_player`, `away_player` and `match_games`, and each may be
  blank. A bad number, or two different ones in a season, refuses the file.
- **Headings** that differ only in case, or in spaces for underscores, are one column, and a file that
  has any column twice is refused. Other columns are ignored. Once the file has opened, a notice names
  each of those until it's dismissed, unless its heading is blank. A download's headings are always in
  lower case, with underscores.

## The rules it keeps

These are **proved** for every game and league, in the files named.

*Counting*

- Each deal is counted as the play, the non-dealer's hand, the dealer's hand and then the dealer's
  crib, and the deal alternates (game.stet).
- A game ends the instant someone reaches the target, and not before. Nobody's score passes it, and
  there are never two winners. Nothing written after the winning count changes a score, and nor do
  that count's spare points (race.stet).
- The scoring records hold exactly the counts that left their game short of its own target. So the
  winning count and all after it stay out, even in a league with several targets (records.stet).

*Chances and swings*

- A finished game is 100% for its winner and 0% for its loser. No other position is, and the two
  sides' chances always add up to 100% (story.stet).
- With the same odds, points after the finish change none of a game's chances (story.stet).
- A finished game's swings add up exactly to the change from the opening chance to 100%, and the loser
  loses just as much. The winner's points total the target, and the loser's less (account.stet).
- Between any two cursors, the total swing is the change of chance within each game, added up, and the
  total of points is how far the pegs moved. Each swing and each point goes to its own kind, and each
  swing to the player who made it. The fresh start of a game is never a swing (trace.stet).
- A game's turning point is the count that did most for its winner, and "won from" is the winner's
  least chance. A tie goes to the earliest (story.stet).
- A ranking of comebacks has each finished game that it was asked about once, with that game's own
  least chance, and the least first (trace.stet).

*Matches*

- Each game is in one match, of up to fifteen with its season, date and sides, in the order of entry.
  Only a sixteenth begins another, and matches come in the order of their first games (fixture.stet).
- A match has its season's number of games, or as many as are entered if that's more (trace.stet). It's
  won just if a side has more than half, and drawn just if all have finished level (match_story.stet).
- A match is 100% for a side from the count that wins it, and never before. No later game moves it. Its
  swings add up exactly to its whole change in chance, by game and by kind (match_story.stet).
- A won match's turning point is the count that did most for its winner, and "won from" is the winner's
  least chance. A tie goes to the earliest (match_story.stet).

*The tables*

- The teams' table has one line for each team in the season, with just its own wins, draws, losses and
  games for and against. Each finished game, and each match that's won or drawn, counts once for each
  side. It's in order of points and then game difference (standings.stet). The figures under *Played*
  and *Points* are only tested.
- The players' table has one line for each player that the season's games name, greatest match swing
  first. A player has just the points and hands that their side pegged in their games (standings.stet).
  Which side of a game a player was on is only tested.
- A side's hands in a game never come to more than its score (race.stet).
- The average hand is right to the nearest tenth, with a half rounded up, and the best hand is the
  highest. A player has both unless they've had no hand (standings.stet).

*The league*

- The trace tells each of the league's games once. Following a team keeps just that team's games, with
  its side as the top (trace.stet).
- Each season's games are together and by date, however late they were entered. Seasons come as they
  began, and one night's matches in the order of their first games (league.stet).
- A correction replaces one game, and is added as a new game only if the original has gone. A delete
  takes out one game. Of identical games, it's the one that was chosen, or the last if another tab has
  left too few. Every other game stays, in its order (league.stet).
- Renaming the league, or setting the games in a match, changes no game (saved.stet).
- The games in a match are accepted just if they're blank or from 1 to 15 (fixture.stet). Setting them
  changes no other season's, and nor does entering or deleting a game (league.stet).
- Each change gets a higher revision number than the latest that the page knows of, so that the newest
  league can be found after a crash. If the page knows of none, the number stays as it was (saved.stet).

*Entering and replacing*

- A sheet that's accepted becomes a game with just the scores, date, target and first dealer that were
  typed, and with each name in its own place. A box takes every number that can be scored, and no
  other. No blank hides points, unless the game was already won (sheet.stet).
- If each side's play in one deal would take it to the target, a sheet is accepted only with an answer
  to who pegged out first, and the side that it names is the winner (race.stet, sheet.stet). Where
  the answer comes from is only tested. A file that gives none is taken to name the non-dealer.
- If a file's headings are accepted, no two are one column, and each that isn't blank is either one of
  the page's columns or listed as ignored (league_file.stet). Which spellings are one column, reading
  its cells and showing the notice are only tested.
- A single game is entered or corrected only from a sheet that was accepted (app.stet).
- A league is replaced only after a yes, or if the page finds no games to lose. Undo, Redo and recovery
  from a crash don't ask (app.stet, league_menu.stet).
- Before entering, deleting, renaming or setting the games in a match, the page checks whether the
  saved league can be read. Before a download, it looks for the newest league (app.stet).

**The proofs stop** short of the screen and of the browser's storage. That a changed league is saved
whole is only tested. So are what the page finds when it looks at the saved league, and which league a
yes was for. The proofs hold whatever the estimate of a chance is, so they don't show that it's a good
one. They say nothing of a call that panics, and those in app.stet rest on Stet's experimental model of
a page.

These are **checked as it runs**:

- A saved league has real dates, counts from 0 to 60, targets from 1 to 361 and matches of 1 to 15
  games, or it's reported as unreadable. The sheet's other checks aren't run on it again.
- The odds reach as far as a game's target, and a count that's asked for is within its game.

These are **only tested**:

- The chances themselves, from the records on, including which side an estimate is for. They're
  compared with a plain model (model.tests) on generated leagues and on games to 121 and 61, with
  figures from a separate program, and with games that are played out at random. They're estimates,
  and nothing checks them against real cribbage beyond the first dealer's slight edge.
- The match chance while it isn't certain, and its rounding. It's compared with models that try every
  way that the games could go (prospects.tests, match_model.tests).
- A player's games won and lost, their total match swing, and the order of level teams and players by
  name.
- Ordering the players by a heading, and their pages, which are data_table's work. A test reads every
  page of the sample in each of the four orders.
- That the page hands the rules the right things: all the league's games for the records, the games in
  view for a comeback, the season for the tables, the cursors' places, and the game that's to be corrected or deleted.
- Where following a team leaves the view, from every level of generated leagues, and which night a
  click on a date opens.
- That a good sheet is accepted, and which names are one team or one player. Enter on the sheet, and
  that its date box gives the date that was typed and keeps a wrong one.
- CSV. Generated leagues with awkward names read back from their files, and so does a file with
  generated headings.
- Saving in the browser and Undo, with two tabs, a tab that missed another's save, a full store, and a
  league that can't be read.
- That a change outlasts a crash, and the move of an older page's league. The scripts in test/ kill a
  real Chromium, open a league that fills the store, and have the browser refuse its files.
- All that the page draws and says. The page tests read back the figures, lists and shapes of a small
  league, for the home sides and for a team that's followed away from home.

## What was decided

- **The chances** are worked out exactly for a model in which each count to come is drawn from the
  league's records for that part of the deal. All teams are alike, and the records cover every season,
  so a new game can shift old chances a little. Ten deals' worth of usual six-card scoring, in round
  figures, steadies a new league. In the model a dealer always pegs at least one.
- **Chances are whole tenths of a percent,** so the figures shown add up exactly. An unfinished game
  stays between 0.1% and 99.9%.
- **A game that's the whole of its match** isn't titled "game 1 of 1", and a click goes straight to it.
- **The latest season in view** is the last one on the trace, where seasons come as they began. So a
  cup that began midway through a season is later than it. *Great comebacks* lists one season's while
  just that one is in view, at any level, and otherwise every season's.
- **A game that's been dragged or zoomed** until a later season shows has that season's tables. If
  following a team can't keep both the game and those tables, it keeps the tables, and goes to *Season*.
- **Players are named** in "How it went", at the *Match* level and in their table. The lists, the
  cursors and the counts on the trace go by teams. A player's total includes any unfinished game's
  swing, and level players go by name.
- **The players' order** stays as it was chosen when the season in view changes, but isn't saved. Where
  the table is narrow, as on a phone, each player's name and team go on a line above their six figures.
- **A season's spellings share its games in a match.** It can be set once the season has a game, and is
  remembered, though not downloaded, if the season's games are all deleted.
- **A file need give a player or a number only once** in a game's or a season's rows. Two different
  players for one side of a game refuse it.
- **The winning count is cut off at the target.** A hand of 10 when 8 were needed adds 8 to the totals,
  and is left out of the records.
- **The best hand is as pegged,** and doesn't go by the cards held. A winning hand of 24 when 8 were
  needed is 8, in the average and the best hand as well as the points, since points past the target
  "never enter anyone's totals" (SPEC.md).
- **The play is entered as two totals,** with his heels in the dealer's. The non-dealer's is counted
  first. When a game ends in a play in which both pegged, an optional box says that the dealer was
  first.
- **If both sides could peg out,** the sheet asks who did, and names no winner and can't be saved until
  it's told. A tick in that box isn't an answer, and an answer lapses if the dealer is changed. *Edit
  scores* shows a saved game's winner as its answer, and a download has it under `pegged_first`.
- **A side has one hand in a deal,** as in singles, so scores that five cards can't make are refused:
  19, 25 to 27, and over 29. A play is at most 60, and a target is from 1 to 361.
- **A year is typed in four figures,** so 26 isn't taken for 2026. The sheet asks for the date, and
  keeps what was typed until it's mended.
- **A game may be saved unfinished,** but not with a blank before points that would count.
- **Names that differ only in case, spacing or the style of a mark** are one team, or one season, in
  the spelling that the league had first. Any run of spaces, tabs or no-break spaces counts as one
  space. The apostrophes ' ‘ ’ are alike, and so are the dashes - – —. But "RedLion" isn't "Red Lion",
  and "Kings Arms" isn't "King's Arms". To join a team that's already split, download the league and
  open that file.
- **A file's game between two such spellings,** as in King's Arms v King’s Arms, keeps both, so that an
  old backup still opens. The sheet refuses that game until one side is renamed.
- **The league is kept in a file** in the browser's IndexedDB, and a game is called saved or deleted
  only once that's on disk. Tabs share a working copy in localStorage, whose 5 MB is the limit on
  games. Each change has a revision number, and the file replaces a working copy that's behind it.
  After a crash, that takes a moment as the page opens, and any change or download waits for it.
- **A league that an older page saved** moves to the file as the page opens. If the file can't be read
  or stored, the page says so, and carries on with the working copy. Should the file then turn out to
  have later games, it wins. It also wins over a game that's entered in an older page after the move,
  but only in a league of over about 2,500 games.
- **A tab that still has an older page open** drops the players and the games in a match if it saves.
  Reload any such tab.
- **Two tabs that save within a few milliseconds** of each other may lose one of the changes.
- **If two tabs correct the same game,** both versions are kept, and the second tab is told. The game
  counts twice until one is deleted.
- **Undo doesn't ask,** even before it takes back a whole league. Redo brings that league back only
  until the next change, or until the page is closed.
- **A yes to replacing a league** is for that league as it was. If another tab changes it meanwhile,
  the page asks again.
- **A change that can't be saved** stays on the page, which warns of it, asks before it's left, and
  tries again with the next change. If another tab saves meanwhile, that tab's league stands, and this
  one's can only be downloaded.
- **A saved league that can't be read** is written over only after a yes. Its text is then kept in the
  browser's storage as `league.unread`, which the page doesn't offer. The same is done with a damaged
  working copy, unasked, if the file has a later league to put in its place.
- **A CSV file** has a row for each deal. One bad row refuses the whole file, and says where it is.
  If both sides could peg out and `pegged_first` is blank, as in an old backup, the non-dealer wins.
  A notice counts those games and names the file's first five, until it's dismissed.
  Dates with slashes are read day first, so 03/11/2026 is 3 November. Spaces round a heading don't
  count, and a run of them within it is one.

## The code

It's all in site/src, apart from the scripts in test/.

| | |
|-|-|
| Rules | game, race, records, odds, story, account, trace, league, names, sheet, league_file |
| Rules for matches | fixture, prospects, match_story, standings |
| Geometry and words | frame, sight, nights, plot, words, report |
| State | saved, books and keeper (the league), reading (the view), cursors |
| Views | app, and the rest |

The page uses Stet's look, data_table, gestures, undo, uploads, icons, zoomable's buttons, and the
dialog, toasts, tabs, menus, tooltips and combobox widgets. It leaves these parts:

- **zoomable's frame** magnifies a picture both ways. The trace zooms only along time, and is redrawn
  with more detail.
- **range_slider** keeps both thumbs on one fixed scale. The cursors stand on an axis that zooms, and
  may be out of view.
- **data_table's grid** opens one cell at a time, and keeps only valid edits. The scoresheet is a form,
  so that a phone shows its number pad and the score follows each key.
- **data_table's cards** would give each player eight lines on a phone, with no columns to compare.
- **shortcuts** is for keys that work across a page, and these belong to whatever has the focus.
