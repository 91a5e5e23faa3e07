# Potato Letter Race

Potato Letter Race is a toy for a group of friends, and a silly way to settle who buys lunch. You type a phrase, and rival mosaic potatoes spend their own tiles sprouting through its letters. When it's full they bolt for the cellar keyhole on whatever they have left, so the one who hogged the letters may stall a tile short. The winner bursts into leaf.

It's a web page of HTML and SVG, written in Stet. Stet's pages are experimental, and this one has been tried only in Chromium.

## Race a phrase

You need Stet, and Node 22.15 or later. Run this in the project's folder:

    stet run --watch

1. Open the address that it prints, which is usually http://127.0.0.1:8080. Otis, Mabel and Priya are waiting in the cellar.
2. Replace what's in *Your phrase* with `Who buys lunch?`, and leave the seed at 311.
3. Press *Start the race*.

About 18 seconds later, the page says "Otis wins, and bursts into leaf!" and gives these results:

    Otis    Wrote 66 tiles   reached the light
    Mabel   Wrote 70 tiles   stalled 1 tile short
    Priya   Wrote 57 tiles   beaten by 2 tiles

You'll get the same race every time, until you move a potato or press *Race again*. Name the potatoes after your friends, and press *Play a match* to give everyone a turn on each. To keep a favorite, copy its link or press *Save a poster*.

## What's proved, and what's only tested

`stet prove` checks the proofs, which hold for every phrase, placement and seed. `stet test` runs the tests, which need Chromium. The proofs cover how a race is worked out, and show that it always ends. For every rule below, it's only tested that the page gives the proved code the right input at the right time, that it draws what comes back, and that the code never stops with an error, such as an overflow.

Here, the *panel* is the phrase with its margin, and the *shaft* is the rectangle above it that holds the climbs. The painted beam's faint edge can spill past the shaft.

- **The number of tiles never changes.** It's proved that after every move, what's left of a potato plus its root, lettering, climb and leaves is what it started with, and that its body has that many tiles.
  - It's only tested that every frame draws each tile once, and that no two but leaves share a cell.
- **The phrase ends complete and easy to read.** It's proved that each character of the tidied text, other than a space, is carved whole and in reading order, that no two letters touch, and that the panel gives them a margin. At the finish, roots, lettering and climbs cover just those cells of the panel that are in a letter's strokes. Lines break only between words, or once inside a word of over 20 characters, and just those words are noticed as too long.
  - It's only tested that what you type is tidied rightly, that the alphabet's chart is read rightly, that lines, gaps and a long word's cut fall where they should, that the page gives its warnings, and that leaves stay above the words. The letters' shapes and colors were judged by eye.
- **One potato reaches the light, by a fair climb.** It's proved that exactly one lays all 14 tiles of the climb, unbroken from the panel to the keyhole, and grows leaves. No rival's climb touches the keyhole, and no two share a cell. Nobody climbs until the last letter is tiled, and then all get the same signal. The winner is the first to arrive of those who can afford it, and a dead heat goes to the earlier in the lineup. A loser stops only when it has no tile left to race with, or the race is over.
  - It's only tested that each variety moves at its speed, that a sprout grows only from cells that its own potato has reached, and that the keyhole is painted where the climb ends. Some potatoes and places win more often, but tests show that each of the opening three wins its share.
- **No potato lies on the phrase, in the light or on a rival.** It's proved that every potato gets a place where neither its tiles nor the usual room for its name tag is on the border, the panel, the shaft or a rival.
  - It's only tested that a potato that's put in a free place stays there, and that a dragged one settles where its outline was and moves no rival.
- **A name tag hides nothing.** It's proved that a tag has its potato's color, and stays as it is if it's large enough. One that grows is within the border, and clear of the panel, the shaft, its rivals' starting places, every other tag and the room that's kept for its own face. Its string is clear of the panel, the shaft and the rivals too.
  - It's only tested that a tag grows at all, that twelve letters reach 12 pixels where the page puts the potatoes, that a tag is by its potato or tied to it, that a string crosses no tag, that faces and names stay within their room, and that a tag can be dragged.
- **A match gives everyone equal turns.** It's proved that heat 1 is the race that the match began with, and that each later one differs only by the next seed and by every name moving one potato down. So each friend races each potato once, or twice if there are two.
  - It's only tested that the page plays and scores those very races, that it refuses unfit names, and that nothing can be changed during a match.
- **The standings count each heat once.** It's proved that, given some heats, every friend has one line, with the points, wins and tiles of the potato that had their name in each. Places and their order follow the scoring, nobody is first with fewer points than a rival, and a heat's winner takes more from it than any rival. Counting a heat adds that heat alone, and showing another changes no count.
  - It's only tested that a heat counts as the keyhole is touched, that just the counted heats go into the standings, and that the page and the poster announce the right champions.
- **The list keeps the races that were seen last.** It's proved that it has at most eight finished races and eight unfinished, and none twice. A race is left off only for eight of its own kind that are marked as seen no earlier. Adding one lists it with its setup, any winners and an unfinished match's heats, and marks it as seen last, for the first four billion additions. That alters no other entry, and never pushes out the one that was seen just before. Pressing an unfinished match's own entry takes no counted heat from it. Leaving a race with nothing typed and no heat counted never renames or respells its entry.
  - It's only tested that a race is listed when it should be, that an entry takes new names, spelling and heats when it should, and that it brings back its race. So are the entries' order, storing and forgetting, and that races count as the same just when they're drawn the same. Two tabs are compared with a model of the list and of a match.

Nothing is proved about these:

- **The same placement and seed replay the same race.** The compiler checks that working out a race uses no clock or outside randomness. Tests compare four saved links and sixty more setups with their recorded races, move for move. They also compare the line breaks of many phrases, and the spelling of all of Unicode.
- **The poster shows the page's race.** Tests compare its tiles, stems, faces and result with the page's, and check that it loops with no jump and that its lines don't collide. They play the file by SVG's rules, and not in a browser.
- **A name never moves the words around it.** Tests try names from right-to-left scripts, and Unicode's direction controls. They go by Unicode's rules, and the order that Chromium draws was checked by hand.
- **The commentary, the scores, the controls and the layout** are tested, the last by playing matches in over 30 windows.

Some rules are checked as the code runs. The build checks that each glyph stays in its box. Each way of wrapping a phrase is passed over if it doesn't read the same as its text. Every link and stored race is checked as it's read.

## Known limits

- An emoji can count as two or more of a name's 12 characters. An emoji heart or a separately typed accent counts as two of the phrase's 32.
- In a crowd, a name can fall under 12 pixels though there's room. Letters from a wide fallback font can overrun a tag that hasn't grown.
- Starting an unfinished match again and leaving it replaces its counted heats. An unfinished rematch of a finished match isn't listed, and nor is a decided match that came with the address.
- *Forget these races* doesn't ask first, and has no undo.

## The rules in detail

### The phrase

- A phrase has up to 32 characters. The alphabet has A to Z, digits and `! ? . , ' " : - + = / ( ) & # @ ♥`, and a `"` looks like two `'`s. Accents and invisible characters are dropped. The page names any other that it leaves out, and says if the end doesn't fit.
- Ø is written as O, Ł as L, Đ and Ð as D, Ħ as H, Æ as AE, Œ as OE, Þ as TH and ẞ as SS, with no warning. So are their small letters, and any with an accent. One that becomes two letters counts as two. Name tags keep their spelling.
- A word of up to 20 characters stays whole on one line. They're counted as the potatoes write them, marks included. A longer word is cut in half with no hyphen, and the page says so.

### A race

- A race has two to five potatoes. Tap the wall to drop one in, and move one by dragging or with the arrow keys. It rolls clear of the phrase, the light and its rivals. Each has a name of up to 12 characters, and is one of five varieties, which have their own colors, faces and knacks.
- Each potato starts with enough tiles for a root, an even share of the phrase and the 14-tile climb. Writing more makes it lighter, so it climbs faster, but a hog has spent its climb on letters and stalls. It also has 60 tiles that it can't race with: a husk for its face, and a bud that opens only in the light.
- Between letters a sprout slips along the grout as a thin thread, which costs time but no tiles. A potato may win without writing, if the phrase is full before it gets there.
- You can pause a race and scrub through it. Any change but a name rewinds it. *Replay* shows the same race, and *Race again* picks a new seed.

### A match

- *Play a match* makes the race on show heat 1, rewound. It needs a phrase that can race, and names that aren't blank and that differ by more than case and outer spaces.
- There's a heat for each potato, but two potatoes race four. Each later heat takes the next seed, with 1 after 9999, and moves every name one potato down the lineup, the last to the first. Nothing else changes, and the phrase, potatoes, names and seed are locked until the match is left.
- A heat counts when its winner first touches the keyhole, by playing or scrubbing. Rewinding doesn't undo that, and nothing on the page gives a result sooner. *Next heat* then plays the following one, and any counted heat can be watched again.
- A friend scores a point for every rival who ends a heat with fewer tiles of the climb, and the winner scores one more. Most points leads, then most heats won, then most tiles written. Friends still level share a place (1, 1, 3), in heat 1's order. Once the last heat has counted, those in first place are announced, whichever heat is on show.
- *Leave the match* returns to heat 1 as an ordinary race, at its start.

### Links and posters

- The address decides which race is on show, so a link replays it. It follows each change at once, but can trail a long burst of them by a moment.
- In a match, the address also holds the heat on show and how many have counted, so a reload returns to that heat's start with the same standings. The copied link opens at heat 1 with nothing counted.
- A link is refused if it repeats a variety, or if its phrase, names, seed, places or number of potatoes are outside the controls' limits. A match is also refused if it couldn't have been started, or if its heat or count couldn't have been reached.
- A link has no version, because it keeps its race for good. The one exception is a link whose words were written wrongly, as those with a word of 17 to 20 characters or a letter such as Ø once were.
- A poster is one SVG file that loops in a browser, and shows the finish where it can't be animated. It gives the result as the winner touches the keyhole, and leaves out the page's sparks and glowing tips. It's the same from any screen.
- A heat's poster is taller than a race's, and says which heat it is. With its result it gives the standings after that heat, and the last heat's announces the champion. Saving one counts nothing.

### The list of races

A whole match counts as one race here, and its finish is that of its last heat. Its heats aren't listed. Its entry is marked "Match", has its first seed, and is separate from heat 1 as an ordinary race.

- A race is listed when it's finished, under its winner's or champions' names. It's listed as "Not finished" if it's left before that, by pressing an entry or *Leave the match*. Opening the page or a link adds nothing and drops nothing.
- An entry brings back its very race. A finished one comes back at its finish, with a match's final standings, and an unfinished one as after a reload.
- The list keeps the eight finished and the eight unfinished races that were seen last. Pressing an entry counts as seeing it, so that one stays, and if room is needed, the one seen longest ago goes.
- A race is listed once, even if it's started again. Two are the same when the potatoes write the same words, and have the same seed, the same varieties in the same order, and the same starting places on the wall. Of copies that are already stored, the one seen last is listed, but a finished one comes before any that isn't.

Each time that a race is finished, its entry takes the names and the phrase's spelling on show, and it follows a change of name that's made at that finish. When a listed race is left, on any visit, its entry keeps any finish that it has, and these rules say what it takes:

- **It takes all the names on show** if one of them was typed, or if a heat has counted. But a finished match keeps its names until it's finished again. An entry that keeps other names than those on show takes nothing at all.
- **It takes the spelling** only if that was typed.
- **An unfinished match takes the heats** of the match that's left, even if they're fewer. But if you press a match's own entry and it has more heats, it keeps them. It then takes names and a typed spelling only if a name was typed.
- **A typed name counts** until a reload, or until an entry brings back other names. The same goes for a typed phrase.

The list is kept on the device, and the page says so. No link or poster carries it.

- After a reload or on a later visit, it has the same entries in the same order, and the same one is next to be dropped. Tabs share it, and a race finished in one doesn't erase a race finished in another.
- *Forget these races* empties it in every tab, and leaves no name or phrase in what the page has stored. The race on show stays as it is, and isn't listed again just for standing at its finish, even with a new name. Racing it to the finish again lists it.
- If what was stored can't be read, the list starts empty. A stored race that would be refused as a link is never listed or run.
- If the device won't store anything, races still run, and the list lasts until a reload. The page says so, and other tabs don't see what wasn't stored.

### Names and their tags

- On the page and on posters, a name reads in its own direction, and never moves or reverses anything outside itself.
- A name is drawn at 12 pixels or more, in a window that's 360 or more wide. Its tag grows to fit, and follows the window at once. One that's already large enough stays as it is, and so do a poster's.
- A tag that grows may lie over the edge of its own potato. It never covers that potato's face, another tag, a rival, the phrase, the shaft of light or the border, and it never moves a potato. Tiles and roots pass behind it, and so may the tip of a rival's crown.
- In a tight spot, a name's letters are narrowed, to as little as 40% of their width, or its tag moves beside or above its potato. One that has moved is tied on by a dotted string of the same color, which crosses nothing.
- If a potato is so hemmed in that none of that fits, those rules come before the 12 pixels, and its name is as large as there's room for. That takes a potato that's packed against its rivals, the wall or the phrase, or a long name in wide characters. Dragging it clear mends that.
- A tag keeps still while a race plays, and goes with its potato in a drag. Outside a match, pressing anywhere on it takes hold of its potato.

### The window

- In any window at least 360 wide and 320 high, the whole cellar, the heat's number, the champion and the button that starts and pauses fit in view together. *Play a match* brings them into view, and so does going to another heat. The cellar shrinks only if they wouldn't fit otherwise, and the other buttons may then need a little scrolling.
- On a turned phone, the captions and buttons go beside the cellar, which is no smaller than it is upright. That's any window up to 512 high that's at least 7/4 as wide. In a short window that's squarer, they stay below it in smaller type, and champions who need a second line take its room from the cellar.

## The code

`stet release` writes the site to site/dist. The code is in site/src/.

- rules/ has the alphabet, the cellar, the race, the match and the list's rules, with no vars or views. A race is worked out in four proved steps: `Phrase.new`, `Cellar.new`, `settle` and `run`. Retuning any of them would change what links replay, and replay.tests is there to fail if that happens.
- art/ turns a race into shapes, which the page and the poster share. Only the page uses tag_layout.stet, which grows the name tags, and legend.stet places a poster's words.
- The rest is the page. Its state is in game.stet and playback.stet, and address.stet reads and writes the address. A match is held as its first heat, the heat on show and a count, and its standings are worked out from those. A name is always shown through `Potato.label`, which keeps it from turning other text.
- For the list, rules/identity.stet says when two races are the same, rules/list_updates.stet what an entry takes, and rules/race_list.stet which entries are kept. list_panel.stet shows them, and list_storage.stet keeps them on the device. Their stored form is in rules/stored_entry.stet, and `stet accept` records it in saved/.
- The page measures the cellar to size the tags, so every page test runs in Chromium. The tests' shared helpers are in choosing.tests, playing.tests, reading.tests and rules/samples.tests.

The page uses Stet's look, icons, toasts and tooltips. It takes no opt-out from Stet's safety checks, and package.stet forbids them. So it leaves out extra/data_table, which brings one even if its rows are drawn by hand, and the standings are a plain table. It also leaves out the dialog, which would have previewed the poster, since showing an SVG file in a page takes one too. The list uses `storage.watch`, with a key for each race or match. It leaves out `storage.slot`, which can lose one of two tabs' saves and keeps spare copies that would have names in them, and `storage.records`, which saves a moment late, so that a prompt reload would be questioned or lose a race.
