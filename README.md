# Potato Letter Race

Type a phrase, and rival mosaic potatoes spend their own tiles sprouting through its letters. When it's full they bolt for the cellar keyhole on whatever they have left, and the winner bursts into leaf.

It's a web page of HTML and SVG, written in Stet. Stet's pages are experimental, and this one has been tried only in Chromium.

    stet run --watch    # serves the page, and prints its address
    stet test           # needs Node 22.15 or later, and Chromium
    stet prove
    stet release        # writes the site to site/dist

## Playing

- **Type a phrase** of up to 32 characters. The alphabet has A to Z, digits and `! ? . , ' " : - + = / ( ) & # @ ♥`. Accents and invisible characters are dropped. The page names any other that it leaves out, and says if the end doesn't fit.
  - Ø is written as O, Ł as L, Đ and Ð as D, Ħ as H, Æ as AE, Œ as OE, Þ as TH and ẞ as SS, with no warning. So are their small letters, and any with an accent. One that becomes two letters counts as two. Name tags keep their spelling.
  - A word of up to 20 characters stays whole on one line. They're counted as the potatoes write them, marks included. A longer word is cut in half with no hyphen, and the page says so.
  - A `"` looks like two `'`s.
- **Place two to five potatoes.** Tap the wall to drop one in, and move one by dragging or with the arrow keys. It rolls clear of the phrase, the light and its rivals. Name them, in up to 12 characters, and pick from five varieties, each with its own color, face and knack.
  - On the page and on posters, a name reads in its own direction, and never moves or reverses anything outside itself.
- **Start the race.** You can pause it and scrub through it. Any change but a name rewinds it. *Replay* shows the same race, and *Race again* picks a new seed.
- **Keep a favorite.** *Save a poster* downloads one SVG file that loops in a browser. The page's address holds the race, so a link replays it. The eight finishes that you saw last are listed. If you go back to one from an unfinished race, that's listed too, and up to eight of those are kept.

Each potato starts with enough tiles for a root, an even share of the phrase and the 14-tile climb. Writing more makes it lighter, so it climbs faster, but a hog has spent its climb on letters and stalls. It also has 60 tiles that it can't race with: a husk for its face, and a bud that opens only in the light. Between letters a sprout slips along the grout as a thin thread, which costs time but no tiles. A potato may win without writing, if the phrase is full before it gets there.

### The window

- **In any window at least 360 wide and 320 high,** the whole cellar, the heat's number, the champion and the button that starts and pauses fit in view together. *Play a match* brings them into view, and so does going to another heat. The cellar shrinks only if they wouldn't fit otherwise, and the other buttons may then need a little scrolling.
- **On a turned phone,** the captions and buttons go beside the cellar, which is no smaller than it is upright. That's any window up to 512 high that's at least 7/4 as wide. In a short window that's squarer, they stay below it in smaller type, and champions who need a second line take its room from the cellar.

### Name tags

- **A name is drawn at 12 pixels or more,** in a window that's 360 or more wide. Its tag grows to fit, and follows the window at once. One that's already large enough stays as it is, and so do a poster's.
- **A tag that grows** may lie over the edge of its own potato. It never covers that potato's face, another tag, a rival, the phrase, the shaft of light or the border, and it never moves a potato. Tiles and roots pass behind it, and so may the tip of a rival's crown.
- **In a tight spot,** a name's letters are narrowed, to as little as 40% of their width, or its tag moves beside or above its potato. One that has moved is tied on by a dotted string of the same color, which crosses nothing.
- **If a potato is so hemmed in that none of that fits,** those rules come before the 12 pixels, and its name is as large as there's room for. That takes a potato that's packed against its rivals, the wall or the phrase, or a long name in wide characters. Dragging it clear mends that.
- A tag keeps still while a race plays, and goes with its potato in a drag. Outside a match, pressing anywhere on it takes hold of its potato.

### A match

One race isn't fair, so a match gives every friend a turn on every potato.

- ***Play a match*** makes the race on show heat 1, rewound. It needs a phrase that can race, and names that aren't blank and that differ by more than case and outer spaces.
- **There's a heat for each potato,** but two potatoes race four. Each later heat takes the next seed, with 1 after 9999, and moves every name one potato down the lineup, the last to the first. Nothing else changes, and the phrase, potatoes, names and seed are locked until the match is left.
- **A heat counts** when its winner first touches the keyhole, by playing or scrubbing. Rewinding doesn't undo that, and nothing on the page gives a result sooner. *Next heat* then plays the following one, and any counted heat can be watched again.
- **A friend scores** a point for every rival who ends a heat with fewer tiles of the climb, and the winner scores one more. Most points leads, then most heats won, then most tiles written. Friends still level share a place (1, 1, 3), in heat 1's order. Once the last heat has counted, those in first place are announced, whichever heat is on show.
- ***Leave the match*** returns to heat 1 as an ordinary race, at its start.
- **The address** holds the match, the heat on show and how many have counted, so a reload returns to that heat's start with the same standings. The copied link opens at heat 1 with nothing counted. A link to a match or heat that the controls couldn't reach is refused.
- **A heat's poster** is taller than a race's, and says which heat it is. With its result it gives the standings after that heat, and the last heat's announces the champion. Saving one counts nothing.

### The list of races

- It's kept on the device, and the page says so. After a reload or on a later visit it has the same entries in the same order, and the same one is next to be dropped. A listed winner brings back the very race that it won.
- A race is listed once. Two are the same when the potatoes write the same words, and have the same seed, the same varieties in the same order, and the same starting places on the wall. Of copies that are already stored, the one seen last is listed, or a finished one if there is one.
- An entry takes the names and the phrase's spelling on show when its race is finished again, and follows a change of name that's made at its finish. When a race is left, its entry takes the spelling only if it was typed, and not if the entry is keeping other names. A pressed entry with more heats than the match on show takes a typed spelling only if a name was typed too.
- Once you've typed a name, pressing an entry gives all the names on show to their own race's entry, on any visit. That lasts until a reload, or until an entry brings back other names. With nothing typed, the entry keeps its own.
- A pressed entry is the one seen last, whether it's finished or not. It stays, and if room is needed, the one seen longest ago goes.
- The address decides which race is on show. Opening the page or a link adds nothing to the list and drops nothing. No link or poster carries the list.
- Tabs share one list, and a race finished in one doesn't erase a race finished in another.
- *Forget these races* empties it in every tab, and leaves no name or phrase in what the page has stored. The race on show stays as it is, and isn't listed again just for standing at its finish, even with a new name. Racing it to the finish again lists it.
- If what was stored can't be read, the list starts empty. A stored race that would be refused as a link is never listed or run. If the device won't store anything, races still run, and the list lasts until a reload. The page says so, and other tabs don't see what wasn't stored.

Those rules cover matches too, with these added:

- Heats aren't listed. A match is marked "Match", has its first seed, and is separate from its heat 1 as an ordinary race.
- A match's finish is that of its last heat. It's then one of the eight winners, under its champions' names, and brings back that finish and the final standings.
- An unfinished match that's left, by the button or by pressing an entry, is listed as "Not finished", and comes back as after a reload.
- A decided match that came with the address isn't listed just for being left.
- A match is listed once, even if it's started again. A finished entry keeps its finish and its names until the match is finished again. An unfinished entry gives way to the match that was left last, even one with fewer heats, though it takes other names only if one was typed or a heat has counted.
- Pressing the entry of the match on show takes no counted heat away from that entry. If it's unfinished, it still takes names that were typed.

## Known limits

- An emoji can count as two or more of a name's 12 characters. An emoji heart or a separately typed accent counts as two of the phrase's 32.
- In a crowd, a name can fall under 12 pixels though there's room. Letters from a wide fallback font can overrun a tag that hasn't grown.
- Starting an unfinished match again and leaving it replaces its counted heats. An unfinished rematch of a finished match isn't listed, and nor is a decided match that came with the address.
- *Forget these races* doesn't ask first, and has no undo.

## The rules that it keeps

The proofs cover how a race is worked out, for every phrase, placement and seed, and show that a race always ends. They also cover a match's heats and standings, how the list makes room, and where a name tag may go when it grows.

Three things are only tested, for every rule below: that the page gives the proved code the right input at the right time, that it draws what comes back, and that the code never stops with an error, such as an overflow.

In the table, the *panel* is the phrase with its margin, and the *shaft* is the rectangle above it that holds the climbs. The painted beam's faint edge can spill past the shaft.

| Rule | Proved | Only tested |
|-|-|-|
| The number of tiles never changes, leaves included. | After every move, what's left of a potato plus its root, lettering, climb and leaves is what it started with. Its body has that many tiles. | The page draws each tile once, in every frame. Apart from leaves, no two end up in one cell. |
| The phrase ends complete and easy to read. | Each character of the tidied text, other than a space, is carved whole and in reading order. No two letters touch, and the panel gives them a margin. At the finish, the roots, lettering and climbs cover just those cells of the panel that are in a letter's strokes. | Tidying what was typed, reading the alphabet's chart, the gaps between words, which spaces become line breaks, and that the leaves stay above the words. Every character in Unicode is tidied and judged, and generated phrases are read back from their finished tiles. The letters' shapes and colors were judged by eye. |
| A word of up to 20 characters is never broken, and a longer one never without a warning. | The phrase's lines break only between words, or once inside a word of over 20 characters. Such a word is always noticed, and no shorter one is mistaken for it. | That each line is carved on a row of its own, that the cut is in the middle, and that the page shows the warning. |
| At least one potato can reach the light. | Exactly one potato lays all 14 tiles of the climb and grows leaves. Each touches the one before, from just above the panel to the keyhole. No rival's climb touches the keyhole, and no two climbs share a cell. | The keyhole is painted where the climb ends. |
| The climb is fair, though some potatoes and places win more often. | Nobody climbs until the last letter is tiled, and then all get the same signal. The winner is the first to arrive of those who can afford the climb, and a dead heat goes to the earlier in the lineup. A loser stops only when it has no tile left to race with, or the race is over. | How fast each variety moves, that a sprout grows only from cells that its own potato has reached, and that each of the opening race's three wins its share. |
| No potato lies on the phrase, in the light or on a rival. | Every potato gets a place. At the start, neither its tiles nor the usual room for its name tag is on the border, the panel, the shaft or a rival. | A potato that's put in a free place stays there. A dragged one settles where its outline was, and moves no rival. |
| A name is readable, and hides nothing. | A tag has its potato's color, and stays as it is if it's already large enough. One that grows is within the border, and clear of the panel, the shaft, its rivals' starting places, every other tag and the room that's kept for its own face. Its string, if it has one, is clear of the panel, the shaft and the rivals too. | That a tag grows at all, and that its name can be read. Twelve-letter names reach 12 pixels where the page puts the potatoes, but in a crowd a name can fall short, even when there's room for it. That a tag is by its own potato or tied to it, and that a string crosses no tag. That a face stays within its room, and a name within its tag. Pressing and dragging a tag. The opening race's tags in a wide window, and its poster, are compared with what they were. |
| A name never moves the words around it. | Nothing. | With generated names from right-to-left scripts and Unicode's direction controls, the page and its posters say just what they do with plain names, and each name is in an isolate of its own. The tests go by Unicode's rules, and the order that Chromium draws was checked by hand. |
| The same placement and seed replay the same race. | There's no claim, but the compiler checks that working out a race uses no clock or outside randomness. | Four saved links, with all five varieties, give their recorded races move for move, and open on the same results and tiles in the page. Sixty more setups give their recorded races too. The line breaks of many phrases and the spelling of all of Unicode are recorded as well, less the exception below. |
| In a whole match, every friend races every potato equally often. | Each friend's name is on each potato in just one heat, or in two if there are two potatoes. | That the page plays those heats, and which names are refused. |
| A heat is, move for move, the ordinary race with its placement and seed. | Heat 1 is the race that the match began with. Each later one has the same phrase, varieties and places, the next seed, and every name one potato further down. | That the page draws and scores that very race, and that nothing can be changed during a match. |
| The standings are just those of the heats counted, each once. | Given some heats, every friend has one line, with the points, wins and tiles of the potato that had their name in each. Places and their order follow the scoring, nobody is first with fewer points than a rival, and a heat's winner takes more from it than any rival. Counting a heat adds that heat alone, and showing another changes no count. | That the page counts a heat as the keyhole is touched, and passes just the counted heats to the standings. Two tabs are compared with a model, through replays, scrubbing, reloads and the list. Who is announced as champion, and a poster's standings. |
| The list keeps the races that were seen last. A match counts as one race. | The list has at most eight winners and eight unfinished races, and none twice, going by its words, its seed and where its potatoes settle. A race is left off only for eight of its own kind that are marked as seen no earlier. Adding a race lists it with its setup and any winners, and marks it as seen last, for the first four billion additions. It alters no other entry, and never pushes out the one that was seen just before. An unfinished match is listed with its heat and count, unless it's listed as finished. | That the page marks a race as seen when it's finished, left or pressed. Which names and spelling an entry takes. That an entry is finished just when its race has been. Storing, reading back and forgetting, the buttons' order, that the races which count as the same are just those that are drawn the same, and that an entry brings back its race. Two tabs are compared with a model, through reloads and links. |
| The poster shows the page's race. | Nothing. | At six moments of a race, a downloaded poster has the page's tiles, stems and faces, and other posters are compared with their races at many more. It gives the page's result as the winner touches the keyhole, loops with no jump, and shows the finish if it can't be animated. The tests play the file by SVG's rules, and not in a browser. The poster leaves out the page's sparks and glowing tips. |

Some rules are checked as the code runs. The build checks that each glyph stays in its box. Each way of wrapping a phrase is checked against its text, and is passed over if it doesn't read the same. A link or a stored race is refused if it repeats a variety, or if its phrase, names, seed, places or number of potatoes are outside the controls' limits. A match is also refused if it couldn't have been started, or if its heat or count couldn't have been reached.

The commentary, the scores and the controls are tested, and not proved. So is what's in view, by playing matches in over 30 windows. The address follows each change at once, but can trail a long burst of them by a moment.

A link has no version, because it keeps its race for good. The one exception is a link whose words were written wrongly, as those with a word of 17 to 20 characters or a letter such as Ø once were. Retuning the race, the alphabet or the layout would change what links replay. site/src/rules/replay.tests has the recorded races, and is there to fail if that happens.

## The code

- site/src/rules/ has the alphabet, the cellar, the race, the match and the list's rules, with no vars or views. A race is worked out in four proved steps: `Phrase.new`, `Cellar.new`, `settle` and `run`. identity.stet says when two are the same. A name is always shown through `Potato.label`, which keeps it from turning other text.
- site/src/art/ turns a race into shapes, which the page and the poster share. Only the page uses tag_layout.stet, which grows the name tags.
- The rest of site/src/ is the page. Its state is in game.stet and playback.stet, and list_storage.stet keeps the list on the device. A match is held as its first heat, the heat on show and a count, and its standings are worked out from those.
- The page measures the cellar to size the tags, so every page test runs in Chromium.
- saved/ records the layout of a stored race. `stet accept` writes it.

The page uses Stet's look, icons, toasts and tooltips. It takes no opt-out from Stet's safety checks, and package.stet forbids them. So it leaves out extra/data_table, which brings one even if its rows are drawn by hand, and the standings are a plain table. It also leaves out the dialog, which would have previewed the poster, since showing an SVG file in a page takes one too. The list uses `storage.watch`, with a key for each race or match. It leaves out `storage.slot`, which can lose one of two tabs' saves and keeps spare copies that would have names in them, and `storage.records`, which saves a moment late, so that a prompt reload would be questioned or lose a race.
