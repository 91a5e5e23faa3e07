# Reviews

## Where they stand

- **Mended:** the first review's bugs 1 and 3, and the second's 1, 2 and 3.
- **Still open:** each review's bug 4, where an emoji or a separate accent counts as two characters.
- **Settled by the owner:** the name tags' rules in README.md are right, with their exceptions. Those allow a name under 12 pixels only where nothing fits, so the first review's bug 2 is still open too. On each of the six questions, the page stays as it is.

## 2027-01-08, at 35b5088

I drove the built page in headless Chromium, by mouse, keys and emulated touch, at widths from 360 to 1360. No other browser or real phone was tried. I tried:

- 170 random and heaped races on a phone's screen. Every one kept its tile count and had one winner. No tag moved during a race, missed a press, or covered the phrase, its own face or another tag.
- Odd phrases and names (emoji, accents, markup, control characters, Hebrew and Arabic), and a 620-tile phrase played to its end.
- Matches that were replayed, reloaded, left, started again and brought back, and their posters as a browser shows them.
- Two tabs finishing at once, forgetting, full and corrupt storage, a full list, and links that were cut short or out of range.

### Bugs, worst first

Each starts from the opening race, with nothing stored.

**1. Pressing the oldest "Not finished" entry drops it from a full list, with its counted heats.**

- Input: use seed 1, play a match, finish two heats, and leave it. For each of seeds 2 to 8, press *Play a match* and then *Leave the match*. Eight matches are now listed as "Not finished". Press the one with seed 1. Then open the page afresh, with no link.
- Right answer: that match is still listed, and seed 2's has gone. README.md says that the list keeps the races that were seen last, and seed 1's was the very last. A winner that's pressed is kept in this way.
- What it did: the press brought the match back and erased its entry, with no warning. Seeds 2 to 8 stayed. After the fresh visit, the match and its standings (Mabel 3+1, Otis 0+3, Priya 1+0) couldn't be brought back.
- An ordinary race is lost in the same way. With eight unfinished races listed and a ninth on show, press the oldest and then *Pick a new seed*. The two-tab model in history.tests expects this too, so it doesn't catch it.

**2. A name is drawn under 12 pixels when there's room for all of them at 12.**

- Input: in a window 390 wide, "Happy 90th great-grandmother", with five potatoes in a row below it. In the lineup's order they're Christopher (Ivory Russet), Alexandria (Pink Désirée), Elizabeth (Violet Baron), Jonathan (Amber Finger) and Priya (Blue Boffin). In the link, their spots have x of 441, 299, 602, 138 and 745, and y of 791.
- Right answer: all five at 12 pixels or more, as the ticket asks. README.md allows less only where nothing fits. With the same potatoes in the same places, and only the lineup reversed, the page itself draws all five at 12.1.
- What it did: Elizabeth was drawn at 11.4 pixels.
- Of 900 heaps of three to five potatoes with those names, 13 had a name that fell short at this width. In 6 of those, reversing the lineup found room for all.

**3. A Hebrew or Arabic name scrambles its line of a poster's standings.**

- Input: rename Otis "שרה", play a match, and save heat 1's poster.
- Right answer: the place, the name and then the points, as in Mabel's "2. Mabel · 1 point · wrote 91 tiles".
- What it did: the name and the score change places. From left to right, the line shows `3. 0 · NAME points · wrote 96 tiles`. "محمد" does the same.
- A name in a stranger's link that begins with U+202E turns whole captions around, so that a poster says "!hctam eht sniw sitO".

**4. An emoji counts as two of a name's 12 characters.**

- Input: enter "Grandma Jo 🥔", which has 12 characters, as a name.
- Right answer: the whole name, since README.md allows 12 characters.
- What it did: it left off the 🥔, and said nothing. "Siân 🎉🎉🎉🎉🎉", which has 10, kept only three of its emoji.

### For the owner to decide

These are gaps that README.md or a claim allows, and that could still hurt someone.

1. **Should 12 pixels give way in a crowd?** The ticket makes no exception, but README.md does. In the 170 races, 7 of 638 names fell short, all in heaps, and the smallest was 7.7 pixels. A name can also reach 12 pixels by being squeezed: with bug 2's lineup reversed, "Christopher" is 32 pixels wide, where it's usually 80. In a match nobody can drag a potato clear.
2. **Should starting a match again erase its counted heats?** Finish two heats and leave, then press *Play a match* and leave at once. The entry now comes back at heat 1 with no points, and there's no warning. After leaving, *Play a match* looks like the way to carry on.
3. **Should a rematch with other friends be lost when it's left?** Finish the opening match, leave, rename Otis "Ann", play two heats of a new match, and leave. Only the first match is listed, and Ann's can't be brought back.
4. **Should a name be able to overrun a tag that hasn't grown?** At 1360 wide, "ᙱᙱᙱᙱᙱᙱ" is 171 pixels wide on a tag of 80. It takes letters from a wide fallback font. This machine has no fonts for Indian scripts, so try those on a real device.

The other gaps that I tried seem harmless. A tag covered at most about 3 pixels of a rival's crown. The address trailed a burst of 100 or more changes by up to about half a second, and a reload within that time lost the last change.

## 2027-01-08, at 3db1801

This review looked where the one above didn't. The code is the same, so that one's bugs and questions stand. I drove the built page in headless Chromium, and tried no other browser or real phone. These held:

- 150 whole matches at 360 pixels wide, with random phrases, seeds and varieties, and long names in the usual places. The standings agreed with those worked out from the drawn tiles. Every heat kept its tile count, had all its letter tiles and one winner, and drew each name at 12 pixels or more.
- Three posters played by the browser itself, over three loops. Their tiles matched the page's at all 71 moments. Posters with control characters or U+FFFF in their words were well formed.
- About 4,600 random presses, drags, edits and reloads in two tabs, with no error. No drag moved a rival.
- A name composed with an input method, coming Back to the page after another tab had forgotten the list, double clicks on entries, and a crowd's tags in very narrow windows.

### Bugs, worst first

Each starts from the opening race, with nothing stored.

**1. Names that were just typed are lost when an entry is pressed, if the race is already listed under other names.**

- Input: rename Priya "Ada", and finish the race. Open the page afresh, with no link. Rename the three potatoes Xia, Yan and Zed, and press Ada's entry.
- Right answer: the entry has Xia, Yan and Zed. README.md says that it "follows a change that's made at its finish or before an entry is pressed". Only names that came with the address are excepted, and these were typed. Without the fresh visit, the entry does follow a new name.
- What it did: the potatoes went back to Otis, Mabel and Ada, with no warning. The typed names weren't stored anywhere.
- A reload is enough. Finish the race, press *Replay*, rename Otis "Ann", reload, rename Priya "Zed", and press the entry. Both new names are lost.
- It happens to a "Not finished" race too, and to a match. Rename Otis "Ann", play a match and leave it. On a fresh visit, do the same with "Xia". The entry brings back Ann's match, though README.md says that it "gives way to the match that was left last".

**2. The same race is listed twice, and the copy pushes out another winner.**

- Input: finish seeds 1 to 8. With the arrow keys, move Otis left and then right, so that he's back where he was. Finish the race again.
- Right answer: the same eight entries. The phrase, the places and the seed are the same, and README.md says that "a race is listed once".
- What it did: "Priya #8" was listed twice, and seed 1's winner was dropped.
- The opening race is also listed twice after a press on Otis that slips 5 pixels and leaves him in his place, or after a space is added to the end of the phrase.

**3. On a phone that's turned sideways, the race plays with the keyhole off the screen.**

- Input: in a window 844 wide and 390 high, scroll down to *Start the race* and press it. Or press *Play a match*.
- Right answer: the cellar is in view, as it is on an upright phone. The match's ticket (464af09) asks for the heat's number and the champion to be "in view with the cellar" on a phone, and the present one expects phones to be turned.
- What it did: the cellar was 615 pixels high, so no scrolling shows all of it. With the button in view, its top 317 pixels were off the screen, with the keyhole, the climb, Otis and Priya. *Play a match* left the top 355 off the screen, and so they were when the champion was announced. Windows of 667 by 375 and 800 by 360 also hide the keyhole.

**4. A phrase of 32 characters loses its end if it has the emoji heart, or accents that are typed separately.**

- Input: enter "Happy anniversary Mum and Dad ❤️❤️". It has 32 characters, with each heart as an emoji keyboard gives it (U+2764 U+FE0F).
- Right answer: both hearts, and no warning. README.md allows 32 characters, and says that accents and invisible characters are dropped. With "♥♥" the page writes both, in 438 letter tiles.
- What it did: it wrote one heart, in 422 tiles, and said "Only the first 32 characters fit." "Feliz cumpleaños, querido José!!" loses its "!!" in the same way if its accents are combining marks, and is whole if they aren't.

### For the owner to decide

1. **Should *Forget these races* ask first, or have an undo?** One press erases every favorite, and the button can move under the pointer. Finish seeds 1 to 4, press *Add a potato* twice, and press seed 3's entry, at 1920 by 1000 or 390 by 800. The lineup gets shorter, and the button is now where the entry was. A double click is ignored, but a second press there 0.6 seconds later emptied the list for good.
2. **Should a decided match that came with the address be listed when it's left?** Finish a match, and open its address on another device. The page announces the champion, but after *Leave the match* the list is empty, and the standings can't be brought back from it. An unfinished match is listed when it's left.
