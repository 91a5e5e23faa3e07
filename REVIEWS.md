# Reviews

## 2027-01-08, at 35b5088

I drove the built page in headless Chromium, by mouse, keys and emulated touch, at widths from 360 to 1360. No other browser or real phone was tried. I tried:

- 170 random and heaped races on a phone's screen. Every one kept its tile count and had one winner. No tag moved during a race, missed a press, or covered the phrase, its own face or another tag.
- Odd phrases and names (emoji, accents, markup, control characters, Hebrew and Arabic), and a 620-tile phrase played to its end.
- Matches that were replayed, reloaded, left, started again and brought back, and their posters as a browser shows them.
- Two tabs finishing at once, forgetting, full and corrupt storage, a full list, and links that were cut short or out of range.

### Bugs, worst first

Each starts from the opening race, with nothing stored.

**1. Pressing the oldest "Not finished" entry drops it from a full list, with its counted heats.**

- Input: use seed 1, play a match, finish two heats, and leave it. For each of seeds 2 to 8, press *Play a match* and then *Leave the match*. Eight matches are now listed as "Not finished". Press the one with seed 1. Then open the page afresh, with no link.
- Right answer: that match is still listed, and seed 2's has gone. README.md says that the list keeps the races that were seen last, and seed 1's was the very last. A winner that's pressed is kept in this way.
- What it did: the press brought the match back and erased its entry, with no warning. Seeds 2 to 8 stayed. After the fresh visit, the match and its standings (Mabel 3+1, Otis 0+3, Priya 1+0) couldn't be brought back.
- An ordinary race is lost in the same way. With eight unfinished races listed and a ninth on show, press the oldest and then *Pick a new seed*. The two-tab model in history.tests expects this too, so it doesn't catch it.

**2. A name is drawn under 12 pixels when there's room for all of them at 12.**

- Input: in a window 390 wide, "Happy 90th great-grandmother", with five potatoes in a row below it. In the lineup's order they're Christopher (Ivory Russet), Alexandria (Pink Désirée), Elizabeth (Violet Baron), Jonathan (Amber Finger) and Priya (Blue Boffin). In the link, their spots have x of 441, 299, 602, 138 and 745, and y of 791.
- Right answer: all five at 12 pixels or more, as the ticket asks. README.md allows less only where nothing fits. With the same potatoes in the same places, and only the lineup reversed, the page itself draws all five at 12.1.
- What it did: Elizabeth was drawn at 11.4 pixels.
- Of 900 heaps of three to five potatoes with those names, 13 had a name that fell short at this width. In 6 of those, reversing the lineup found room for all.

**3. A Hebrew or Arabic name scrambles its line of a poster's standings.**

- Input: rename Otis "שרה", play a match, and save heat 1's poster.
- Right answer: the place, the name and then the points, as in Mabel's "2. Mabel · 1 point · wrote 91 tiles".
- What it did: the name and the score change places. From left to right, the line shows `3. 0 · NAME points · wrote 96 tiles`. "محمد" does the same.
- A name in a stranger's link that begins with U+202E turns whole captions around, so that a poster says "!hctam eht sniw sitO".

**4. An emoji counts as two of a name's 12 characters.**

- Input: enter "Grandma Jo 🥔", which has 12 characters, as a name.
- Right answer: the whole name, since README.md allows 12 characters.
- What it did: it left off the 🥔, and said nothing. "Siân 🎉🎉🎉🎉🎉", which has 10, kept only three of its emoji.

### For the owner to decide

These are gaps that README.md or a claim allows, and that could still hurt someone.

1. **Should 12 pixels give way in a crowd?** The ticket makes no exception, but README.md does. In the 170 races, 7 of 638 names fell short, all in heaps, and the smallest was 7.7 pixels. A name can also reach 12 pixels by being squeezed: with bug 2's lineup reversed, "Christopher" is 32 pixels wide, where it's usually 80. In a match nobody can drag a potato clear.
2. **Should starting a match again erase its counted heats?** Finish two heats and leave, then press *Play a match* and leave at once. The entry now comes back at heat 1 with no points, and there's no warning. After leaving, *Play a match* looks like the way to carry on.
3. **Should a rematch with other friends be lost when it's left?** Finish the opening match, leave, rename Otis "Ann", play two heats of a new match, and leave. Only the first match is listed, and Ann's can't be brought back.
4. **Should a name be able to overrun a tag that hasn't grown?** At 1360 wide, "ᙱᙱᙱᙱᙱᙱ" is 171 pixels wide on a tag of 80. It takes letters from a wide fallback font. This machine has no fonts for Indian scripts, so try those on a real device.

The other gaps that I tried seem harmless. A tag covered at most about 3 pixels of a rival's crown. The address trailed a burst of 100 or more changes by up to about half a second, and a reload within that time lost the last change.
