# Potato Letter Race

Type a phrase, and rival mosaic potatoes spend their own tiles sprouting through its letters. When it's full they bolt for the cellar keyhole on whatever they have left, and the winner bursts into leaf.

It's a web page of HTML and SVG, written in Stet. Stet's pages are experimental, and this one has been tried only in Chromium.

    stet run --watch    # serves the page, and prints its address
    stet test           # needs Node 22.15 or later, and Chromium
    stet prove
    stet release        # writes the site to site/dist

## Playing

- **Type a phrase** of up to 32 characters. The alphabet has A to Z, digits and `! ? . , ' " : - + = / ( ) & # @ ♥`. Accents are dropped, and the page names anything else that it leaves out.
- **Place two to five potatoes.** Tap the wall to drop one in, and move one by dragging or with the arrow keys. It rolls clear of the phrase, the light and its rivals. Name them, and pick from five varieties, each with its own color, face and knack.
- **Start the race.** You can pause it and scrub through it. Any change but a name rewinds it. *Replay* shows the same race, and *Race again* picks a new seed.
- **Keep a favorite.** *Save a poster* downloads one SVG file that loops in a browser. The page's address holds the race, so a link replays it. The last eight finishes are listed until you reload.

Each potato starts with enough tiles for a root, an even share of the phrase and the 14-tile climb. Writing more makes it lighter, so it climbs faster, but a hog has spent its climb on letters and stalls. It also has 60 tiles that it can't race with: a husk for its face, and a bud that opens only in the light. Between letters a sprout slips along the grout as a thin thread, which costs time but no tiles.

## The rules that it keeps

The proofs are about `run` in site/src/rules/race.stet, which works out a whole race, and they hold for every cellar, placement and seed. They show that it always ends, but don't rule out a panic, such as an overflow. That's only tested.

| Rule | Proved | Only tested |
|-|-|-|
| The number of tiles never changes, leaves included. | After every move, what's left of a potato plus its root, lettering, climb and leaves is what it started with. | The page draws each tile once, in every frame, and the poster has the same tiles. Apart from leaves, no two end up in one cell. |
| The phrase ends complete and easy to read. | Every groove gets a tile, lettering goes only in grooves, and no root or climb puts a tile on the phrase's panel. | The grooves spell what was typed, letters don't touch, the panel gives them a margin, and the leaves stay above them. The letters' shapes and colors were judged by eye. |
| At least one potato can reach the light. | Exactly one potato pays for all 14 tiles of the climb and grows leaves. | Those 14 cells lead from the panel to the keyhole. |
| The same placement and seed replay the same race. | There's no claim, but the compiler checks that working out a race uses no clock or outside randomness. | Running a setup twice, replaying it, or opening its link gives the same race. |

Finding room for the potatoes, the commentary, the scores, the controls, the links and the poster's animation are tested, and not proved. A link replays its race only for as long as the race's tuning stays the same.

## The code

- site/src/rules/ has the alphabet, the cellar and the race, with no vars or views.
- site/src/art/ turns a race into shapes, which the page and the poster share.
- The rest of site/src/ is the page. Its state is in game.stet and playback.stet.

The page uses Stet's look, icons and toasts. It leaves out the dialog, which would have previewed the poster, since showing an SVG file in a page takes an opt-out from Stet's safety checks.
