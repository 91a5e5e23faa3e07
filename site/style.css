@import "stet/look";

@palette { color: #f0b93a; gray: warm }

:root {
  --font-heading: "Iowan Old Style", "Palatino Linotype", Palatino, Georgia, serif;
  --radius: 8px;
  --night: #0f0c16;
  --slate: #1b1725;
  --edge: #322b42;
  --gold: #f5c451;
  --faint: #b1a8c0;
}

html, body, main.dark { background: var(--night) }

/* The cellar is as large as the window's height allows, with the controls beside it. */
main {
  display: grid;
  grid-template:
    "arena masthead" auto
    "arena controls" 1fr / minmax(0, max(32rem, (100dvh - 8.5rem) * 4 / 3)) 21.5rem;
  justify-content: center;
  gap: 0.9rem 1.5rem;
  padding: 1rem;
}

.masthead { grid-area: masthead }
.masthead h1 { margin: 0; color: var(--gold); font-size: 2rem; line-height: 1.1 }
.masthead p { margin: 0.3rem 0 0; color: var(--faint) }

.arena { grid-area: arena; align-self: start; position: sticky; top: 1rem }

.stage { position: relative; user-select: none; -webkit-user-select: none }
.stage svg { display: block; width: 100%; height: auto }
svg { stroke-linecap: round; stroke-linejoin: round }
#cellar { position: absolute; inset: 0; will-change: transform }
.name-tag { font-family: ui-monospace, Menlo, Consolas, monospace; font-weight: bold; text-anchor: middle }
.tips { fill: white; stroke-width: 16; stroke-opacity: 0.4; paint-order: stroke }

.transport { display: flex; flex-wrap: wrap; align-items: center; gap: 0.5rem; margin-top: 0.6rem }
.transport .primary { min-width: 10rem; font-weight: 650 }
.transport button { min-height: 2.75rem }
.transport input { flex: 1 1 8rem; width: auto; margin-inline: 0.4rem }

@media (max-width: 54rem) {
  main { grid-template: "masthead" "arena" "controls" / minmax(0, 1fr); padding: 0.75rem }
  .masthead h1 { font-size: 1.7rem }
  .arena { position: static }
}
