@import "stet/look";

@palette { color: #2f6650; gray: warm }

:root {
  --font-size: 14px;
  --font-heading: "Iowan Old Style", "Palatino Linotype", Palatino, Georgia, "Liberation Serif", serif;
  --desk: light-dark(#f5f1e7, #171714);
  --paper: light-dark(#fffdf7, #34342d);
}

html, body { background: var(--desk); }

/* A route and a status each have one color, wherever they appear. */
.route-hub { --route: light-dark(#45423a, #d5d0c0); }
.route-hill { --route: light-dark(#77588f, #bba0d3); }
.route-coast { --route: light-dark(#27708f, #7dbbd8); }
.route-vale { --route: light-dark(#4c7838, #9bc586); }

.status-awaiting_van { --status: #e57b63; }
.status-on_van { --status: light-dark(#8c3020, #f5c0b2); }
.status-pickup_shelf { --status: light-dark(#eab03c, #dba638); }
.status-club_shelf { --status: #8299dc; }
.status-open_shelf { --status: light-dark(#c4baa2, #7d7767); }
.status-being_read { --status: light-dark(#93ba80, #54805a); }

.verdict-better { color: var(--success); font-weight: 600; }
.verdict-worse { color: var(--destructive); font-weight: 600; }
.verdict-same { color: var(--muted-foreground); font-weight: 400; }

.page > * { padding-inline: max(1rem, (100% - 92rem) / 2); }
main { display: flex; flex-direction: column; }

/* Messages, and whatever takes the focus, keep clear of the draft's bar. */
html:has(.draft-bar) { scroll-padding-bottom: 12rem; }

@supports (anchor-name: --draft-bar) {
  .page:has(.draft-bar) .toasts {
    position-anchor: --draft-bar;
    --toasts-inset: auto 1rem calc(anchor(top, 0px) + 0.5rem) auto;
  }

  .page:has(.draft-bar) ~ #notices {
    position-anchor: --draft-bar;
    bottom: calc(anchor(top, 0px) + 0.5rem);
  }
}

.top {
  position: sticky;
  top: 0;
  z-index: 5;
  display: flex;
  flex-wrap: wrap;
  align-items: center;
  justify-content: space-between;
  gap: 0.25rem 1rem;
  padding-block: 0.6rem;
  background: var(--desk);
}

.top h1 { display: flex; align-items: center; gap: 0.5rem; margin: 0; font-size: 1.5rem; }
.top > button { margin-inline-end: auto; }
.top h1 svg { color: var(--primary-text); }

.sheet {
  min-width: 0;
  border: 1px solid var(--border);
  border-radius: 12px;
  background: var(--card);
}

.county { overflow: hidden; container-type: inline-size; }

.console {
  display: grid;
  grid-template-columns: minmax(0, 1fr) 24.5rem;
  gap: 1rem;
  scroll-margin-top: 6rem;
}

/* The map sets the height of the row, and a long panel scrolls inside it. */
.side-panel { display: flex; flex-direction: column; min-height: 48rem; contain: size; }
.sheet [role="tablist"] { flex: none; margin: 0; padding: 0.25rem 1rem 0; }
.side-panel [role="tabpanel"] { flex: 1; margin: 0; padding: 0.9rem 1rem; overflow-y: auto; }
.side-panel h2 { margin: 0; }
h2 { font: 700 1.25rem/1.3 var(--font-heading); }

.studies { margin-block: 1rem; }
.studies [role="tabpanel"] { min-height: 22rem; margin: 0; padding: 1rem; }

/* A study has its words on one side, and its picture on the other. */
.study { display: grid; grid-template-columns: 20rem minmax(0, 1fr); gap: 1rem 2.5rem; }
.study h2, .study p { margin: 0 0 0.5rem; }
.study figure { margin: 0; }

@media (width < 64rem) {
  .console, .study { grid-template-columns: minmax(0, 1fr); }
  .side-panel { min-height: 0; contain: none; }
  .side-panel [role="tabpanel"] { max-height: 48rem; }
}

@media (width < 40rem) {
  .page > * { padding-inline: 0.5rem; }
  .top h1 { font-size: 1.25rem; }
  .top > button { margin-inline-end: 0; }
}
