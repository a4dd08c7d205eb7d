@import "stet/look";

@palette { color: #17506e; gray: cool }

:root {
  --font-size: 14px;
  --radius: 8px;
  --ink: #0e2a3c;
  --sea: light-dark(#edf2f5, #0d151b);
  --veil: color-mix(in srgb, var(--card) 45%, transparent);
  --lifted: light-dark(#d5ecdc, #1f4030);
  --on-lifted: light-dark(#17552e, #b4e6c5);
}

/* Anything that stands for a level takes its colors from these. */
[data-level] {
  --level-soft: color-mix(in srgb, var(--level) 42%, var(--card));
  --on-level: #1d1600;
}

[data-level="clear"] { --level: light-dark(#dde5ea, #2b3842); --on-level: var(--foreground); }
[data-level="yellow"] { --level: #ffd91f; }
[data-level="orange"] { --level: #ff8c1a; }
[data-level="red"] { --level: #cc1425; --on-level: #fff; }

html, body { background: var(--sea); }

.masthead {
  display: flex;
  flex-wrap: wrap;
  align-items: center;
  gap: 0.4rem 0.7rem;
  min-height: 3.5rem;
  padding: 0.4rem 1.25rem;
  background: var(--ink);
  color: #fff;
}

.masthead > svg { width: 1.5rem; height: 1.5rem; color: #ffd91f; }
.masthead h1 { margin: 0; font-size: 1.2rem; color: inherit; }

.tagline {
  flex: 1 1 0;
  overflow: hidden;
  white-space: nowrap;
  text-overflow: ellipsis;
  margin: 0 0 0 0.4rem;
  color: #b5cbd9;
}

.tools { display: flex; align-items: center; gap: 0.15rem; background: none; }

.clock small {
  padding: 0.1rem 0.5rem;
  border-radius: 1rem;
  background: #ffd91f;
  color: #1d1600;
  font-weight: 600;
}

.clock { margin: 0 0 0 auto; font-variant-numeric: tabular-nums; }

.desk > main {
  display: grid;
  grid-template-columns: minmax(0, 1fr) 30rem;
  align-items: start;
  gap: 1rem;
  max-width: 120rem;
  margin-inline: auto;
  padding: 1rem 1.25rem;
}

.pictures { display: grid; grid-template-columns: minmax(0, 1fr); gap: 1rem; }
.card { background: var(--card); }

.panel {
  position: sticky;
  top: 1rem;
  display: flex;
  flex-direction: column;
  height: calc(100dvh - 5.5rem);
  padding: 0;
  overflow: hidden;
}

.panel [role="tablist"] { flex: none; padding-inline: 1rem; }

.nearly-full, .unread { flex: none; margin: 0.9rem 1rem 0; }
.unread { display: grid; justify-items: start; gap: 0.5rem; }
.unread p { margin: 0; }

.panel [role="tabpanel"] {
  flex: 1;
  min-height: 0;
  display: flex;
  flex-direction: column;
  margin: 0;
  padding: 0;
}

.count {
  min-width: 1.25rem;
  padding-inline: 0.3rem;
  border-radius: 1rem;
  background: var(--primary);
  color: var(--primary-foreground);
  font-size: 0.72rem;
  line-height: 1.25rem;
  text-align: center;
}

.panel-body {
  flex: 1;
  min-height: 0;
  display: flex;
  flex-direction: column;
  gap: 0.6rem;
  padding: 0.9rem 1rem;
  overflow-y: auto;
  position: relative;
}

.panel-body > * { flex: none; margin: 0; }

.panel-foot {
  display: flex;
  flex-wrap: wrap;
  align-items: center;
  gap: 0.5rem;
  padding: 0.7rem 1rem;
  border-top: 1px solid var(--border);
}

.panel-foot > :first-child { margin: 0 auto 0 0; }

/* A toast that stays until it's dismissed mustn't cover the panel's buttons. */
.toasts { --toasts-inset: auto auto 1rem 1rem; }

/* Stet moves notices into an open dialog. They could cover a question, so they wait for its answer. */
[role="alertdialog"] > :is(.toasts, #notices) { display: none; }

/* A refusal needs no button but its × (refusal_notice.stet). */
.toast button:empty { display: none; }

dialog.take-over[open] {
  display: flex;
  flex-direction: column;
  gap: 0;
  width: 42rem;
  max-width: calc(100vw - 1rem);
  max-height: calc(100dvh - 1rem);
  padding: 0;
}

.bare { margin: 0; padding: 0; list-style: none; }
.bare > li { margin: 0; }

/* A list of cards, one of which is open. */
.accordion { display: grid; grid-template-columns: minmax(0, 1fr); gap: 0.4rem; outline: none; }

.accordion > li {
  border: 1px solid var(--border);
  border-radius: var(--radius);
  scroll-margin: 1rem;
}

.accordion > .open { border-color: var(--primary); box-shadow: 0 2px 10px #0e2a3c22; }

.accordion .head {
  display: flex;
  align-items: center;
  gap: 0.65rem;
  width: 100%;
  padding: 0.5rem 0.65rem;
  border-radius: var(--radius);
  text-align: start;
}

.accordion .names { flex: 1; min-width: 0; display: grid; line-height: 1.3; }
.accordion .names small { color: var(--muted-foreground); }

.accordion .details {
  display: grid;
  grid-template-columns: minmax(0, 1fr);
  gap: 0.7rem;
  padding: 0.2rem 0.65rem 0.7rem;
}

@media (max-width: 1270px) {
  .tagline { display: none; }
}

@media (max-width: 1100px) {
  .desk > main { grid-template-columns: minmax(0, 1fr); padding: 0.6rem; }
  .panel { position: static; height: auto; }

  /* An empty chart mustn't be all that the first screen shows of a desk that couldn't be read. */
  .panel:has(> .unread) { order: -1; }
  .toasts { --toasts-inset: auto 1rem 5rem auto; }
}

@media (max-width: 700px) {
  .masthead { gap: 0.1rem 0.6rem; padding: 0.6rem 0.8rem 0.3rem; }
  .masthead h1 { flex: 1 0 80%; }
  .clock { margin: 0 auto 0 0; font-size: 0.85rem; }
}
