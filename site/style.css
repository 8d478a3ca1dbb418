@import "stet/look";

@palette { color: #2c5a4c; gray: warm }

:root {
  --font-heading: "Iowan Old Style", "Palatino Linotype", Palatino, Georgia, serif;
  --radius: 6px;
  --paper: light-dark(#faf7f0, #191815);
  --slate: light-dark(#625e56, #aaa59a);
  --moss: light-dark(#2c6a4f, #7fc7a4);
  --ochre: light-dark(#8a5a00, #e6b455);
  --brick: light-dark(#a53a28, #f0937f);
  --indigo: light-dark(#38578f, #9ab6ec);
}

@media screen {
  body { background: var(--paper) }
}

@media print {
  .shell > header, .toasts { display: none }
}

.alert { max-width: none }
h1 { font-size: 2rem }
h2 { font-family: var(--font-heading); font-size: 1.25rem }
.brand { font-family: var(--font-heading); font-size: 1.1rem; line-height: 1.1 }

/* Details of work are part of the record, so they're never cut short. */
.list small { white-space: normal }

/* Each level and stage has a tone, which its badge and its pin on the map both use. */
.level-exempt, .stage-closed { --tone: var(--slate) }
.level-staff, .stage-to_sign, .stage-to_decide { --tone: var(--moss) }
.level-hearing, .stage-first_notices, .stage-unbooked { --tone: var(--ochre) }
.level-full, .stage-fresh_notices { --tone: var(--brick) }
.stage-waiting { --tone: var(--indigo) }

.level {
  padding: 0.15em 0.6em;
  border-radius: 4px;
  background: color-mix(in srgb, var(--tone) 13%, transparent);
  color: var(--tone);
  font-size: 0.8125rem;
  font-weight: 600;
  white-space: nowrap;
}

.stage { white-space: nowrap }

.stage::before {
  content: "";
  display: inline-block;
  width: 0.6em;
  height: 0.6em;
  margin-inline-end: 0.5em;
  border-radius: 50%;
  background: var(--tone);
}

/* Maps */
.tint-plain { --tint: light-dark(#f4ecd8, #2b2922) }
.tint-site { --tint: light-dark(#eeb3a3, #74372b) }
.tint-owed { --tint: light-dark(#f7d88b, #5f4a1a) }
.tint-told { --tint: light-dark(#bfdcc6, #28503c) }
.pickable { cursor: pointer }
.pickable:hover { filter: brightness(0.92) }

.map {
  margin-inline: 0;
  overflow: hidden;
  border: 1px solid var(--border);
  border-radius: 10px;
  background: var(--card);
}

.overview { max-width: 50rem; margin-inline: auto }

.map-key {
  display: flex;
  flex-wrap: wrap;
  gap: 0.25rem 1.25rem;
  margin: 0;
  padding: 0.5rem 0.875rem;
  color: var(--muted-foreground);
  font-size: 0.8125rem;
  list-style: none;
}

.map-key li { display: flex; align-items: center; gap: 0.4rem; margin: 0 }
.map-key .hint { margin-inline-start: auto }
.map-key svg { height: 1.25rem }

/* Two columns, which become one on a narrow screen. */
.spread { display: grid; grid-template-columns: minmax(0, 1fr); gap: 2rem; align-items: start }

@media (width > 60rem) {
  .spread { grid-template-columns: minmax(0, 5fr) minmax(0, 7fr) }
}

:is(.findings, .alert) + .spread { margin-top: 1.75rem }
.sections { display: grid; grid-template-columns: minmax(0, 1fr); gap: 2rem }
.chips { display: flex; flex-wrap: wrap; gap: 0.375rem }
.field-row { display: flex; align-items: end; gap: 0.5rem }
.field-row > label { flex: 1; min-width: 0 }
.field-row [role=combobox] { margin-bottom: -0.375rem }

/* Cases */
.next-step {
  display: flex;
  flex-wrap: wrap;
  align-items: center;
  justify-content: space-between;
  gap: 0.75rem 2rem;
  padding: 1rem 1.25rem;
  border: 1px solid color-mix(in srgb, var(--tone) 35%, transparent);
  border-radius: 10px;
  background: color-mix(in srgb, var(--tone) 8%, var(--card));
}

.next-step h2 { color: var(--tone) }

.findings {
  display: flex;
  flex-wrap: wrap;
  gap: 1px;
  overflow: hidden;
  border: 1px solid var(--border);
  border-radius: 10px;
  background: var(--border);
}

.findings > div { flex: 1 1 12.5rem; padding: 0.875rem 1.25rem; background: var(--card) }
.findings dt { display: flex; align-items: center; gap: 0.4rem }
.findings :is(dt, dd) { margin: 0; color: var(--muted-foreground); font-size: 0.875rem }
.findings dt + dd { color: var(--tone, var(--foreground)); font: 700 1.5rem/1.5 var(--font-heading) }
.notice-list { max-height: 40rem }
.notice-list .send-again { display: block; margin-bottom: 0.125rem }

.case-number {
  display: grid;
  flex: none;
  place-items: center;
  width: 2rem;
  height: 2rem;
  border-radius: 50%;
  background: var(--tone);
  color: var(--card);
  font-weight: 700;
}
