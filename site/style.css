@import "stet/look";

@palette { color: #24587a; gray: warm }

:root {
  --font-heading: "Iowan Old Style", Charter, "Bitstream Charter", Georgia, serif;
  --paper: light-dark(#f7f3ec, #161412);
  --ochre: light-dark(#b0450f, #f59a62);
  --slate: light-dark(#24587a, #8cc0e4);
  --gum: light-dark(#35704a, #86c99c);
  --stone: light-dark(#756c62, #a59c91);
  --sky: light-dark(#177f91, #62cadb);
}

body { background: var(--paper); }

/* Each standing has one colour, wherever it's shown. */
.is-unexplained { --tone: var(--ochre); }
.is-to_review { --tone: var(--slate); }
.is-paired { --tone: var(--gum); }

/* So does each kind of candidate. */
.mark-lead { --mark: var(--slate); }
.mark-confirmed { --mark: var(--gum); }
.mark-unlike, .mark-rejected { --mark: var(--stone); }

.shell > header { padding-inline: max(clamp(0.75rem, 2vw, 1.75rem), (100% - 84.5rem) / 2); }

.desk {
  display: grid;
  grid-template-columns: minmax(0, 1fr);
  gap: 1.25rem;
  align-content: start;
  width: 100%;
  max-width: 88rem;
  margin-inline: auto;
  padding: 1.25rem clamp(0.75rem, 2vw, 1.75rem) 3rem;
  overflow-wrap: break-word;
}

.desk:has(.unsaved) { padding-bottom: 7rem; }

.masthead { display: flex; flex-wrap: wrap; gap: 1rem 2.5rem; align-items: center; }
.masthead hgroup { flex: 1 1 18rem; margin: 0; }
.masthead h1 { font-size: 1.9rem; }

.sheet-of-paper {
  display: grid;
  grid-template-columns: minmax(0, 1fr);
  gap: 1.1rem;
  align-content: start;
  padding: clamp(0.9rem, 2vw, 1.5rem);
  border: 1px solid var(--border);
  border-radius: var(--radius);
  background: var(--card);
}

.sheet-of-paper tr { --row-background: var(--card); }

.sheet-of-paper h2 { margin: 0; font-family: var(--font-heading); }
section.sheet-of-paper h2 { font-size: 1.3rem; }
.halves { display: grid; grid-template-columns: repeat(auto-fit, minmax(min(26rem, 100%), 1fr)); gap: 1.25rem; align-items: start; }

.form-dialog { width: min(42rem, 100vw - 1.5rem); max-width: none; }
.fields { display: grid; grid-template-columns: repeat(auto-fit, minmax(9rem, 1fr)); gap: 0.75rem; align-items: start; }
.with-button { display: grid; grid-template-columns: minmax(0, 1fr) auto; gap: 0.75rem; align-items: end; }
.preview { margin: 0; font-size: 0.85rem; color: var(--muted-foreground); }

.choices { display: flex; flex-flow: row wrap; gap: 0.35rem; }
.choices label { gap: 0.35rem; padding: 0.3rem 0.6rem; border: 1px solid var(--border); border-radius: 1rem; }
.choices label:has(:checked) { border-color: var(--slate); background: color-mix(in srgb, var(--slate) 10%, transparent); }
