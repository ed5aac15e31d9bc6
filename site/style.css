@import "stet/look";

@palette { color: #0b7a75; gray: warm }

:root {
  --radius: 0.8rem;
  --font-size: 1rem;
  --font-sans: ui-rounded, "Nunito", "Segoe UI", Roboto, Arial, sans-serif;

  --ink: #25304a;
  --soft-ink: #565f75;
  --line: #dccfb6;
  --paper: #fff8ea;
  --butter: #ffefb3;
  --sun: #ffd23f;
  --alarm: #c4261d;

  /* Inside and outside dimensions have these colors wherever they appear. */
  --inside: #0b7a75;
  --outside: #7b3fc4;
}

:root, .light { --background: var(--paper); --foreground: var(--ink); }

h1, p { margin: 0; }
h1 { font-size: 1.65rem; font-weight: 800; line-height: 1.15; outline: none; }

button.chunky {
  min-height: 3.25rem;
  padding-inline: 1.4rem;
  border: 2px solid var(--ink);
  border-radius: 2rem;
  box-shadow: 0 3px 0 var(--ink);
  font-size: 1.1rem;
  font-weight: 700;
}

button.chunky:not(.primary) { background: white; }
button.chunky:active { translate: 0 3px; box-shadow: none; }

dialog button { min-height: 3rem; }

.complaint { color: var(--alarm); font-size: 0.9rem; font-weight: 600; line-height: 1.25; }
.caution { padding: 0.5rem 0.8rem; border: 2px dashed var(--ink); border-radius: 0.6rem; background: white; font-size: 0.95rem; font-weight: 600; }

@media print {
  :root { --paper: white; font-size: 13px; }
}
