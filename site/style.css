@import "stet/look";
@import "./shores.css";
@import "./controls.css";

@palette { color: #f3c877; gray: cool }

/* The page is always dark, since the controls stand on the ground at the foot of the picture. */
:root {
  color-scheme: dark;
  --font-heading: "Iowan Old Style", "Palatino Linotype", Palatino, Georgia, serif;
  --background: light-dark(#fff, #0f1a28);
  --popover: light-dark(#fff, #182739);
  --secondary: light-dark(#eee, #1d2d41);
  --accent: light-dark(#eee, #203044);
  --panel: #182739;
  --gold: #f3c877;
  --clash: #ff7d8f;
  --upper-bird: #ffb9a6;
  --lower-bird: #9fdcf0;
  --radius: 10px;
}

main {
  display: grid;
  grid-template-columns: minmax(0, 1fr);
  gap: 10px;
  max-width: 62rem;
  margin-inline: auto;
  padding: 0 16px 24px;
}

/* It keeps its height as the words change, so that the buttons below don't move. */
.narration { display: grid; align-content: center; min-height: 3rem; text-align: center }
.narration p { margin: 0 }
.commentary { font: 1.15rem/1.35 var(--font-heading) }
.commentary.opening { margin-block: 3rem; text-align: center }
.commentary.stuck { color: #ffb0bb }
.tip { color: var(--muted-foreground); font-size: 0.9rem; line-height: 1.35 }

.unkept { margin: 0; padding: 0 4px; color: #ffb0bb; font-size: 0.85rem }

/* It floats over the sky. */
.masthead {
  position: absolute;
  inset: 0 0 auto;
  z-index: 1;
  display: flex;
  align-items: start;
  gap: 6px;
  padding: 12px 20px;
  color: #fff;
}

.masthead hgroup { margin-right: auto }
.masthead p { margin: 0; color: #fff; font-size: 0.9rem; opacity: 0.9 }

.masthead h1 {
  margin: 0;
  font: 500 clamp(1.1rem, 4.6vw, 1.7rem) var(--font-heading);
}

.masthead button { background: #0f1a2855; color: #fff }
.masthead button:hover { background: #0f1a2899 }

.wide-dialog { width: min(50rem, 100vw - 20px); max-width: none }
.wide-dialog > header { display: flex; align-items: center; gap: 12px; margin: 0 0 8px }
.wide-dialog h2 { margin: 0 auto 0 0; font: 500 1.6rem var(--font-heading) }

@media (width < 640px) {
  main { gap: 8px; padding-inline: 10px }
  .masthead { padding: 8px 10px }
  .narration { min-height: 4.8rem }
  .commentary { font-size: 1rem }
  .tip { font-size: 0.82rem }
}

@media (prefers-reduced-motion: reduce) {
  *, ::before { animation: none !important; transition: none !important; scroll-behavior: auto !important }
}
