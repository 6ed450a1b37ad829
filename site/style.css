@import "stet/look";

@palette { color: #f3c877; gray: cool }

/* The page is always dark, since the controls stand on the ground at the foot of the picture. */
:root {
  --font-heading: "Iowan Old Style", "Palatino Linotype", Palatino, Georgia, serif;
  --background: #0f1a28;
  --panel: #182739;
  --popover: #182739;
  --muted-foreground: #a9b8cb;
  --gold: #f3c877;
  --clash: #ff7d8f;
  --upper-bird: #ffb9a6;
  --lower-bird: #9fdcf0;
  --radius: 10px;
}

main {
  display: grid;
  grid-template-columns: minmax(0, 1fr);
  gap: 10px;
  max-width: 62rem;
  margin-inline: auto;
  padding: 0 16px 24px;
}

.commentary {
  min-height: 1.5em;
  margin: 0;
  font: 1.15rem/1.4 var(--font-heading);
  text-align: center;
}
