.examples { display: flex; flex-wrap: wrap; gap: 10px; margin-block: 14px }

figure {
  --token-size: clamp(26px, 7.4vw, 46px);
  flex: auto;
  margin: 0;
  padding: 10px 12px 12px;
  border-radius: 12px;
  background: var(--background);
}

figcaption { margin: 0 0 8px; color: var(--gold); font: italic 1rem var(--font-heading) }
figure div { display: flex; flex-wrap: wrap; align-items: center; gap: 3px }
h3 { margin: 14px 0 6px; font: italic 1.05rem var(--font-heading) }
li { margin-block: 6px }
.keys { display: block; columns: 12rem; column-gap: 32px }
.keys :global(div) { break-inside: avoid }
