/* The visitor's screen, under a few isobars */
body:has(.welcome) {
  min-height: 100dvh;
  background:
    radial-gradient(circle at 88% 4%, transparent, var(--background) 75%),
    repeating-radial-gradient(circle at 88% 4%, transparent 0 46px, color-mix(in srgb, var(--width-color) 45%, transparent) 47px, transparent 48.5px),
    var(--selected);
}
.welcome {
  display: grid;
  grid-template: "title title" auto "example form" 1fr / minmax(0, 1fr) 22rem;
  align-items: start;
  gap: 2rem 1.5rem;
  max-width: 68rem;
  margin-inline: auto;
  padding: clamp(1.5rem, 9vh, 6rem) 1rem 2rem;
}
.welcome > hgroup { grid-area: title; display: grid; gap: 0.5rem }
.welcome > .sign-in { grid-area: form }
.welcome > .example { grid-area: example }
.welcome h1 { font-size: clamp(2rem, 5vw, 3.25rem); line-height: 1.1 }
.welcome h1 + p { font-size: 1.15rem }
.welcome .eyebrow { display: flex; align-items: center; gap: 0.5rem }
.welcome .chart-row { --name-width: 6.5rem; --cost-width: 5.5rem }

@media (width < 56rem) {
  .welcome { grid-template: "title" "form" "example" / minmax(0, 1fr) }
  .welcome > .sign-in { max-width: none }
}
