/* Signing in, and the bar along the top */
.sign-in { width: 100%; max-width: 24rem; margin-inline: auto }
.signed-out { visibility: hidden }
.sign-in-again { width: 26rem; border: 0; background: none; box-shadow: none }
.sign-in-again[open] { display: grid; gap: 1rem }
.sign-in-again > .row { order: -1 }
.sign-in-again::backdrop { background: var(--background) }
fieldset[name=code] { display: contents }

.masthead {
  --background: #0c2740;
  --popover: #12324f;
  --secondary: #1b4166;
  --accent: #1b4166;
  --border: #1b4166;
  --muted-foreground: #b4c7d9;
  background: var(--background);
}
.alert { max-width: none }

/* Forms */
.field { display: grid; gap: 0.3rem; align-content: start }
.field-row { display: grid; grid-auto-flow: column; grid-auto-columns: minmax(0, 1fr); gap: 1rem }
fieldset.bare { min-width: 0; margin: 0; padding: 0; border: 0 }
.hint { margin-top: -0.6rem }
input.short { max-width: 15rem }
.short-form { max-width: 28rem }
.question-form { max-width: 44rem }
.figures input { font-size: 1.5rem; font-weight: 600; height: auto; padding-block: 0.4rem }

/* Layout and text */
.with-aside {
  display: grid;
  grid-template-columns: minmax(0, 1fr) 19rem;
  gap: 1.5rem;
  align-items: start;
}
.aside-first > aside { order: 1 }
.shortcuts-list { display: grid; gap: 0.6rem; list-style: none; margin: 0; padding: 0 }
.shortcuts-list button { text-align: start; white-space: normal }
.eyebrow {
  font-size: 0.75rem;
  font-weight: 600;
  letter-spacing: 0.06em;
  text-transform: uppercase;
  color: var(--primary-text);
}
.card.empty { padding-block: 3.5rem }
main h1 { overflow-wrap: anywhere }
.remark { white-space: pre-line; overflow-wrap: anywhere }
.facts { display: flex; flex-wrap: wrap; gap: 0.75rem 2.5rem; padding-bottom: 0.5rem }
.facts dt { font-size: 0.8rem; color: var(--muted-foreground) }
.facts dd { margin: 0; font-weight: 550 }
.list.compact > li { padding-block: 0.4rem; min-height: 0; align-items: center }

@media (width < 56rem) {
  .with-aside { grid-template-columns: minmax(0, 1fr) }
  .aside-first > aside { order: 0 }
}

/* A lead's five links don't fit beside the app's name with their icons. */
@media (48rem < width < 60rem) {
  .masthead nav svg { display: none }
}
