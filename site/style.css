@import "stet/look";

/* The build works out the page's colors from this one. */
@palette { color: #1f6f8b; gray: warm }

:root { --radius: 0.625rem }

/* Changes to the look */
.flow > .stats { padding-bottom: 0.75rem }
.flow > .alert { max-width: none }
.flow > .alert + .stats { margin-top: 1.5rem }
.list small { white-space: normal }
form > p { margin-block: 0 }

/* Text */
.capitalized { text-transform: capitalize }
.note { white-space: pre-line; overflow-wrap: anywhere }
.back { display: inline-flex; align-items: center; gap: 0.375rem; width: fit-content; text-decoration: none }
.details { display: grid; grid-template-columns: auto 1fr; gap: 0.5rem 2rem; align-items: baseline }
.details dt { color: var(--muted-foreground) }
.details dd { margin: 0 }

/* Forms */
.fields { display: grid; grid-template-columns: repeat(auto-fit, minmax(7.5rem, 1fr)); gap: 1rem; align-items: start }
.narrow-form { max-width: 30rem }
.narrow-form input { width: 100% }
.private-search { display: block; max-width: none }
dialog.roomy { width: 38rem }

/* A grade has the same color wherever it's shown, and a better grade stands out more. */
.grade-a { --grade: light-dark(#14506a, #a8dff0); --on-grade: light-dark(#fff, #10232b) }
.grade-b { --grade: light-dark(#58aac6, #55a7c4); --on-grade: #0b1f27 }
.grade-c { --grade: light-dark(#bfe0ea, #2c6076); --on-grade: light-dark(#10232b, #fff) }
.grade { display: inline-grid; place-items: center; flex: none; width: 1.5rem; height: 1.5rem; border-radius: 0.375rem; background: var(--grade); color: var(--on-grade); font-size: 0.8125rem; font-weight: 700 }
.needs { display: inline-flex; align-items: center; gap: 0.5rem }

/* The frame */
.me { flex-wrap: nowrap }
.me > a { display: flex; align-items: center; gap: 0.5rem; min-width: 0; color: inherit; text-decoration: none; line-height: 1.25; overflow-wrap: anywhere }
.me small { display: block; color: var(--muted-foreground); text-transform: capitalize }
.dead-end { max-width: 28rem; margin: 15vh auto 0 }
.dead-end h1, .doorway h1 { font-size: 1.25rem }

/* Signing in */
.doorway { display: grid; align-content: center; gap: 2rem; min-height: 100dvh; max-width: 27rem; margin-inline: auto; padding: 1.5rem }
.doorway > header { display: grid; justify-items: center; gap: 0.375rem; text-align: center }
.doorway > header svg { width: 3rem; height: 3rem; color: var(--primary-text) }
.doorway > header strong { font-size: 1.5rem }
.doorway > header p { color: var(--muted-foreground) }
.signed-out { visibility: hidden }
.sign-in-again { width: 26rem; border: 0; background: none; box-shadow: none }
.sign-in-again[open] { display: grid; gap: 1rem }
.sign-in-again > .row { order: -1 }
.sign-in-again::backdrop { background: var(--background) }
fieldset[name=code] { display: contents }
