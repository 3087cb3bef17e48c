@import "stet/look";

@palette { color: #3b4fc4; gray: cool }

:root { --font-size: 15px; --radius: 10px }

main, dialog { overflow-wrap: anywhere }
dialog:not(.confirm, .sign-in-again) { width: 34rem }

.me { flex-wrap: nowrap }
.me a { overflow: hidden; color: inherit; text-decoration: none; text-overflow: ellipsis; white-space: nowrap }

.cards { display: grid; gap: 1rem; grid-template-columns: repeat(auto-fill, minmax(min(22rem, 100%), 1fr)) }
.cards > .card { --gap: 0.625rem; align-content: start }

/* Signing in */
.lobby { max-width: 28rem; padding-top: 10vh }
.lobby > hgroup { display: grid; gap: 0.5rem; justify-items: center; text-align: center }
.lobby > hgroup svg { width: 3rem; height: 3rem; color: var(--primary-text) }
.lobby .name { color: var(--foreground); font-size: 1.5rem; font-weight: 700; letter-spacing: -0.02em }
.sign-in { width: 100%; max-width: 24rem; margin-inline: auto }
.sign-in h1 { font-size: 1.125rem }
.signed-out { visibility: hidden }
.sign-in-again { width: 26rem; border: 0; background: none; box-shadow: none }
.sign-in-again[open] { display: grid; gap: 1rem }
.sign-in-again > .row { order: -1 }
.sign-in-again::backdrop { background: var(--background) }
fieldset[name=code] { display: contents }
