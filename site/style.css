@import "stet/look";

@palette { color: #3b4fc4; gray: cool }

:root { --font-size: 15px; --radius: 10px }

main, dialog { overflow-wrap: anywhere }
dialog:not(.confirm, .sign-in-again) { width: 34rem }

.me { flex-wrap: nowrap }
.me a { overflow: hidden; color: inherit; text-decoration: none; text-overflow: ellipsis; white-space: nowrap }

.cards { display: grid; gap: 1rem; grid-template-columns: repeat(auto-fill, minmax(min(22rem, 100%), 1fr)) }
.cards > .card { --gap: 0.625rem; align-content: start }

/* Signing in */
.lobby { max-width: 28rem; padding-top: 10vh }
.lobby > hgroup { display: grid; gap: 0.5rem; justify-items: center; text-align: center }
.lobby > hgroup svg { width: 3rem; height: 3rem; color: var(--primary-text) }
.lobby .name { color: var(--foreground); font-size: 1.5rem; font-weight: 700; letter-spacing: -0.02em }
.sign-in { width: 100%; max-width: 24rem; margin-inline: auto }
.sign-in h1 { font-size: 1.125rem }
.signed-out { visibility: hidden }
.sign-in-again { width: 26rem; border: 0; background: none; box-shadow: none }
.sign-in-again[open] { display: grid; gap: 1rem }
.sign-in-again > .row { order: -1 }
.sign-in-again::backdrop { background: var(--background) }
fieldset[name=code] { display: contents }

/* Choosing a team */
.new-request { max-width: 48rem }
textarea { min-height: 5.5rem }
.team-picker { display: grid; gap: 0.5rem; grid-template-columns: repeat(auto-fill, minmax(min(14rem, 100%), 1fr)) }
.team-picker label { align-items: start; height: 100%; padding: 0.75rem; border: 1px solid var(--border); border-radius: var(--radius); cursor: pointer }
.team-picker label:hover { background: var(--muted) }
.team-picker label:has(:checked) { border-color: var(--ring); background: var(--selected) }
.team-picker label:has(:disabled) { opacity: 0.6; cursor: not-allowed }
.team-picker input { margin-top: 0.2rem }
.team-picker label > span { display: grid; gap: 0.25rem; justify-items: start }

/* Who holds a request */
.tone-primary { --tone: var(--primary-text); --tone-soft: var(--selected) }
.tone-warning { --tone: var(--warning); --tone-soft: var(--warning-soft) }
.tone-danger { --tone: var(--destructive); --tone-soft: var(--destructive-soft) }
.tone-success { --tone: var(--success); --tone-soft: var(--success-soft) }
.tone-neutral { --tone: var(--muted-foreground); --tone-soft: var(--secondary) }
.holder { display: flex; flex-wrap: wrap; align-items: center; gap: 1rem; padding: 1.25rem; border-radius: calc(var(--radius) + 4px); background: var(--tone-soft) }
.holder > [role=status] { flex: 1 1 14rem }
.holder > [role=status] h2 { font-size: 1.2rem }
.emblem { display: grid; place-items: center; width: 2.75rem; height: 2.75rem; border-radius: 50%; background: var(--tone); color: var(--background) }
.emblem svg { width: 1.4rem; height: 1.4rem }

/* A request's conversation */
.request-columns { display: grid; gap: 2.5rem; align-items: start; grid-template-columns: repeat(auto-fit, minmax(min(24rem, 100%), 1fr)) }
.post { display: grid; gap: 0.75rem; grid-template-columns: auto 1fr; align-items: start }
.byline { --gap: 0.5rem }
.post p { margin-top: 0.375rem; padding: 0.625rem 0.875rem; border-radius: 2px var(--radius) var(--radius); background: var(--secondary); white-space: pre-wrap }
.post.resolution p { background: var(--success-soft) }
