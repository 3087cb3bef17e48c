@import "stet/look";

@palette { color: #3b4fc4 }

:root { --font-size: 15px; --radius: 10px }

main, dialog { overflow-wrap: anywhere }
main > section { padding-top: 0; border-top: 0 }
dialog:not(.confirm, .sign-in-again) { width: 34rem }

.me { flex-wrap: nowrap }
.me a { overflow: hidden; color: inherit; text-decoration: none; text-overflow: ellipsis; white-space: nowrap }

.cards { display: grid; gap: 1rem; grid-template-columns: repeat(auto-fill, minmax(min(22rem, 100%), 1fr)) }
.cards > .card { --gap: 0.625rem; align-content: start }

/* Signing in */
.lobby { max-width: 28rem; padding-top: 10vh }
.lobby > hgroup { display: grid; gap: 0.5rem; justify-items: center; text-align: center }
.lobby > hgroup svg { width: 3rem; height: 3rem; color: var(--primary-text) }
.lobby .name { color: var(--foreground); font-size: 1.5rem; font-weight: 700; letter-spacing: -0.02em }
.sign-in { width: 100%; max-width: 24rem; margin-inline: auto }
.sign-in button { width: 100% }
.sign-in h1 { font-size: 1.125rem }
.signed-out { visibility: hidden }
.sign-in-again { width: 26rem; border: 0; background: none; box-shadow: none }
.sign-in-again[open] { display: grid; gap: 1rem }
.sign-in-again > .row { order: -1 }
.sign-in-again::backdrop { background: var(--background) }
fieldset[name=code] { display: contents }

/* Choosing a team */
.new-request { max-width: 48rem }
textarea { min-height: 5.5rem }
.team-picker { display: grid; gap: 0.5rem; grid-template-columns: repeat(auto-fill, minmax(min(14rem, 100%), 1fr)) }
.team-picker label { align-items: start; height: 100%; padding: 0.75rem; border: 1px solid var(--border); border-radius: var(--radius); cursor: pointer }
.team-picker label:hover { background: var(--muted) }
.team-picker label:has(:checked) { border-color: var(--ring); background: var(--selected) }
.team-picker label:has(:disabled) { opacity: 0.6; cursor: not-allowed }
.team-picker input { margin-top: 0.2rem }
.team-picker label > span { display: grid; gap: 0.25rem; justify-items: start }

/* Office hours and deadlines */
small.deadline { display: flex; gap: 0.375rem; margin-top: 0.25rem; color: var(--muted-foreground) }
.deadline svg { flex: none; margin-top: 0.15em }
.zone { justify-items: start }
.zone input { width: 18rem }

/* Who holds a request */
.tone-primary { --tone: var(--primary-text); --tone-soft: var(--selected) }
.tone-warning { --tone: var(--warning); --tone-soft: var(--warning-soft) }
.tone-danger { --tone: var(--destructive); --tone-soft: var(--destructive-soft) }
.tone-success { --tone: var(--success); --tone-soft: var(--success-soft) }
.tone-neutral { --tone: var(--muted-foreground); --tone-soft: var(--secondary) }
.holder { display: flex; flex-wrap: wrap; align-items: center; gap: 1rem; padding: 1.25rem; border-radius: calc(var(--radius) + 4px); background: var(--tone-soft) }
.holder > [role=status] { flex: 1 1 14rem }
.holder > [role=status] h2 { font-size: 1.2rem }
.holder > [role=status] p { margin-top: 0.125rem }
.actions button:not(.primary, :hover) { background: var(--card); box-shadow: 0 0 0 1px var(--border) }
.emblem { display: grid; place-items: center; width: 2.75rem; height: 2.75rem; border-radius: 50%; background: var(--tone); color: var(--background) }
.emblem svg { width: 1.4rem; height: 1.4rem }

/* A request's conversation */
.request-columns { display: grid; margin-top: 2rem; gap: 2.5rem; align-items: start; grid-template-columns: repeat(auto-fit, minmax(min(24rem, 100%), 1fr)) }
.post { display: grid; gap: 0.75rem; grid-template-columns: auto 1fr; align-items: start }
.byline { --gap: 0.5rem }
.post p { margin-top: 0.375rem; padding: 0.625rem 0.875rem; border-radius: 2px var(--radius) var(--radius); background: var(--secondary); white-space: pre-wrap }
.post.resolution p { background: var(--success-soft) }

/* The trail. An arrow and its row in the list share a color. */
.arrow, .referral { --line: var(--muted-foreground) }
:is(.arrow, .referral).accepted { --line: var(--primary-text) }
:is(.arrow, .referral).waiting { --line: var(--warning) }
:is(.arrow, .referral):is(.called, .assigned) { --line: var(--foreground) }
:is(.arrow, .referral).in-circle { --line: var(--destructive) }

.trail-drawing { width: 100%; height: auto; max-height: 24rem; border-radius: var(--radius); background: var(--muted); direction: ltr }
.trail-drawing text { dominant-baseline: central; fill: var(--foreground); font-size: 14px; font-weight: 600 }
.arrow path { fill: none; stroke: var(--line); stroke-width: 2; stroke-dasharray: 6 5 }
.arrow:is(.accepted, .assigned) path { stroke-width: 3; stroke-dasharray: none }
.arrow.called path { stroke-dasharray: 2 4 }
.arrow :is(polygon, circle) { fill: var(--line) }
.arrow text { fill: var(--background); font-size: 12px; text-anchor: middle }
.node circle { fill: var(--card); stroke: var(--input); stroke-width: 1.5 }
.node .initial { font-size: 17px; text-anchor: middle }
.node.holds circle { fill: var(--primary); stroke: color-mix(in srgb, var(--primary) 25%, transparent); stroke-width: 10 }
.node.holds .initial { fill: var(--primary-foreground) }
.node.holds .name { fill: var(--primary-text) }
.referee { color: var(--background) }
.referee > circle { fill: var(--foreground) }
.referee svg { width: 24px; height: 24px }

.legend { justify-content: center; column-gap: 1.25rem; margin-top: -0.5rem; color: var(--muted-foreground); font-size: 0.8rem }
.legend span::before { content: ""; display: inline-block; width: 1.25rem; margin-inline-end: 0.375rem; border-top: 2px solid; vertical-align: middle }
.legend .dashed::before { border-top-style: dashed }
.legend .dotted::before { border-top-style: dotted }

.referrals { display: grid; gap: 1.5rem; margin: 0; padding: 0; list-style: none }
.referral { display: grid; gap: 0.75rem; grid-template-columns: auto 1fr; margin: 0 }
.referral > div { display: grid; gap: 0.375rem }
.referral p { margin: 0 }
.referral p:not(.reason) { display: flex; flex-wrap: wrap; align-items: baseline; column-gap: 0.5rem }
.referral p:not(:first-child) strong { font-weight: 400 }
.marker { display: grid; place-items: center; width: 1.5rem; height: 1.5rem; border-radius: 50%; background: var(--line); color: var(--background); font-size: 0.8rem; font-weight: 600 }
.reason { display: flex; gap: 0.5rem; padding: 0.5rem 0.75rem; border-radius: var(--radius); background: var(--warning-soft) }
.reason svg { flex: none; margin-top: 0.2rem; color: var(--warning) }
.reason q { white-space: pre-wrap; quotes: none }

/* Lists of requests */
.cards .stack > :not(dialog) { margin: 0 }
.request-card { position: relative }
.request-card h3 + small { margin-top: 0 }
.request-card:hover { border-color: var(--ring) }
.request-card h3 a { color: inherit; font-size: 1.05rem; text-decoration: none }
.request-card h3 a::after { content: ""; position: absolute; inset: 0 }
.route { --gap: 0.375rem; color: var(--muted-foreground); font-size: 0.875rem }
.route .current { padding: 0.125rem 0.625rem; border-radius: 1rem; background: var(--primary); color: var(--primary-foreground); font-weight: 600 }
.latest-reply { display: -webkit-box; overflow: hidden; -webkit-box-orient: vertical; -webkit-line-clamp: 2 }
.searchable input[type=search] { max-width: 20rem }
.searchable .row { --gap: 0.375rem }
.excerpt { max-width: 36rem; margin: 0.375rem 0 0; padding-inline-start: 0.5rem; border-inline-start: 2px solid var(--border); font-size: 0.875rem; font-weight: 400 }
.excerpt bdi { font-weight: 600 }
.excerpt q { quotes: none }
.excerpt .start-cut::before, .excerpt .end-cut::after { content: "…"; color: var(--muted-foreground) }
table small { display: block; font-weight: 400 }
.totals thead :is(th, button) { height: auto; padding-block: 0.125rem; white-space: normal; overflow-wrap: normal }
.totals thead th:not(:first-child) button { text-align: end }
.tabbed { margin-top: 2rem }
