@import "stet/look";

/* The colors are those of a night sky and a lit window. */
@palette { color: #4a45b8 }

:root {
  --radius: 10px;
  --font-heading: "Iowan Old Style", "Palatino Linotype", Charter, Georgia, serif;
  --night: #1b1a45;
  --lamp: #ffcf70;
}

h2 { font-family: var(--font-heading); font-size: 1.4rem }
.account { display: flex; align-items: center; gap: .5rem; color: inherit; text-decoration: none }

.sign-in { width: 100%; max-width: 24rem; margin-inline: auto }
.signed-out { visibility: hidden }
.sign-in-again { width: 26rem; border: 0; background: none; box-shadow: none }
.sign-in-again[open] { display: grid; gap: 1rem }
.sign-in-again > .row { order: -1 }
.sign-in-again::backdrop { background: var(--background) }
fieldset[name=code] { display: contents }

/* What people have typed keeps its lines, and a long word can't push the page sideways. */
main, dialog { overflow-wrap: anywhere }
.typed { white-space: pre-line }

/* The list of trips */

.trips { display: grid; grid-template-columns: repeat(auto-fill, minmax(min(19rem, 100%), 1fr)); gap: 1rem; padding: 0; list-style: none }
.trips a { display: grid; gap: .25rem; align-content: start; justify-items: start; height: 100%; color: inherit; text-decoration: none }
.trips a:hover { border-color: var(--primary) }
.trips a.missed { border-color: var(--destructive) }
.trips a > * { margin: 0 }
.trips h2 { font-size: 1.3rem }
.trips .muted { margin-bottom: .75rem }
.trips .badge { margin-top: .5rem }

.invitation { background: var(--selected) }
.invitation p { flex: 1 1 14rem }
.invitation small { display: block }

/* A trip's board */

.trip-header select { width: auto }
.board { display: grid; grid-template-columns: minmax(0, 1fr) 20rem; gap: 2rem; align-items: start; margin-top: 2rem }
.board > * { display: grid; grid-template-columns: minmax(0, 1fr); gap: 2rem }
.board .stack { --gap: .75rem }
.board .empty { max-width: none; border: 1px dashed var(--input); border-radius: var(--radius) }
.board header { margin: 0 }
.board > aside { gap: 1rem }
.board > aside h2 { font-size: 1.2rem }
.board > aside li { flex-wrap: nowrap; align-items: center }
.board > aside li > div { flex: 1; min-width: 0 }
.board > aside b { font-weight: 550 }
.my-watches .list { max-height: 22rem; overflow-y: auto }

/* A friend has the same color in the list and on the timeline. */
.friends .avatar { background: var(--tint); color: var(--ink) }
.invited { --tint: var(--secondary); --ink: var(--muted-foreground) }
.friend-1 { --tint: var(--tint-1); --ink: var(--ink-1) }
.friend-2 { --tint: var(--tint-2); --ink: var(--ink-2) }
.friend-3 { --tint: var(--tint-3); --ink: var(--ink-3) }
.friend-4 { --tint: var(--tint-4); --ink: var(--ink-4) }
.friend-5 { --tint: var(--tint-5); --ink: var(--ink-5) }
.friend-6 { --tint: var(--tint-6); --ink: var(--ink-6) }

.overview {
  display: grid;
  grid-template-columns: repeat(auto-fit, minmax(8.5rem, 1fr));
  gap: 1.25rem 1.5rem;
  padding: 1.5rem;
  border-radius: calc(var(--radius) * 1.5);
  background: linear-gradient(120deg, var(--night), #35307c);
  color: white;
}
.overview dt { display: flex; align-items: center; gap: .5rem; color: #c5c3ee }
.overview dd { margin: 0; color: #dddcf7 }
.overview dt + dd { margin-block: .15rem; color: white; font: 600 clamp(1.15rem, 3vw, 1.5rem) / 1.3 var(--font-heading) }
.overview button { margin-top: .6rem; background: var(--lamp); color: var(--night) }
.lamp { width: .65rem; height: .65rem; border: 1.5px solid; border-radius: 50% }
.lamp.lit { border: 0; background: var(--lamp); box-shadow: 0 0 .6rem .15rem var(--lamp) }

@media (max-width: 40rem) {
  #on-watch { grid-column: 1 / -1 }
}

@media (max-width: 60rem) {
  .board { grid-template-columns: minmax(0, 1fr) }
}

/* Check-ins */

.field-row { display: grid; grid-template-columns: repeat(auto-fit, minmax(8rem, 1fr)); gap: 1rem }
.zone-field input { width: 100% }
.check-ins { display: grid; gap: .75rem; margin: 0; padding: 0; list-style: none }
.check-in { display: grid; grid-template-columns: auto 6rem minmax(0, 1fr) auto; gap: .5rem 1rem; align-items: start; padding: 1rem }
.check-in > button + button { grid-column: -2 }
.due { display: grid; color: var(--muted-foreground) }
.due b { color: var(--foreground); font-size: 1.15rem; font-variant-numeric: tabular-nums }
.about { display: grid; gap: .25rem }
.about > * { margin: 0 }
.about h3 { font-size: 1.15rem; line-height: 1.5 }

/* A pin has a check-in's number, on its card and on the timeline. */
.pin { display: grid; place-items: center; width: 1.4rem; height: 1.4rem; border-radius: 50%; background: var(--tone); color: var(--card); font-size: .75rem; font-weight: 700; text-decoration: none; white-space: nowrap }
.check-in > .pin { margin-top: .15rem }
.settled { --tone: var(--muted-foreground) }
.watched { --tone: var(--success) }
.unwatched { --tone: var(--warning) }
.urgent { --tone: var(--destructive) }

.alarm { --edge: var(--destructive); background: var(--destructive-soft) }
.unconfirmed { --edge: var(--warning); background: var(--warning-soft) }
.alarm, .unconfirmed { padding: clamp(.75rem, 3vw, 1.5rem); border: 1px solid var(--edge); border-radius: calc(var(--radius) * 1.5) }
.alarm h2, .unconfirmed h2 { display: flex; align-items: center; gap: .6rem; margin: 0; color: var(--edge); font-size: 1.5rem }
.on-it p { display: grid; flex: 1 1 100%; max-width: none; margin: 0 }
.on-it button:not(.primary) { border: 1px solid var(--input); background: var(--card) }
.on-it b { font-size: 1.25rem }
.follow-ups { display: grid; gap: .5rem; margin: .5rem 0 0 .45rem; padding: 0 0 0 1rem; border-left: 2px solid var(--border); list-style: none }
.follow-ups b { margin-right: .25rem; font-weight: 600 }

.cover { display: flex; gap: .5rem; margin-top: .25rem }
.cover > svg { flex: none; margin-top: .2em }
.cover b { font-weight: 600 }

.delay-summary { display: grid; margin: 0 }
.new-deadlines { max-height: 38dvh; margin: 0; padding-inline: .75rem; border: 1px solid var(--border); border-radius: var(--radius); overflow-y: auto }
.new-deadlines > li { display: grid; gap: 0 }
.new-deadlines p { margin: 0 }

@media (max-width: 40rem) {
  .check-in { grid-template-columns: auto minmax(0, 1fr) auto }
  .about { grid-area: 2 / 1 / 3 / -1 }

  /* A second tap on "I'm on it" mustn't land on "Hand it back". */
  .on-it button { width: 100% }

  .alarm .check-in > button { grid-area: 3 / 1 / 4 / -1; width: 100% }
}
