.timeline { --label: 3.75rem; display: grid; padding: 1rem; font-size: .8rem }

.axis { display: grid; grid-template-columns: repeat(4, 1fr); margin: 0 0 .25rem var(--label); color: var(--muted-foreground) }
.axis span { justify-self: start; translate: -50% }

.day { display: grid; grid-template-columns: var(--label) minmax(0, 1fr); border-top: 1px solid var(--border) }
.day > p { padding-block: .5rem; color: var(--muted-foreground); line-height: 1.3 }
.day b { display: block; color: var(--foreground) }

/* The night is shaded, and there's a line every six hours. */
.hours {
  position: relative;
  display: grid;
  gap: 3px;
  align-content: start;
  padding-block: .4rem;
  background:
    linear-gradient(to right, var(--border) 1px, transparent 0) 0 0 / 25% 100%,
    linear-gradient(to right, var(--secondary) 20%, transparent 30% 80%, var(--secondary) 92%);
}
.now { position: absolute; inset-block: 0; border-left: 2px solid var(--primary-text); z-index: 1; pointer-events: none }

.lane { position: relative; height: 1.15rem }
.lane > * { position: absolute }
.marks { height: 1.5rem }
.mark { z-index: 2; translate: -50%; box-shadow: 0 0 0 2px var(--card) }

.gap { inset-block: .4rem .5rem }
.gap, .legend .hatched { background: repeating-linear-gradient(-45deg, var(--tone, var(--warning)) 0 2px, var(--card) 0 5px) }

.bar { inset-block: 0; min-width: 3px; container-type: inline-size; color: var(--ink) }
.bar, .legend i { border-radius: 4px; background: var(--tint); box-shadow: inset 0 0 0 1px color-mix(in srgb, var(--ink) 55%, transparent) }
.bar span { display: block; padding-left: .25rem; overflow: hidden; font-size: .72rem; font-weight: 600; line-height: 1.15rem; text-overflow: ellipsis; white-space: nowrap }
@container (max-width: 1.8rem) { .bar span { display: none } }

.legend { display: flex; max-width: none; flex-wrap: wrap; gap: .25rem 1rem; padding-top: .75rem; border-top: 1px solid var(--border); color: var(--muted-foreground) }
.legend i { display: inline-block; width: 1.25rem; height: .7rem; margin-right: .4rem }
