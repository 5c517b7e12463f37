.lane { position: relative; height: 29px }
.track { position: absolute; inset: 0; overflow: clip; border-bottom: 1px solid color-mix(in srgb, var(--border) 55%, transparent) }

.aircraft {
  position: absolute; right: 100%; width: var(--lane-label); padding-right: .4rem;
  overflow: hidden; text-overflow: ellipsis; white-space: nowrap;
  font-size: .72rem; font-weight: 600; line-height: 22px; color: var(--muted-foreground);
}

.bar {
  position: absolute; top: 2px; height: 17px; min-height: 0; min-width: 2px; padding: 0;
  display: flex; align-items: center; justify-content: center; gap: .4em;
  container-type: inline-size; overflow: hidden; white-space: nowrap; cursor: pointer;
  border: 1px solid color-mix(in srgb, var(--tone) 70%, var(--card)); border-radius: 4px;
  background: color-mix(in srgb, var(--tone) 24%, var(--card));
  font-size: 10px; font-weight: 600;
}

.bar:hover { border-color: var(--foreground) }
.route { font-weight: 400 }
@container (width < 32px) { .code { display: none } }
@container (width < 88px) { .route { display: none } }

.wait { position: absolute; top: 20px; height: 3px }
.second-row .wait { top: 24px }

[data-kin=stranger] > * { opacity: .36 }
[data-kin=stranger]:hover > * { opacity: 1 }
[data-kin]:not([data-kin=stranger]) .bar:not(.on-time) { border-color: var(--tone); background: var(--tone); color: var(--card) }
[data-kin=chosen] .bar { outline: 2px solid var(--foreground); outline-offset: 1px }
