.paste { width: min(62rem, 100vw - 2rem); max-width: none }
.paste-zone { display: grid; grid-template-columns: minmax(0, 1fr); justify-items: stretch; gap: .7rem; padding: 0; border: 0; text-align: start; color: inherit }
.paste h2, .paste p { margin: 0 }
.problems { max-height: 7rem; margin: 0; padding: .5rem .75rem; overflow: auto; list-style: none; border-radius: var(--radius); background: var(--warning-soft) }
.problems code { display: block; padding: 0; overflow: hidden; text-overflow: ellipsis; white-space: pre; background: none }
textarea { height: max(11rem, 28vh); max-height: none; field-sizing: fixed; white-space: pre; font-family: ui-monospace, monospace; font-size: .8rem }
