.row-link { min-height: 0; padding: 0; font-size: .82rem; font-weight: 600; cursor: pointer }
.wraps { white-space: normal; overflow-wrap: anywhere; text-align: start }
.link { font-size: inherit }
