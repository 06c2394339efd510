p { max-width: none }
.card :global(td.snug) { padding-inline: 0 0.25rem; cursor: cell }
.figure { padding: 0.2rem 0.35rem; border-radius: 0.3rem }
.used { background: var(--selected); color: var(--rent); font-weight: 600 }
.missing { background: var(--warning-soft); color: var(--warning); font-weight: 600; outline: 1px dashed }
