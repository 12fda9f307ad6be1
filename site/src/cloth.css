.stitches { stroke: rgb(20 10 5 / 0.38); stroke-width: 0.8; stroke-linejoin: round }
.clash { stroke: var(--clash); stroke-width: 2.5; stroke-linecap: round }

/* Each new stitch appears as its note is plucked. */
.new path { animation: appear 140ms calc(var(--progress) * var(--stroke)) backwards }
@keyframes appear { from { opacity: 0 } }
