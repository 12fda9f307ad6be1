/* --arrow-width must agree with arrow_width in sideways.stet, which takes a rem to be 16 pixels. */
.sideways { --arrow-width: 1rem; display: flex; isolation: isolate; width: calc(100% + 2rem); margin-inline: -1rem; overflow-x: auto; scroll-padding-inline: 2rem; scrollbar-color: var(--muted-foreground) var(--well); scrollbar-width: thin }
.content { position: relative; flex: 1 1 0; min-width: min-content }

/* Each arrow sticks to its edge of the box, and slides under a cover at that end of the content. */
.more { position: sticky; z-index: 3; display: grid; flex: none; align-items: center; width: var(--arrow-width) }
.more button { display: grid; place-content: center; width: var(--arrow-width); min-width: 0; height: 3rem; padding: 0; background: var(--gold); color: var(--panel); font-size: 1.125rem }
.left { left: 0; background: linear-gradient(to right, var(--panel), transparent) }
.left button { border-radius: 0 8px 8px 0 }
.right { right: 0; background: linear-gradient(to left, var(--panel), transparent) }
.right button { border-radius: 8px 0 0 8px }

.content::before, .content::after { content: ""; position: absolute; z-index: 4; inset-block: 0; width: var(--arrow-width); background: var(--panel) }
.content::before { right: 100% }
.content::after { left: 100% }
