.district-plan { width: min(46rem, 100% - 1rem); max-width: none; padding-bottom: 0; overflow-wrap: anywhere }

/* It hangs from the top, so the lines stay under a finger when a tick changes its height. */
.district-plan { margin-top: 1rem }
h2 { margin: 0; outline: none }
p { margin: 0.75rem 0 0 }
.standing { margin: 0 }

/* The buttons stay in reach and the warnings in sight, however long the plan is. */
footer { position: sticky; bottom: 0; z-index: 5; flex-wrap: wrap; row-gap: 0; padding-block: 0.75rem 1rem; background: inherit }

/* A box that's reached by Tab is scrolled clear of them. One that's tapped stays where it is. */
.district-plan:has(:global(input):focus-visible) { scroll-padding-bottom: calc(30dvh + 6rem) }
