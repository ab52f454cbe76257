/* They stay in sight under the bar, since an edit may be made far down a screen. */
.warnings { position: sticky; top: 3.25rem; z-index: 5; background: var(--desk); }
