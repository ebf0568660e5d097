.suggestion { justify-self: center; min-height: 2.75rem; padding-inline: 1.5rem; font-size: 1.05rem }
.back { max-width: 40% }

/* These hold a dinner's name, which may be too long for one line. */
.suggestion, .back { height: auto; white-space: normal; overflow-wrap: anywhere }
