#verdict { outline: none; }
.shortage { color: var(--short); }

/* This takes no more room than a line of the sentence, so that nothing moves when it appears. */
#verdict button { height: 22px; min-height: 0; margin: -4px 0 -4px 8px; font-size: 12px; }
