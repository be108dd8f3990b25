#verdict { outline: none; }
.shortage { color: var(--short); }

/* This is little taller than a line of the sentence, since there's only room for two. */
#verdict button { height: 22px; min-height: 0; margin: -1px 0 -4px 8px; font-size: 12px; }
