.shadow { fill: #0003 }
.china { fill: #fffdf8; stroke: var(--dish); stroke-width: 4 }
.well { fill: #f6efe1 }
.ribbon { fill: var(--dish) }
.food, .name { fill: var(--ink); font-weight: 700; text-anchor: middle }
.food { font-size: 40px }
.food .numbered { font-size: 32px }
.name { font-size: 16px }

.tag {
  display: inline-flex;
  align-items: center;
  gap: 0.3em;
  min-width: 0;
  max-width: 100%;
  padding: 0.15em 0.6em 0.15em 0.15em;
  border-radius: 1em;
  background: var(--dish);
  color: var(--ink);
  font-size: 0.85rem;
  font-weight: 600;
}

.saucer {
  display: inline-block;
  flex: none;
  min-width: 1.5em;
  border-radius: 0.75em;
  background: #fffdf8d9;
  box-shadow: 0 0 0 1px var(--dish), inset 0 0 0 1.5px var(--dish);
  color: var(--ink);
  line-height: 1.5;
  text-align: center;
}

.saucer.numbered { padding-inline: 0.15em }
.tag .saucer { box-shadow: none }
.tag-name { min-width: 0; line-height: 1.2; overflow-wrap: anywhere; white-space: normal }
.tag.dimmed { background: var(--muted); color: var(--muted-foreground) }
