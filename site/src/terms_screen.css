.step { --gap: 0.4rem }
.step input { width: 3.25rem; flex: none; padding-inline: 0.25rem; text-align: center }
.unit { padding-inline-end: 0.5rem }
