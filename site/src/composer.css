.composer { gap: .75rem; padding: 1rem }
.composer > fieldset { display: contents }
.composer textarea { display: block; width: 100%; min-height: 4.5rem; scroll-margin-block: 9rem }
.composer textarea:disabled { background: var(--muted) }
.segmented { flex-wrap: wrap; justify-self: start; max-width: 100% }
.attach { display: flex; flex-wrap: wrap; gap: .25rem .75rem; align-items: baseline }
.attach input { width: 15rem; padding: 0; border: 0; background: none; box-shadow: none; font-size: .85rem }
.next { display: flex; flex-wrap: wrap; gap: .35rem .75rem; align-items: center }
.next input { width: auto }
.send, .answering { display: flex; gap: 1rem; align-items: center; justify-content: space-between }
.send p { margin: 0; font-size: .85rem }
.send button, .answering button { flex: none }
.answering { padding: .35rem .35rem .35rem .75rem; border-radius: var(--radius); background: var(--muted) }
.answering p { overflow: hidden; text-overflow: ellipsis; white-space: nowrap }

@media (max-width: 30rem) {
  .segmented button { padding-inline: .55rem; font-size: .85rem }
}

@media print {
  .composer { display: none }
}
