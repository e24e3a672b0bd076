:global(:root) {
  /* What a dialog leaves clear above itself, and below itself if there are no messages. */
  --dialog-margin: 3dvh;

  /* Under a dialog, the messages take at most a third of the window, and scroll beyond that. */
  --most-message-room: 33dvh;
}

:global(dialog .toasts) { max-height: var(--most-message-room) !important; overflow-y: auto; }

/* The dialog hangs from the top, so that what's in it stays put while it grows or gets shorter. */
.above-messages {
  --gap-above-messages: 0.25rem;
  --message-room: min(var(--messages-height), var(--most-message-room));

  /* widgets/toasts puts its list this far from the foot of the window. */
  --gap-below-messages: 1rem;
  --room-below: calc(var(--gap-above-messages) + var(--message-room) + var(--gap-below-messages));

  margin-top: var(--dialog-margin);
  max-height: calc(100dvh - var(--dialog-margin) - max(var(--dialog-margin), var(--room-below)));
}

/* On a short screen, wider messages take fewer lines, and a question moves up out of their way. */
@media (height < 36rem) {
  :global(.toasts) { width: min(40rem, 100% - 2rem); }
  :global(dialog.confirm) { margin-top: var(--dialog-margin); }
}
