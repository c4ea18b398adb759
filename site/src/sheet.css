.result { display: flex; flex-direction: column; gap: 0.8rem; min-height: 0 }

.paper { margin: 0; color: var(--ink); font-family: var(--font-heading); text-align: center }
.paper :global(svg) { display: block; width: 100%; height: auto; margin: auto }

.verse { margin: 0.6rem 1rem; color: var(--ink); font-size: 1.15rem; font-style: italic; line-height: 1.35 }
.verse p { margin: 0.2em 0; text-wrap: balance }
.verse .new-stanza { margin-top: 1.1em }
.colophon { margin: 1rem 0 0; color: #7a6648; font-size: 0.9rem; letter-spacing: 0.03em }

.take-away { display: flex; gap: 0.5rem }
.take-away button { flex: 1 }

@media screen {
  .paper {
    flex: 1;
    align-content: safe center;
    padding: 0.8rem 0.8rem 1.4rem;
    overflow-y: auto;
    border-radius: 3px;
    background: #fbf6ea;
    box-shadow: 0 10px 28px #0008;
    scrollbar-color: #0003 transparent;
  }

  .slash { display: none }
}

@media print {
  .take-away { display: none }

  /* The spiral shrinks to the room that the words leave on the sheet. On real pages, Chromium
     doesn't shrink it for a max-height, though it does in a test. */
  .paper { display: flex; flex-direction: column; height: 100vh }
  .paper :global(svg) { max-width: 170mm; min-height: 0; margin-block: 0 }

  .long { font-size: 11pt; line-height: 1.2 }
  .long p { margin: 0 }
  .long .new-stanza { margin-top: 0.7em }
  .dense { margin-inline: 0.2rem; font-size: 8.5pt }

  /* The longest poems run on as a paragraph, to stay on the sheet with their spiral. */
  .run-on p { display: inline }
}
