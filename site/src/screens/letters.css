.letter {
  display: grid;
  gap: 1rem;
  font: 1.05rem/1.55 var(--font-heading);
  overflow-wrap: anywhere;
}

.letter > * { margin: 0 }
.letter p { max-width: none }
.letterhead { padding-bottom: 1rem; border-bottom: 3px double; text-align: center }
.letterhead p { letter-spacing: 0.12em; text-transform: uppercase; font-size: 0.85rem }
.letterhead h2 { margin: 0; font-size: 1.6rem }
address { font-style: normal }
.letter > .signature { width: 16rem; margin-top: 2.5rem; border-top: 1px solid }

@media screen {
  .letter {
    max-width: 46rem;
    margin-inline: auto;
    padding: clamp(1.25rem, 6vw, 4rem);
    background: var(--card);
    box-shadow: 0 1px 6px #0003;
  }
}

@media print {
  header { display: none }
  .letter + .letter { break-before: page }
}
