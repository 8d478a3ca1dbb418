.calendar {
  display: grid;
  grid-template-columns: repeat(auto-fill, minmax(min(22rem, 100%), 1fr));
  gap: 1rem;
}

article { --gap: 0.25rem }
.continued { --tone: var(--slate) }
.seats { margin-top: auto }
