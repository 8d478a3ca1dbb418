select {
  border-color: color-mix(in srgb, var(--tone) 35%, transparent);
  background-color: color-mix(in srgb, var(--tone) 11%, var(--card));
  color: var(--tone);
  font-weight: 600;
}

fieldset { display: grid; grid-template-columns: 1fr 1fr }
