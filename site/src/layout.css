.account-link { color: inherit; text-decoration: none; flex-wrap: nowrap }
.name { max-width: 12rem; overflow: hidden; text-overflow: ellipsis; white-space: nowrap }

@media (width < 70rem) {
  .name { display: none }
}

/* An upright tablet has room for the links' words, but not their icons too. */
@media (48rem < width < 62rem) {
  header nav :global(svg) { display: none }
  .brand { white-space: nowrap }
}

.sections { display: flex; gap: 0 1.75rem; flex-wrap: wrap; border-bottom: 1px solid var(--border) }
.sections a { padding-block: 0.6rem; color: var(--muted-foreground); text-decoration: none }
.sections a:hover { color: var(--foreground) }
.sections a[aria-current] {
  color: var(--primary-text);
  font-weight: 600;
  box-shadow: 0 3px var(--primary-text);
}

@media print {
  .sections, .account-link { display: none }
}
