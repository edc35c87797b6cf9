.account-link { color: inherit; text-decoration: none }

.sections { display: flex; gap: 0 1.75rem; flex-wrap: wrap; border-bottom: 1px solid var(--border) }
.sections a { padding-block: 0.6rem; color: var(--muted-foreground); text-decoration: none }
.sections a:hover { color: var(--foreground) }
.sections a[aria-current] {
  color: var(--primary-text);
  font-weight: 600;
  box-shadow: 0 3px var(--primary-text);
}
