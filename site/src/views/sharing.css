.link { flex: 100%; width: 0; color: var(--muted-foreground); font-size: 0.8rem; word-break: break-all; user-select: all; -webkit-user-select: all }

/* A name can make the link many lines long. A press still selects all of it. */
@media (max-width: 52rem), (orientation: landscape) and (max-height: 30rem) {
  .row { row-gap: 0.35rem }
  .link { overflow: hidden; text-overflow: ellipsis; white-space: nowrap }
}
@media (orientation: landscape) and (max-height: 30rem) { .link { flex: 6rem } }
