.link { color: var(--muted-foreground); font-size: 0.8rem; word-break: break-all; user-select: all; -webkit-user-select: all }
