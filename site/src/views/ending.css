.ending { border-color: #c9962b; background: light-dark(#fdf0c2, #3a3220) }
.ending h3 { font-size: 1.5rem }
