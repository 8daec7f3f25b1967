.drawing { position: relative; width: 100%; max-width: 30rem; margin-inline: auto; container-type: inline-size }
svg { display: block; width: 100%; height: auto; fill: none; stroke: var(--stroke); stroke-width: 2.2; stroke-linecap: round; stroke-linejoin: round }
circle.chosen { fill: var(--seal); stroke: var(--seal); stroke-width: 4 }
.caption { position: absolute; display: -webkit-box; -webkit-box-orient: vertical; -webkit-line-clamp: 3; overflow: hidden; width: max-content; max-width: 30%; padding-inline: .2em; font-size: clamp(.88rem, 3.6cqi, 1.05rem); line-height: 1.15; overflow-wrap: anywhere }
.caption bdi { font-weight: 600 }
.caption small { color: var(--muted-foreground); font-size: .85em }
.above, .below { max-width: 90%; text-align: center }
.above { translate: -50% -100% }
.below { translate: -50% 0 }
.right { translate: 0 -50% }
.left { translate: -100% -50%; text-align: right }
