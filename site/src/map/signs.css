g, path, circle { pointer-events: none; }
text { fill: var(--ink); font-size: 12.5px; font-weight: 600; text-anchor: middle; }
rect { fill: var(--tag); stroke: var(--paper); stroke-width: 1.5; }

.route-sign { --ink: var(--route); }
.route-sign text { font-weight: 400; }
.route-sign .route-name { font: italic 700 16px var(--font-heading); }

.club-flag { --tag: #b9c7f0; --ink: #16224a; }
.waiting { --tag: var(--foreground); --ink: var(--background); }

.news { --ink: #fff; animation: appear 250ms; }
.news-jump { --tag: #9a5b00; }
.news-rush { --tag: #7a3fa8; }
.news-limit { --tag: #45423a; }
.news-swap { --tag: #1d7543; }
.news-uncollected, .news-late { --tag: #b3261e; }

.promise { fill: none; stroke-width: 2.2; stroke-dasharray: 1 6; stroke-linecap: round; }

@keyframes appear {
  from { opacity: 0; }
}
