.welcome { display: grid; min-height: 100dvh; align-items: center; gap: 1.5rem; padding: 0 0 1.5rem }
.welcome-words {
  display: grid; align-self: stretch; align-content: center; gap: 1.25rem;
  padding: clamp(1.5rem, 6vw, 5rem); color: #fbeee9; background: #5d1429;
}
@media (min-width: 52rem) {
  .welcome { grid-template-columns: 6fr 5fr; padding: 0 }
}

h1, p { margin: 0 }
h1 { color: inherit; font-size: clamp(2rem, 4.6vw, 3.75rem); line-height: 1.05 }
p { max-width: 30rem; font-size: 1.1rem; line-height: 1.55 }
p[lang=ka] { color: #f3c46f }

svg { width: 100%; max-width: 30rem; height: auto; fill: none; stroke: #fbeee9; stroke-width: 4; stroke-linecap: round }
.learner { stroke: #f3c46f; stroke-width: 6; stroke-dasharray: 1 13 }
circle { fill: #f3c46f; stroke: none }
