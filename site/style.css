@import "stet/look";
@import "./layouts.css";

@palette { color: #8f9bd6; gray: cool; buttons: ink }

/* It's always night. During a glimpse, nothing but the windows has a strong color. */
:root {
  color-scheme: dark;
  --font-heading: "Iowan Old Style", "Palatino Linotype", Palatino, Charter, Georgia, serif;
  --font-size: 16px;
  --radius: 12px;
  --night: #0a0d1c;
  --wall: #232842;
  --trim: #343b5c;
  --glass: #0c0f1f;
  --line: #ffffff22;
  --moonlight: #f4efe2;
  --dim: #aab0cc;
  --blur: #f0cf7a;
  --swap: #9cc0ff;
  --guess: #8f95b3;
}

/* The look gives the root a gray of its own, which would show below a short page. */
html, body {
  background: var(--night);
  color: var(--moonlight);
}

/* A toast that's left from another screen would lie over the wheel. */
.playing ~ * .toasts { display: none }

h1, h2, h3, p {
  margin: 0;
}

h1, h2, h3 {
  font-family: var(--font-heading);
  font-weight: 500;
  line-height: 1.12;
  text-wrap: balance;
}

h2 { font-size: clamp(1.5rem, 3vw, 2.1rem) }
h3 { font-size: 1.2rem }

dialog { background: var(--wall) }

.muted { color: var(--dim) }

.eyebrow {
  color: var(--dim);
  font-size: 0.75rem;
  font-weight: 600;
  letter-spacing: 0.12em;
  text-transform: uppercase;
}

button.primary {
  min-height: 3rem;
  padding-inline: 1.6rem;
  border-radius: 2rem;
  background: var(--moonlight);
  color: var(--night);
  font-size: 1rem;
  font-weight: 600;
}

button.primary:hover { background: white }

button.quiet { border: 1px solid #4a5278; background: #161a30; color: var(--dim) }
button.quiet:hover { background: var(--wall); color: var(--moonlight) }
