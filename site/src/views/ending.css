.ending {
  --tone: var(--good);

  border-color: color-mix(in srgb, var(--tone) 40%, var(--background));
  background: color-mix(in srgb, var(--tone) 11%, var(--background));
}

.flawed { --tone: var(--bad) }

.ending > header { align-items: center; row-gap: 0.75rem }
.ending h2 { font-size: 1.25rem }

dl { display: grid; grid-template-columns: repeat(auto-fit, minmax(9rem, 1fr)); gap: 0.5rem; margin: 0 }
dl > div { display: block; padding: 0.625rem 0.875rem; border-radius: 0.5rem; background: var(--background) }
dd { margin: 0 }
.mine { font-size: 1.625rem; font-weight: 700; line-height: 1.25 }
.better { color: var(--good) }
.worse { color: var(--bad) }
