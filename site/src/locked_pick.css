.locked-pick {
  display: flex;
  align-items: center;
  gap: 0.6rem;
  padding: 0.45rem 0.8rem 0.45rem 0.5rem;
  border-radius: var(--radius);
  background: color-mix(in srgb, var(--verdict) 9%, var(--card));
}

.locked-pick > div { display: grid; flex: 1; line-height: 1.3; overflow-wrap: anywhere }
.confidence { background: var(--card); color: var(--verdict) }
.is-wrong .confidence { text-decoration: line-through }
.payoff { color: var(--verdict); font-weight: 700 }
